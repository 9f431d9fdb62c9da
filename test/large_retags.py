#!/usr/bin/env python3
# Has the built driver, $PROGRAM, retag all of a full table. An argument sets the size of each tag.
import os
import subprocess
import sys
import time
import zlib

ASSETS = 1_000_000
LIVE = 2000  # The driver makes this many of the retags, and replays the rest.
WIDTH = int(sys.argv[1]) if len(sys.argv) > 1 else 8


def tag(letter, number):
    return (b"%s%07d" % (letter, number)).ljust(WIDTH, b".")


def add_records(payloads):
    with open("db/labels.log", "ab") as log:
        log.writelines(b"%08x %s\n" % (zlib.adler32(payload), payload) for payload in payloads)


def expect(name, cases):
    """Returns how many seconds it took."""
    lines = b"\n".join(line for line, _ in cases)
    start = time.monotonic()
    done = subprocess.run([os.environ["PROGRAM"], "db"], input=lines, capture_output=True)
    seconds = time.monotonic() - start
    print(f"{name}: {seconds:.1f} s")
    assert done.returncode == 0, (name, done.returncode, done.stderr)
    assert done.stdout == b"".join(answer + b"\n" for _, answer in cases), (name, done.stdout[:1000])
    return seconds


# Each asset has a host of its own, so that it would show if two were mixed up.
os.mkdir("db")
add_records(b"put|%s|%d|h%d|1|T14|2|HQ" % (tag(b"T", n), n + 3, n) for n in range(ASSETS))
retags = [b"retag|%s|%s" % (tag(b"T", n), tag(b"U", n)) for n in range(ASSETS)]

putting = expect("puts", [
    (b"put|%s|h%d|T14|HQ" % (tag(b"T", n), n), b"ok %d 1 2" % (n + 3)) for n in range(LIVE)
])
assert expect("as many retags", [(line, b"ok") for line in retags[:LIVE]]) < 3 * putting + 2

add_records(retags[LIVE:])
expect("replay a million", [
    (b"retag|%s|%s" % (tag(b"U", 0), tag(b"U", 1)), b"error taken"),
    (b"put|%s|x|y|z" % tag(b"T", 0), b"error full"),
    (b"find|HQ", b"2|%d|HQ" % ASSETS),
    (b"assets", b"".join(b"%s|h%d|T14|HQ\n" % (tag(b"U", n), n) for n in range(ASSETS)) + b"end"),
])
