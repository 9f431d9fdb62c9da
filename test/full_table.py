# Helpers for the scripts that run the built driver, $PROGRAM, on a full table in the folder db.
import os
import subprocess
import sys
import time
import zlib

ASSETS = 1_000_000
WIDTH = int(sys.argv[1]) if len(sys.argv) > 1 else 8
LOG = "db/labels.log"


def padded(letter, number):
    """Returns a tag or a label of at least WIDTH bytes."""
    return (b"%s%07d" % (letter, number)).ljust(WIDTH, b".")


def record(payload):
    return b"%08x %s\n" % (zlib.adler32(payload), payload)


def run(name, lines, code=0):
    """Returns the finished process, and how many seconds it took."""
    text = b"\n".join(lines)
    start = time.monotonic()
    done = subprocess.run([os.environ["PROGRAM"], "db"], input=text, capture_output=True)
    seconds = time.monotonic() - start
    print(f"{name}: {seconds:.1f} s")
    assert done.returncode == code, (name, done.returncode, done.stderr)
    return done, seconds


def expect(name, cases):
    """Each case is a line and its answer. Returns how many seconds they all took."""
    done, seconds = run(name, [line for line, _ in cases])
    assert done.stdout == b"".join(answer + b"\n" for _, answer in cases), (name, done.stdout[:1000])
    return seconds
