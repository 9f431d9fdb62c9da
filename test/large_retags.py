#!/usr/bin/env python3
# Has the built driver, $PROGRAM, retag all of a full table. An argument sets the size of each tag.
import os

from full_table import ASSETS, LOG, expect, padded, record

LIVE = 2000  # The driver makes this many of the retags, and replays the rest.


def add_records(payloads):
    with open(LOG, "ab") as log:
        log.writelines(map(record, payloads))


# Each asset has a host of its own, so that it would show if two were mixed up.
os.mkdir("db")
add_records(b"put|%s|%d|h%d|1|T14|2|HQ" % (padded(b"T", n), n + 3, n) for n in range(ASSETS))
retags = [b"retag|%s|%s" % (padded(b"T", n), padded(b"U", n)) for n in range(ASSETS)]

putting = expect("puts", [
    (b"put|%s|h%d|T14|HQ" % (padded(b"T", n), n), b"ok %d 1 2" % (n + 3)) for n in range(LIVE)
])
assert expect("as many retags", [(line, b"ok") for line in retags[:LIVE]]) < 3 * putting + 2

add_records(retags[LIVE:])
expect("replay a million", [
    (b"retag|%s|%s" % (padded(b"U", 0), padded(b"U", 1)), b"error taken"),
    (b"put|%s|x|y|z" % padded(b"T", 0), b"error full"),
    (b"find|HQ", b"2|%d|HQ" % ASSETS),
    (b"assets", b"".join(b"%s|h%d|T14|HQ\n" % (padded(b"U", n), n) for n in range(ASSETS)) + b"end"),
])
