#!/usr/bin/env python3
# Runs the built driver, $PROGRAM, on a full table. An argument sets the size of each field.
import os
import subprocess
import time

from full_table import ASSETS, LOG, expect, padded, record, run

DRAFT = "db/labels.tmp"


def asset_record(n):
    """Each asset has three labels of its own, so identifiers 1 to 3,000,000 are all live."""
    pairs = [b"%d|%s" % (id, padded(b"L", id)) for id in range(3 * n + 1, 3 * n + 4)]
    return record(b"|".join([b"put", padded(b"T", n)] + pairs))


def asset_line(n):
    return b"|".join([padded(b"T", n)] + [padded(b"L", 3 * n + k) for k in (1, 2, 3)]) + b"\n"


# The log is in a scattered order, so that list and compact have to sort.
records = [asset_record(n) for n in range(ASSETS)]
os.mkdir("db")
with open(LOG, "wb") as log:
    log.writelines(records[n * 7919 % ASSETS] for n in range(ASSETS))

symbols = b"".join(b"%d|1|%s\n" % (id, padded(b"L", id)) for id in range(1, 3 * ASSETS + 1))
expect("list and compact", [(b"list", symbols + b"end"), (b"compact", b"ok")])
with open(LOG, "rb") as log:
    assert log.read() == b"".join(records)

# The log is made private while compact is writing labels.tmp.
os.chmod(LOG, 0o644)
driver = subprocess.Popen([os.environ["PROGRAM"], "db"], stdin=subprocess.PIPE, stdout=subprocess.PIPE)
driver.stdin.write(b"compact\n")
driver.stdin.close()
while driver.poll() is None and not (os.path.exists(DRAFT) and os.path.getsize(DRAFT) > 0):
    time.sleep(0.001)
os.chmod(LOG, 0o600)
assert driver.stdout.read() == b"ok\n" and driver.wait() == 0
assert os.stat(LOG).st_mode & 0o777 == 0o600

expect("get each asset", [
    (b"get|" + padded(b"T", n), b"|".join(padded(b"L", 3 * n + k) for k in (1, 2, 3)))
    for n in range(ASSETS)
])

expect("assets", [
    (b"assets", b"".join(asset_line(n) for n in range(ASSETS)) + b"end"),
    (b"assets|" + padded(b"L", 8), asset_line(2) + b"end"),
])

expect("the limit", [
    (b"put|new|x|y|z", b"error full"),
    (b"put|new|x|y|" + b"z" * 50_000_000, b"error long"),
    (b"put" + b"|" * 50_000_000, b"error malformed"),
    (b"find|x", b"error missing"),
    (b"put|%s|x|y|z" % padded(b"T", 500_000), b"ok 3000001 3000002 3000003"),
    (b"del|" + padded(b"T", 1), b"ok"),
    (b"put|new|u|x|v", b"ok 4 3000001 5"),
    (b"put|newer|x|y|z", b"error full"),
    (b"put|new|a|b|c", b"ok 6 1500001 1500002"),
])

# The four changes above are records too, and one more asset breaks the limit.
with open(LOG, "ab") as log:
    log.write(asset_record(2 * ASSETS))
done, _ = run("one too many", [b"list"], code=3)
assert done.stderr == b"damaged line %d\n" % (ASSETS + 5)

# Now every asset is at HQ, and has it as its model too. Their hosts have identifiers from 2 on.
with open(LOG, "wb") as log:
    hq = b"1|" + padded(b"HQ", 0)
    log.writelines(
        record(b"put|%s|%d|%s|%s|%s" % (padded(b"T", n), n + 2, padded(b"L", n), hq, hq))
        for n in range(ASSETS)
    )

# Each round splits a label, renames the new one and merges it back, in all the assets. It then
# merges two hosts, so identifier 2 is free for every split but the first.
renames = []
for n in range(25):
    split_id = 2 if n > 0 else ASSETS + 2
    renames += [
        (b"rename|%s|%s|location" % (padded(b"HQ", 0), padded(b"A", n)), b"ok %d %d" % (split_id, ASSETS)),
        (b"rename|%s|%s|location" % (padded(b"A", n), padded(b"B", n)), b"ok %d %d" % (split_id, ASSETS)),
        (b"rename|%s|%s|location" % (padded(b"B", n), padded(b"HQ", 0)), b"ok 1 %d" % ASSETS),
        (b"rename|%s|%s|host" % (padded(b"L", n), padded(b"L", 99)), b"ok 101 1"),
    ]

find_hq = [(b"find|" + padded(b"HQ", 0), b"1|%d|%s" % (2 * ASSETS, padded(b"HQ", 0)))]
opening = expect("open", find_hq)
assert expect("a hundred renames", renames) < opening + 10
assert expect("replay them", find_hq) < opening + 10
