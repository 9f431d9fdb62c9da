#!/usr/bin/env python3
# Changes the files of the built driver, $PROGRAM, while it runs on a real disk.
import os
import subprocess
import time
from pathlib import Path

CHANGES = ["put|pc3|web1|T14|HQ", "del|pc3", "rename|HQ|Lab", "retag|pc3|pc4", "compact"]
LOG = Path("db/labels.log")


def shell(command):
    subprocess.run(command, shell=True, check=True)


def wait_until(is_ready):
    deadline = time.monotonic() + 60
    while not is_ready():
        assert time.monotonic() < deadline
        time.sleep(0.001)


class Driver:
    def __init__(self):
        pipe = subprocess.PIPE
        self.process = subprocess.Popen(
            [os.environ["PROGRAM"], "db"], stdin=pipe, stdout=pipe, stderr=pipe, text=True, bufsize=1
        )

    def expect(self, line, answer):
        print(line, file=self.process.stdin)
        printed = self.process.stdout.readline()
        assert printed == answer + "\n", (line, printed)

    def has_opened(self, path):
        files = Path(f"/proc/{self.process.pid}/fd").iterdir()
        try:
            return any(file.samefile(path) for file in files)
        except FileNotFoundError:  # It has just closed one.
            return False

    def finish(self, line=""):
        """Returns the exit code, the output and the first word of any last message."""
        output, message = self.process.communicate(line, timeout=60)
        return self.process.returncode, output, message.strip().split("\n")[-1].split(":")[0]


# A longer backup is moved or copied over the log.
assert Driver().finish("put|k1|h1|m|l\nput|k2|h2|m|l\n") == (0, "ok 1 2 3\nok 4 2 3\n", "")
backup = LOG.read_bytes()
for restore in ["mv", "cp"]:
    shell("rm -rf db")
    Path("saved").write_bytes(backup)
    driver = Driver()
    driver.expect("put|a|x|y|z", "ok 1 2 3")
    shell(f"{restore} saved {LOG}")
    assert driver.finish("compact") == (1, "", "storage"), restore
    assert LOG.read_bytes() == backup

# A backup of the same length is copied over the log.
for change in CHANGES:
    for copy in ["cp", "cp -p"]:
        shell("rm -rf db")
        driver = Driver()
        driver.expect("put|pc1|web1|T14|HQ", "ok 1 2 3")
        driver.expect("retag|pc1|pc2", "ok")
        shell(f"{copy} {LOG} saved")
        time.sleep(0.05)  # The disk's clock has to tick.
        driver.expect("compact", "ok")
        driver.expect("retag|pc2|pc3", "ok")
        time.sleep(0.05)
        shell(f"{copy} saved {LOG}")
        driver.expect("get|pc3", "web1|T14|HQ")
        assert driver.finish(change) == (1, "", "storage"), (change, copy)
        assert LOG.read_bytes() == Path("saved").read_bytes()
        assert Driver().finish("assets") == (0, "pc2|web1|T14|HQ\nend\n", "")

# The whole folder is restored, under a running driver and one that's waiting for it.
for change in CHANGES:
    for swap in ["mv backup db", "ln -s backup db"]:
        shell("rm -rf db db.old backup; mkdir backup; cp saved backup/labels.log")
        running = Driver()
        running.expect("put|pc3|web1|T14|HQ", "ok 1 2 3")
        waiting = Driver()
        wait_until(lambda: waiting.has_opened("db"))
        own = LOG.read_bytes()
        shell(f"mv db db.old; {swap}")
        for driver in [running, waiting]:
            driver.expect("get|pc3", "web1|T14|HQ")
            assert driver.finish(change) == (1, "", "storage"), (change, swap)
        assert LOG.read_bytes() == Path("saved").read_bytes()
        assert Path("db.old/labels.log").read_bytes() == own

# A private log is removed.
os.umask(0o022)
shell("rm -rf db")
driver = Driver()
driver.expect("put|a|x|y|z", "ok 1 2 3")
shell(f"chmod 600 {LOG}; rm {LOG}")
assert driver.finish("compact") == (0, "ok\n", "")
assert LOG.stat().st_mode & 0o777 == 0o600
