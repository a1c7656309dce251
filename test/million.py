#!/usr/bin/env python3
"""Sorts a million goblins with the built program, $PROGRAM, and checks them against Python's sort."""
import os
import resource
import shutil
import signal
import subprocess
import time

from killing import kill_until_done

program = os.environ["PROGRAM"]
sort = [program, "sort", "--no-animation", "--goblins", "1000000"]

# Ten million are 90 MB on tape. This is measured first, as a child starts out as large as its parent.
subprocess.run(sort[:-1] + ["10000000", "large"], check=True, stdout=subprocess.DEVNULL)
subprocess.run([program, "list", "large"], check=True, stdout=subprocess.DEVNULL)
shutil.rmtree("large")

start = time.monotonic()
subprocess.run(sort + ["steady"], check=True, stdout=subprocess.DEVNULL)
duration = time.monotonic() - start
peak_kb = resource.getrusage(resource.RUSAGE_CHILDREN).ru_maxrss
assert duration < 60, duration
assert peak_kb < 24_000, peak_kb

kills = kill_until_done(
    lambda timeout: subprocess.run(sort + ["killed"], check=True, stdout=subprocess.DEVNULL, timeout=timeout),
    timeout_after=lambda kills: duration / 40 * (1 + kills / 10),
)

report = subprocess.check_output(sort + ["cut", "--power-cuts", "100"])
assert report.count(b"Power cut") == 100


def key(line):
    name, number, _ = line.split(b"\t", 2)
    return name, int(number)


heading, *census = subprocess.check_output([program, "census", "-n", "1000000"]).splitlines()
assert len(census) == 1_000_000
expected = [heading] + sorted(census, key=key)
for room in ["steady", "killed", "cut"]:
    assert subprocess.check_output([program, "list", room]).splitlines() == expected, room

# A list ends quietly if its reader leaves, and with an error if the disk is full.
with subprocess.Popen([program, "list", "steady"], stdout=subprocess.PIPE) as listing:
    listing.stdout.close()
assert listing.returncode == -signal.SIGPIPE
if os.path.exists("/dev/full"):
    with open("/dev/full", "wb") as full:
        failed = subprocess.run([program, "list", "steady"], stdout=full, stderr=subprocess.PIPE)
    assert failed.returncode == 1 and b"the disk is full" in failed.stderr, failed

print(f"sorted in {duration:.1f} s and {peak_kb} KB, and again with {kills} kills")
