#!/usr/bin/env python3
"""Sorts files with the built program, $PROGRAM, and checks them against Python's sort."""
import filecmp
import os
import resource
import shutil
import subprocess
import time

from killing import kill_until_done

program = os.environ["PROGRAM"]


def sort(room, *options, **settings):
    command = [program, "sort", room, "--no-animation", *options]
    return subprocess.run(command, capture_output=True, **settings)


def expect_refusal(result, message):
    assert result.returncode == 1 and result.stdout == b"" and message in result.stderr, result


def expect_listed(room, path, column):
    def key(line):
        fields = line.split(b"\t")
        return int(fields[column]), fields[0], int(fields[1])

    with open(path, "rb") as file:
        heading, *lines = file
    listed = subprocess.check_output([program, "list", room]).splitlines(keepends=True)
    assert listed == [heading] + sorted(lines, key=key), room


# One line of 200 bytes makes every record as wide as can be, so this is 208 MB on tape.
for path, count in [("million.tsv", "999999"), ("some.tsv", "100000")]:
    with open(path, "wb") as file:
        subprocess.run([program, "census", "-n", count], stdout=file, check=True)
        file.write(("É" * 88 + "G\t1\tRatchet\tlurker\t2\t3\t4\n").encode())
shutil.copy("some.tsv", "copy.tsv")

# Memory is measured first, as a child starts out as large as its parent.
start = time.monotonic()
sort("million", "--census", "million.tsv", "--by", "shinies", check=True)
duration = time.monotonic() - start
subprocess.run([program, "list", "million"], check=True, stdout=subprocess.DEVNULL)
with open("endless.tsv", "wb") as file:
    subprocess.run([program, "census", "-n", "1"], stdout=file, check=True)
    file.truncate(1 << 30)
expect_refusal(sort("unmade", "--census", "endless.tsv"), b"line 3")
peak_kb = resource.getrusage(resource.RUSAGE_CHILDREN).ru_maxrss
assert duration < 60, duration
assert peak_kb < 24_000, peak_kb
expect_listed("million", "million.tsv", 6)
shutil.rmtree("million")

kills = kill_until_done(
    lambda timeout: sort("killed", "--census", "some.tsv", "--by", "age", check=True, timeout=timeout),
    timeout_after=lambda kills: duration / 400 * (1 + kills / 10),
)
expect_listed("killed", "some.tsv", 4)

# Each kind of thing is called what it is. A pipe that nobody writes to mustn't hold the sort up.
os.mkfifo("fifo")
for path, kind in [("fifo", b"pipe"), (".", b"folder"), ("/dev/null", b"device")]:
    os.symlink(path, "link")
    for name in [path, "link"]:
        refusal = sort("unmade", "--census", name, timeout=60)
        expect_refusal(refusal, kind)
        assert f'"{name}"'.encode() in refusal.stderr, refusal
    os.remove("link")
assert not os.path.exists("unmade")

# A card that's really the file would be taken for a torn one, and punched over.
for room, link in [("hard", os.link), ("soft", os.symlink)]:
    os.mkdir(room)
    for name in ["tape-a", "tape-b", "tape-c", "tape-d", "checkpoint-1"]:
        open(f"{room}/{name}", "w").close()
    with open(f"{room}.tsv", "wb") as file:
        subprocess.run([program, "census"], stdout=file, check=True)
    link(os.path.abspath(f"{room}.tsv"), f"{room}/checkpoint-2")
    expect_refusal(sort(room, "--census", f"{room}.tsv"), b"checkpoint-2")
    with open(f"{room}.tsv", "rb") as file:
        assert file.read() == subprocess.check_output([program, "census"])

assert filecmp.cmp("some.tsv", "copy.tsv", shallow=False)
print(f"sorted in {duration:.1f} s and {peak_kb} KB, and a tenth as many with {kills} kills")
