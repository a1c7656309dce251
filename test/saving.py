#!/usr/bin/env python3
"""Saves large sorted censuses with the built program, $PROGRAM, and kills it as it saves."""
import filecmp
import os
import resource
import shutil
import subprocess
import time

from killing import kill_until_done

program = os.environ["PROGRAM"]
os.mkdir("saving")
os.chdir("saving")


def sort(room, *options, **settings):
    command = [program, "sort", room, "--no-animation", *options]
    return subprocess.run(command, capture_output=True, **settings)


def print_to(path, *arguments):
    with open(path, "wb") as file:
        subprocess.run([program, *arguments], stdout=file, check=True)


def are_same(first, second):
    filecmp.clear_cache()
    return filecmp.cmp(first, second, shallow=False)


def save_over_old(timeout):
    shutil.copy("old.tsv", "killed/sorted.tsv")
    sort("made-up", "--output", "killed/sorted.tsv", check=True, timeout=timeout)


def expect_old_or_whole():
    assert are_same("killed/sorted.tsv", "old.tsv") or are_same("killed/sorted.tsv", "listed.tsv")


print_to("goblins.tsv", "census", "-n", "1000000")
for room, source in [("own", ["--census", "goblins.tsv", "--by", "age"]), ("made-up", [])]:
    report = sort(room, *source, "--output", f"{room}/sorted.tsv", check=True).stdout
    assert report.endswith(b"\nSaved 1,000,000 goblins.\n"), report
    print_to("listed.tsv", "list", room)
    assert are_same(f"{room}/sorted.tsv", "listed.tsv") and len(os.listdir(room)) == 7, room
peak_kb = resource.getrusage(resource.RUSAGE_CHILDREN).ru_maxrss
assert peak_kb < 24_000, peak_kb

print_to("old.tsv", "census")
os.mkdir("killed")
start = time.monotonic()
sort("made-up", "--output", "killed/sorted.tsv", check=True)
duration = time.monotonic() - start
kills = kill_until_done(save_over_old, lambda kills: duration / 40 * 1.1**kills, expect_old_or_whole)
assert are_same("killed/sorted.tsv", "listed.tsv") and os.listdir("killed") == ["sorted.tsv"]

# A pipe that nobody reads mustn't hold the sort up.
os.mkfifo("pipe")
os.symlink("unmade/tape-a", "to-tape")
os.symlink("old.tsv", "to-census")
for path in ["pipe", "killed", "/dev/null", "/dev/stdout", "nowhere/sorted.tsv", "to-tape", "to-census"]:
    result = sort("unmade", "--census", "old.tsv", "--output", path, timeout=60)
    assert result.returncode == 1 and result.stdout == b"" and path.encode() in result.stderr, result
assert not os.path.exists("unmade")

os.chmod("old.tsv", 0o600)
os.symlink("old.tsv", "link")
sort("made-up", "--output", "link", check=True)
assert os.path.islink("link") and are_same("old.tsv", "listed.tsv")
assert os.stat("old.tsv").st_mode & 0o777 == 0o600

print(f"saved in {duration:.1f} s and {peak_kb} KB, and again with {kills} kills")
