#!/usr/bin/env python3
"""Checks that the built program, $PROGRAM, prints just what the first release did, byte for byte.

A report says where each power cut fell, so this also pins every step that the machine takes.
"""
import hashlib
import os
import shutil
import subprocess

# Goblins, memory, seed, power cuts, and a digest of the census, the report and the list.
cases = [
    (0, 4, 1, 3, "efe8a99928daf9b3"),
    (1, 4096, 1, 0, "364d2fa533a89c85"),
    (333, 4, 2**64 - 1, 200, "415e9380e48a2961"),
    (5000, 28, 0, 500, "559243d2857303b1"),
    (70_001, 4096, 7, 50, "60f3303c1d85152b"),
    (300_000, 100, 3, 100, "8113f579c63e8cc5"),
    (10_000_000, 2000, 1, 20, "abab4f90ffd4bad9"),
]

for goblins, memory, seed, cuts, expected in cases:
    census = f"-n {goblins} --seed {seed}"
    sort = f"sort room --no-animation {census} --memory {memory} --power-cuts {cuts}"
    digest = hashlib.sha256()
    for command in [f"census {census}", sort, "list room"]:
        arguments = [os.environ["PROGRAM"], *command.split()]
        with subprocess.Popen(arguments, stdout=subprocess.PIPE) as program:
            while piece := program.stdout.read(1 << 16):
                digest.update(piece)
        assert program.returncode == 0, command
    shutil.rmtree("room")
    assert digest.hexdigest()[:16] == expected, (sort, digest.hexdigest())
