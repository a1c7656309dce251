#!/bin/sh
# Runs the built program, $PROGRAM, in an empty folder.
set -eu

"$PROGRAM" census -n 1000 > census
test "$(wc -l < census)" -eq 1001
