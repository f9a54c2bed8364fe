#!/bin/sh
# Tests the output and exit codes of the built program, $PROGRAM. It runs in an empty folder.
set -eu

"$PROGRAM" invent old new --people 20000
test "$(wc -l < old)" = 20001
