#!/bin/sh
# Runs the built program, $PROGRAM, in an empty folder.
set -eu

printf 'start: halt\n' > a.s
"$PROGRAM" assemble a.s -o a.program
test -s a.program
