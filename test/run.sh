#!/bin/sh
# Runs the built program, $PROGRAM, on a real named pipe. It starts in an empty folder.
set -eu

mkdir up store
mkfifo up/pipe
timeout 20 "$PROGRAM" up store job | grep -q "named pipe"
