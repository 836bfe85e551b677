#!/bin/sh
# Runs the built program, $PROGRAM.
set -eu

"$PROGRAM" --help | grep -qF -- '--grower-risk PERCENT'
