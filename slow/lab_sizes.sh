#!/bin/sh
# Tries all of test/lab_sizes.py's requests, which takes about ten minutes. Run `stet build` first.
set -eu

top=$(dirname "$0")/..
PROGRAM=${PROGRAM:-$top/tmp/main} exec "$top/test/lab_sizes.py" --all
