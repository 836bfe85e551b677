#!/bin/sh
# Tries all of test/check_lab_cards.py's requests, in about ten minutes. Run `stet build` first.
set -eu

top=$(dirname "$0")/..
PROGRAM=${PROGRAM:-$top/tmp/main} exec "$top/test/check_lab_cards.py" --all
