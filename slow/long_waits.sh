#!/bin/sh
# Times many more large requests than the gate does, in about ten minutes. Run `stet build` first.
set -eu

top=$(dirname "$0")/..
export PROGRAM="${PROGRAM:-$top/tmp/main}"
"$top/test/check_tight_waits.py" --all
"$top/test/check_roomy_waits.py" --all
