#!/bin/sh
# Times many more large requests than the gate does, in about ten minutes. Run `stet build` first.
set -eu

top=$(dirname "$0")/..
export PROGRAM="${PROGRAM:-$top/tmp/main}"
"$top/test/tight_bench.py" --all
"$top/test/roomy_bench.py" --all
