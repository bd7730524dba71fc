#!/bin/sh
# Runs test/large_cycle.py on payments that have too many lines to load together, and on one whose
# lines keep being repeated, which takes a few minutes.
# It needs the same settings as million_payments.sh.
set -e
exec "$(dirname "$0")/../test/large_cycle.py" --crowded
