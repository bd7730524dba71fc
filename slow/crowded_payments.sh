#!/bin/sh
# Runs test/large_cycle.py on payments that have too many lines to load together, which takes about
# a minute. It needs the same settings as million_payments.sh.
set -e
exec "$(dirname "$0")/../test/large_cycle.py" --crowded
