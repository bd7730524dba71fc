#!/bin/sh
# Runs test/large_cycle.py with a million payments in transit, which takes a few minutes.
# It needs the same settings as million_payments.sh.
set -e
BATCHES=100 exec "$(dirname "$0")/../test/large_cycle.py" --transit
