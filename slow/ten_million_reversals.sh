#!/bin/sh
# Runs test/large_cycle.py on the largest cycle, whose window ends with every payment timed out. That
# takes about 25 minutes, and 20 GB of disk. It needs the same settings as million_payments.sh.
set -e
BATCHES=1000 exec "$(dirname "$0")/../test/large_cycle.py" --window-ends
