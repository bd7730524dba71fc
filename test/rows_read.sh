#!/bin/sh
# Runs large_cycle.py's count of the rows that writes read, on tables that have no statistics.
set -e
command -v psql > /dev/null || { echo "it needs psql" > "$SKIP_FILE"; exit 0; }
BATCHES=10 exec "$(dirname "$0")/large_cycle.py" --reads
