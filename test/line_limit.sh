#!/bin/sh
# Runs large_cycle.py's cases about the limit on a payment's lines, on a database of their own.
set -e
exec "$(dirname "$0")/large_cycle.py" --limit
