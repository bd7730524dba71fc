#!/bin/sh
# Runs large_cycle.py's cases about settlement windows, on a database of their own.
set -e
exec "$(dirname "$0")/large_cycle.py" --transit
