#!/bin/sh
# Runs test/large_cycle.py with a million payments, which takes a few minutes. Set PROGRAM to the
# built server, PORT to the first of two free ports, and DATABASE_URL to an empty database.
set -e
BATCHES=100 exec "$(dirname "$0")/../test/large_cycle.py"
