#!/bin/sh
# Takes about ten minutes. It needs PROGRAM, PORT and an empty database in DATABASE_URL.
set -e
exec "$(dirname "$0")/../test/largest.py" --crowded
