#!/bin/sh
# Starts the built server on data that was saved before questions could be joined.
exec python3 "$(dirname "$0")/support/older_data.py" "$PROGRAM"
