#!/bin/sh
# Takes the built server through a tour of about two years.
exec python3 "$(dirname "$0")/support/long_tour.py" "$PROGRAM"
