#!/bin/sh
# Starts the built server on invitations that were saved before their senders were recorded.
exec python3 "$(dirname "$0")/support/older_invitations.py" "$PROGRAM"
