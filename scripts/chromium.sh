#!/bin/sh
# Starts Chromium for test/play.sh, with its profile moved to a folder that stet removes later.
# screenshots.mjs removes the profile that it names as soon as the browser ends. Chromium's network
# process writes for a moment longer, so on a busy machine that removal would fail with ENOTEMPTY.
profile=$(mktemp -d) || exit
for argument; do
  shift
  case $argument in
    --user-data-dir=*) argument=--user-data-dir=$profile ;;
  esac
  set -- "$@" "$argument"
done
exec "$REAL_CHROME" "$@"
