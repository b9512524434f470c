#!/bin/sh
# Starts $REAL_CHROME for test/play.sh, with its profile in tmp/ and not where it was told to keep it.
#
# The script that takes the picture kills Chromium, and at once removes the profile that it asked for. But Chromium's
# network process lives a moment longer and saves its state there, so on a busy machine the removal fails (ENOTEMPTY).
profile="$(cd "$(dirname "$0")/.." && pwd)/tmp/play-profile"
rm -rf "$profile"

for flag; do
  shift
  case $flag in --user-data-dir=*) flag="--user-data-dir=$profile" ;; esac
  set -- "$@" "$flag"
done
exec "$REAL_CHROME" "$@"
