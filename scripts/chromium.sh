#!/bin/sh
# Starts Chromium for test/play.sh, with a profile of its own in TMPDIR, which `stet test` clears.
# Stet's script kills Chromium and at once removes the profile that it gave it, while Chromium's
# child processes may still be writing there. On a busy machine, that fails with ENOTEMPTY.
profile=$(mktemp -d) || exit
for argument; do
    shift
    case $argument in --user-data-dir=*) argument=--user-data-dir=$profile ;; esac
    set -- "$@" "$argument"
done
exec "$REAL_CHROME" "$@"
