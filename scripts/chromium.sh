#!/bin/sh
# Starts Chromium for test/play.sh, with its profile in the folder that PLAY_PROFILE names.
# The screenshot tool deletes the profile that it made as soon as Chromium's main process ends.
# Chromium's helpers outlive that process, so the deletion sometimes failed with ENOTEMPTY.
# With the profile elsewhere, nothing writes to the folder that the tool deletes.
for argument; do
    shift
    case $argument in
        --user-data-dir=*) argument="--user-data-dir=$PLAY_PROFILE" ;;
    esac
    set -- "$@" "$argument"
done
exec "$PLAY_CHROMIUM" "$@"
