#!/bin/sh
# Takes the built program, $PROGRAM, through an archive's life. It runs in an empty folder.
set -eu
umask 022

"$PROGRAM" archive init
test "$(stat -c %a archive/public archive/private | paste -s -d " ")" = "755 750"
