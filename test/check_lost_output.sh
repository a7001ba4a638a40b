#!/bin/sh
# Output that's lost has the same exit code for both commands, and doesn't spoil the folder.
. "$(dirname "$0")/common.sh"

if [ ! -e /dev/full ]; then
  echo 'this needs /dev/full' > "$SKIP_FILE"
  exit 0
fi

exit_code() { "$@" > /dev/full 2> errors && echo 0 || echo $?; }

test "$(exit_code "$PROGRAM" list "$anthraquinone")" = 3
test "$(exit_code write_family "$anthraquinone" saved)" = 3
grep -q '^molfam: saved is complete, but its totals were lost' errors

write_family "$anthraquinone" expected > summary
diff -r expected saved
