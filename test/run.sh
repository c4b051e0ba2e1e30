#!/bin/sh
# Tries the built program, $PROGRAM, on a real disk. It runs in an empty folder.
set -eu

expect_equal() {
  [ "$1" = "$2" ] || { echo "expected '$2', but got '$1'"; exit 1; }
}

mkdir logs
echo '2020-01-01T00:00:00Z hello' > logs/chat
expect_equal "$("$PROGRAM" logs register chat ann)" 0
"$PROGRAM" logs save chat ann 27
expect_equal "$(cat logs/.logtrim/chat/readers/ann)" 27
