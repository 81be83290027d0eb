#!/bin/sh
# Tries the built program, $PROGRAM, in an empty folder.
set -eu

mkdir data
echo '{"list":{"histories":{"ann@example.com":{"unsubscribed_at":"2020-01-01T00:00:00Z"}}}}' \
  > data/suppressions.json

"$PROGRAM" why ann@EXAMPLE.com | grep -q 'unsubscribe, last at 2020-01-01'
"$PROGRAM" lift ann@example.com > /dev/null
test "$("$PROGRAM" why ann@example.com)" = 'ann@example.com is not suppressed'
"$PROGRAM" --help | grep -q usage
