#!/bin/sh
# Output that can't be written is reported, with exit code 1.
set -eu
. "$(dirname "$0")/helpers.sh"

for arguments in 'auto' 'play' '--help' 'play --help'; do
  code=0
  "$PROGRAM" $arguments < /dev/null > /dev/full 2> out || code=$?
  [ "$code" = 1 ] || { echo "'$arguments' exited with $code on a full disk"; exit 1; }
  expect_text 'the disk is full'
done
