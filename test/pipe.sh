#!/bin/sh
# A record that's a pipe is refused at once, and by name. Reading it would wait for a writer forever.
set -eu
mkfifo silent-pipe
code=0
timeout 10 "$PROGRAM" --record silent-pipe </dev/null >out 2>err || code=$?
if [ $code != 1 ] || [ -s out ] || ! grep -q silent-pipe err; then
  echo "it exited with $code, and said: $(cat out err)"
  exit 1
fi
