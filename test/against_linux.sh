#!/bin/sh
# Compares the package with a real small-page machine, if this is one.
set -e

if [ "$(uname -sm)" != "Linux x86_64" ] || ! command -v cc > /dev/null; then
  echo "it needs Linux on x86-64, and a C compiler" > "$SKIP_FILE"
  exit 0
fi

mkdir -p tmp
cc -o tmp/record test/linux/record.c
stet build test/linux/replay.stet -o tmp/replay
tmp/record > tmp/recording.txt
[ "$(tmp/replay < tmp/recording.txt)" = "500000 calls agree" ]
