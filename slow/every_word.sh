#!/bin/sh
# Sends all 2^32 floats to each integer format, and all 2^32 words of the 4-byte integer formats to
# floats, through each optimized vector loop. It takes some minutes. Run it from the project's top.
set -eu

folder=$(mktemp -d)
trap 'rm -rf "$folder"' EXIT

check() {
  stet build checks/words.stet -o "$folder/words" "$@"
  xargs -t -n 2 -P 4 "$folder/words" <<PAIRS
float32 uint8
float32 int16
float32 int24
float32 int24_in_32
float32 int32
int24_in_32 float32
int32 float32
PAIRS
}

check
if [ "$(uname -m)" = x86_64 ]; then check --no-avx512; fi
echo "Every word agrees with the plain version."
