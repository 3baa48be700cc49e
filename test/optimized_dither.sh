#!/bin/sh
# The same as optimized.sh, for dither. Together they'd take too long for one script.
set -eu

folder=$(mktemp -d)
trap 'rm -rf "$folder"' EXIT

check() {
  program=$1
  shift
  stet build "checks/$program.stet" -o "$folder/$program" "$@"
  "$folder/$program" dither
}

for program in shapes steady streams; do
  check $program
  if [ "$(uname -m)" = x86_64 ]; then check $program --no-avx512; fi
done
