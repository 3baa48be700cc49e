#!/bin/sh
# The other tests run vector code a lane at a time. This checks the machine code that callers get,
# in its version for this processor and, on x86-64, in the one for processors without AVX-512.
set -eu

folder=$(mktemp -d)
trap 'rm -rf "$folder"' EXIT

check() {
  program=$1
  shift
  stet build "checks/$program.stet" -o "$folder/$program" "$@"
  "$folder/$program"
}

for program in shapes steady streams words; do
  check $program
  if [ "$(uname -m)" = x86_64 ]; then check $program --no-avx512; fi
done
