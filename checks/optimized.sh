# Helpers for the scripts that check the machine code which callers get, since the other tests run
# vector code a lane at a time. Those scripts are apart only so that each takes less than a minute.

folder=$(mktemp -d)
trap 'rm -rf "$folder"' EXIT

# Builds one of checks/'s programs for this processor and, on x86-64, for one without AVX-512. Each
# build is run once for each further argument, which has that run's arguments.
check() {
  program=$1
  shift
  check_build '' "$@"
  if [ "$(uname -m)" = x86_64 ]; then check_build --no-avx512 "$@"; fi
}

check_build() {
  stet build "checks/$program.stet" -o "$folder/$program" $1
  shift
  for arguments in "$@"; do "$folder/$program" $arguments; done
}

# Runs every check that takes options, for each pair of a mixing and a dither.
check_options() {
  for name in shapes steady streams; do check $name "$@"; done
}
