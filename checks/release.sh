# Helpers for the scripts that release a program as its author would: from a project of its own,
# which has added this package. Such a release proves the package's claims again, for just the calls
# that the program makes and without proofs/found/, so the package's own proofs don't vouch for it.

folder=$(mktemp -d)
trap 'rm -rf "$folder"' EXIT

# Prints README.md's example with this number, counting from 1.
example() {
  awk -v wanted="$1" '/^```/ { inside = /stet/ && ++count == wanted; next } inside' README.md
}

# Releases the program that's on standard input, with the cache in the given folder or else an empty
# one. It has to print just what the comments after its calls of Console.print say.
release() (
  package=$PWD
  cd "$(mktemp -d "$folder/XXXXXX")"
  cat > main.stet
  sed -n 's|.*Console\.print(.*)  // ||p' main.stet > expected
  export STET_CACHE="${1:-$PWD/cache}"
  mkdir -p "$STET_CACHE"

  stet new caller tool > /dev/null
  cd caller
  stet add "$package" sound/audio_channels > /dev/null
  rm -r src/* test/*
  mv ../main.stet src/
  stet release
  out/main > ../printed
  diff ../expected ../printed
)
