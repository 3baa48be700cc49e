# Helpers for the scripts that release a program as its author would: from a project of its own,
# which has added this package. Such a release proves the package's claims again, for just the calls
# that the program makes and without proofs/found/, so the package's own proofs don't vouch for it.

folder=$(mktemp -d)
trap 'rm -rf "$folder"' EXIT

# Prints README.md's example with this number, counting from 1.
example() {
  awk -v wanted="$1" '/^```/ { inside = /stet/ && ++count == wanted; next } inside' README.md
}

# Prints a program that uses every option, and every call but `convert`.
every_option() {
  cat <<'PROGRAM'
import sound/audio_channels { Converter, Dither, Layout, Mixing, choose, loss_between }
import sound/audio_channels { stereo, surround_5_1 }

fn main() {
  source = Layout(:int24, :separate, surround_5_1)
  device = Layout(:int16, :interleaved, stereo)
  choice = choose(source, [device, source], :safe_level) else return
  Console.print("{choice.index()} {device.buffer_count()} {device.bytes_per_frame()}")  // 1 1 4

  loss = loss_between(source, device, :safe_level)
  lowering = loss.lowering else return
  Console.print("{loss.is_lossless()} {lowering.decibels().to_fixed(1)}")  // false 7.7
  Console.print("{loss_between(source, source)}")  // nothing is lost

  var counts = Set<List<Int>>()
  for mixing in Mixing.all {
    for dither in Dither.all {
      var converter = Converter(source, device, mixing, dither), output = List<List<u8>>()
      input = List<List<u8>>.filled(converter.buffer_count(), [1, 2, 3, 4])
      first = converter.convert_lists(input, edit output)
      second = converter.convert_lists(input, edit output)
      waiting = converter.waiting_bytes()
      converter.reset()
      counts.add([first, second, waiting, converter.waiting_bytes()])
    }
  }

  Console.print("{counts.keys()}")  // [[1, 1, 12, 0]]
}
PROGRAM
}

# Goes to a new project whose only source is the program on standard input. Its cache is the given
# folder, or else an empty one.
enter_project() {
  package=$PWD
  cd "$(mktemp -d "$folder/XXXXXX")"
  cat > main.stet
  export STET_CACHE="${1:-$PWD/cache}"
  mkdir -p "$STET_CACHE"

  stet new caller tool > /dev/null
  cd caller
  stet add "$package" sound/audio_channels > /dev/null
  rm -r src/* test/*
  cp ../main.stet src/
}

# Releases a program from such a project. It has to print just what the comments after its calls of
# Console.print say.
release() (
  enter_project "$@"
  stet release
  out/main > ../printed
  sed -n 's|.*Console\.print(.*)  // ||p' ../main.stet | diff - ../printed
)
