#!/bin/sh
# Releases each of README.md's examples, and programs that make many calls or few, since what a
# release has to prove depends on those. Each is released with an empty cache, and with one that the
# programs before it have filled. It takes about ten minutes. Run it from the project's top.
set -eu
. checks/release.sh

check() {
  echo "Releasing $1"
  cat > "$folder/program.stet"
  release < "$folder/program.stet"
  release "$folder/shared_cache" < "$folder/program.stet"
}

# The program has a source and a device, and then these lines.
check_lines() {
  {
    echo 'import sound/audio_channels as audio'
    echo 'fn main() {'
    echo '  source = audio.Layout(:int16, :separate, audio.stereo)'
    echo '  device = audio.Layout(:uint8, :interleaved, audio.mono)'
    printf '  %s\n' "$@"
    echo '}'
  } | check "$*"
}

for number in $(seq "$(grep -c '^```stet' README.md)"); do
  example "$number" | check "example $number"
done

every_option | check "every option"

check_lines 'Console.print("{audio.choose(source, [device], :full_level) is none}")  // false'
check_lines 'Console.print("{audio.loss_between(source, device, :safe_level).mixed.size}")  // 2'
check_lines 'Console.print("{audio.Converter(source, device).buffer_count()}")  // 2'

converter='var converter = audio.Converter(source, device, :safe_level, :triangular)'
check_lines "$converter" 'converter.reset()' 'Console.print("{converter.waiting_bytes()}")  // 0'

output='var output = List<List<u8>>()'
slices='Console.print("{converter.convert([[1, 2], [3, 4]], edit output)}")  // 1'
lists='Console.print("{converter.convert_lists([[1, 2], [3, 4]], edit output)}")  // 1'
check_lines "$converter" "$output" "$slices"
check_lines "$converter" "$output" "$lists"
check_lines "$converter" "$output" "$slices" "$lists"

echo "Every program is released."
