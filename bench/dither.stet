// Times an hour of 48 kHz stereo, from separate float32 to interleaved int16, with and without
// dither, in three sizes of buffer.

import audio_channels { Converter, Dither, Layout, stereo }

const frames_per_hour = 60 * 60 * 48_000

fn time(dither: Dither) {
  (source, device) = (Layout(:float32, :separate, stereo), Layout(:int16, :interleaved, stereo))
  var converter = Converter(source, device, dither: dither), output = List<List<u8>>()
  var line = "{dither}".pad_end(12)
  for frames in [64, 480, 4096] {
    var buffer = List<u8>()
    for i in 0..frames { buffer.put_le32((F32(i).sin() / 2.0).bits()) }
    input = [buffer, buffer]
    start = Clock.monotonic()
    var played = 0
    while played < frames_per_hour { played += converter.convert_lists(input, edit output) }
    line.add((Clock.monotonic() - start).float_seconds().to_fixed(2).pad_start(8))
  }

  Console.print(line)
}

fn main() {
  Console.print("seconds           64     480    4096")
  for dither in Dither.all { time(dither) }
}
