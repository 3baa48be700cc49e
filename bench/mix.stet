// Times an hour of 48 kHz sound that's mixed from 5.1 to stereo, in three sizes of buffer.

import audio_channels { Converter, Layout }
import audio_channels as audio

const frames_per_hour = 60 * 60 * 48_000

fn time(source: Layout, device: Layout) {
  var line = "{source.arrangement} {source.format} to {device.format}".pad_end(30)
  var converter = Converter(source, device, :safe_level), output = List<List<u8>>()
  for frames in [64, 480, 4096] {
    // These bytes make ordinary numbers in every format.
    buffer = List.filled_by(frames * source.bytes_per_frame(), i => u8(0x30 + i % 13))
    input = List.filled(source.buffer_count(), buffer)
    start = Clock.monotonic()
    var played = 0
    while played < frames_per_hour { played += converter.convert_lists(input, edit output) }
    line.add((Clock.monotonic() - start).float_seconds().to_fixed(2).pad_start(8))
  }

  Console.print(line)
}

fn main() {
  Console.print("seconds                             64     480    4096")
  (surround, stereo) = (audio.surround_5_1, audio.stereo)
  time(Layout(:int16, :interleaved, surround), Layout(:int16, :interleaved, stereo))
  time(Layout(:int24, :interleaved, surround), Layout(:int24, :interleaved, stereo))
  time(Layout(:float32, :separate, surround), Layout(:int16, :interleaved, stereo))
  time(Layout(:float32, :interleaved, surround), Layout(:float32, :interleaved, stereo))
}
