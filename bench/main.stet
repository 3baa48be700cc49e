// Times common conversions, in calls of 480 frames, which is 10 ms of sound at 48 kHz.

import audio_channels { Arrangement, Converter, Format, Layout, Speaker }
import audio_channels as audio

const frames_per_call = 480
const calls = 1000

const alsa_5_1: List<Speaker> = audio.quad + [:front_center, :low_frequency]
const alsa_7_1: List<Speaker> = alsa_5_1 + [:side_left, :side_right]

fn time(name: Str, source: Layout, target: Layout) {
  // These bytes make ordinary numbers in every format.
  buffer = List.filled_by(frames_per_call * source.bytes_per_frame(), i => u8(0x30 + i % 13))
  input = List.filled(source.buffer_count(), buffer)
  var converter = Converter(source, target), output = List<List<u8>>(), best = 1h
  for _ in 0..50 {
    start = Clock.monotonic()
    for _ in 0..calls { _ = converter.convert_lists(input, edit output) }
    best = min(best, Clock.monotonic() - start)
  }

  nanoseconds = best.micros() * 1000 / calls
  formats = "{source.arrangement} {source.format} to {target.arrangement} {target.format}"
  Console.print("{name.pad_end(16)}{formats.pad_end(44)}{"{nanoseconds}".pad_start(6)} ns a call")
}

fn time_formats(name: Str, from: [Speaker], to: [Speaker]) {
  cases: List<(Format, Arrangement, Format, Arrangement)> = [
    (:int16, :separate, :int16, :interleaved),
    (:float32, :separate, :int16, :interleaved),
    (:int24, :interleaved, :float32, :separate),
    (:int16, :interleaved, :int16, :interleaved),
    (:int16, :interleaved, :int32, :interleaved),
    (:int32, :interleaved, :int24, :interleaved),
    (:float32, :separate, :int32, :separate),
  ]

  for (source_format, source_arrangement, target_format, target_arrangement) in cases {
    time(
      name,
      Layout(source_format, source_arrangement, from),
      Layout(target_format, target_arrangement, to),
    )
  }
}

fn main() {
  studio = List.filled_by(32, number => Speaker.aux(u16(number)))
  time_formats("stereo", audio.stereo, audio.stereo)
  time_formats("stereo to 5.1", audio.stereo, alsa_5_1)
  time_formats("5.1 reordered", audio.surround_5_1, alsa_5_1)
  time_formats("7.1 reordered", audio.surround_7_1, alsa_7_1)
  time_formats("32 reversed", studio, studio.reversed())
}
