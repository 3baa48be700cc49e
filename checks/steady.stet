// Checks that a call's time doesn't depend on the sound, since a device's deadline doesn't.

import audio_channels { Arrangement, Converter, Format, Layout }
import audio_channels as audio

data TooSlow { what: Text }

// A processor that stalls on a kind of float takes ten times as long or more.
const max_slowdown = 3
const trials = 20
const sign_bit = 0x8000_0000

// The bits of each kind of float: zero, the least and greatest subnormals, the least normal number,
// full scale, the greatest number, infinity, and both kinds of NaN.
const unusual_floats: List<u32> = [
  0, 1, 0x7f_ffff, 0x80_0000, 0x3f80_0000, 0x7f7f_ffff, 0x7f80_0000, 0x7f80_0001, 0x7fc0_0000,
]

fn filled(source: Layout, bits: u32) -> List<List<u8>> {
  count = 480 * source.bytes_per_frame() / 4
  List.filled(source.buffer_count(), bits.le_bytes().repeat(count))
}

fn time(edit converter: Converter, input: [List<u8>], edit output: List<List<u8>>) -> Duration {
  start = Clock.monotonic()
  for _ in 0..200 { _ = converter.convert_lists(input, edit output) }
  Clock.monotonic() - start
}

// The two sounds take turns, and only their best times count, so a busy machine doesn't matter.
fn check_float(source: Layout, target: Layout, bits: u32) {
  (ordinary, unusual) = (filled(source, F32(0.3).bits()), filled(source, bits))
  var converter = Converter(source, target), output = List<List<u8>>()
  var ordinary_time = 1h, unusual_time = 1h
  for _ in 0..trials {
    ordinary_time = min(ordinary_time, time(edit converter, ordinary, edit output))
    unusual_time = min(unusual_time, time(edit converter, unusual, edit output))
  }

  if unusual_time > ordinary_time * max_slowdown {
    shape = "{source.speakers.size} {source.arrangement} to {target.arrangement} {target.format}"
    fail TooSlow { what: "0x{bits.hex(8)}, as {shape}: {unusual_time} against {ordinary_time}" }
  }
}

fn check_layouts(source: Layout, target: Layout) {
  for bits in unusual_floats {
    check_float(source, target, bits)
    check_float(source, target, bits | sign_bit)
  }
}

// Between them, these take every method that does arithmetic on floats.
fn main() {
  for speakers in [audio.stereo, audio.surround_7_1] {
    for format in Format.all {
      for from in Arrangement.all {
        for to in Arrangement.all {
          check_layouts(Layout(:float32, from, speakers), Layout(format, to, speakers))
        }
      }
    }
  }
}
