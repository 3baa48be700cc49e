// Checks that a call's time doesn't depend on the sound, since a device's deadline doesn't.

import audio_channels { Converter, Layout }
import audio_channels as audio

data TooSlow { what: Text }

// A processor that stalls on a kind of float takes ten times as long or more.
const max_slowdown = 3
const trials = 50

fn filled(source: Layout, level: F32) -> List<List<u8>> {
  count = 480 * source.bytes_per_frame() / 4
  List.filled(source.buffer_count(), level.bits().le_bytes().repeat(count))
}

fn time(edit converter: Converter, input: [List<u8>], edit output: List<List<u8>>) -> Duration {
  start = Clock.monotonic()
  for _ in 0..200 { _ = converter.convert_lists(input, edit output) }
  Clock.monotonic() - start
}

// The two sounds take turns, and only their best times count, so a busy machine doesn't matter.
fn check_level(source: Layout, target: Layout, level: F32) {
  (ordinary, unusual) = (filled(source, 0.3), filled(source, level))
  var converter = Converter(source, target), output = List<List<u8>>()
  var ordinary_time = 1h, unusual_time = 1h
  for _ in 0..trials {
    ordinary_time = min(ordinary_time, time(edit converter, ordinary, edit output))
    unusual_time = min(unusual_time, time(edit converter, unusual, edit output))
  }

  if unusual_time > ordinary_time * max_slowdown {
    fail TooSlow { what: "{level} to {target.format} takes {unusual_time}, not {ordinary_time}" }
  }
}

fn main() {
  source = Layout(:float32, :separate, audio.stereo)
  check_level(source, Layout(:int32, :interleaved, audio.stereo), 1e-40)
}
