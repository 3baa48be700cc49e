// Compares random streams with the plain version, for the options that its arguments name.

import audio_channels { Arrangement, Format, Layout }
import random
import ./inputs { any_layout, any_sound, any_speakers }
import ./model { plain_stream }
import ./options { Options }
import ./render_model { find_mistake }

data Mismatch { what: Text }

// Most are small, and the others are on both sides of a group, a tile or a vector.
fn any_channels(edit rng: random.Rng) -> Int { 1 + rng.below([2, 10, 20, 70][rng.below(4)]) }

fn describe(layout: Layout) -> Text { "{layout.arrangement} {layout.format} {layout.speakers}" }

// Sends a stream in three calls, into outputs that already hold sound.
fn check_stream(
  edit rng: random.Rng,
  source: Layout,
  target: Layout,
  options: Options,
  frames: Int,
) {
  stream = any_sound(edit rng, source, frames)
  size = stream[0].size

  // The first call has whole frames, and after the second each buffer is at its own place.
  first = rng.below(frames + 1) * source.bytes_per_frame()
  cuts = stream.map(_ => [0, first, first + rng.below(size - first + 1), size])

  var converter = options.converter(source, target)
  var received = List.filled(target.buffer_count(), List<u8>())
  for call in 0..3 {
    var input = List<[u8]>()
    for index, buffer in stream { input.push(buffer[cuts[index][call]..cuts[index][call + 1]]) }
    old_sound = List.filled(rng.below(2 * frames + 1) * target.bytes_per_frame(), u8(0x3e))
    var output = List.filled(target.buffer_count(), old_sound)
    _ = converter.convert(input, edit output)
    for index, buffer in output { received[index].extend(buffer) }
  }

  what = "{frames} frames of {describe(source)} to {describe(target)}, with {options}"
  if options.is_plain() {
    if received != plain_stream(stream, source, target) { fail Mismatch { what } }
    return
  }

  if find_mistake(stream, received, source, target, options.mixing, options.dither)
      is some(mistake) {
    fail Mismatch { what: "{what}: {mistake}" }
  }

  // Dither's noise goes on from call to call, so only a reset repeats it. Without dither there's no
  // reset, which checks that the earlier calls have left nothing behind.
  if options.dither != :off { converter.reset() }

  // A sum may be a little off, but by the same amount however the stream is cut.
  var whole = List<List<u8>>()
  _ = converter.convert_lists(stream, edit whole)
  if whole != received { fail Mismatch { what: "{what}: cutting changed it" } }
}

// Numbered speakers can be many, which reaches every method of a plan.
fn check_numbered(edit rng: random.Rng, from: Format, to: Format, options: Options) {
  sources = any_channels(edit rng)
  targets = if rng.below(2) == 0 { sources } else { any_channels(edit rng) }
  among = max(sources, targets) + rng.below(3)
  source = Layout(from, Arrangement.all[rng.below(2)], any_speakers(edit rng, sources, among))
  others = any_speakers(edit rng, targets, among)
  speakers = if rng.below(5) == 0 { source.speakers } else { others }
  target = Layout(to, Arrangement.all[rng.below(2)], speakers)

  // The longest streams have several blocks, whatever their channels.
  most_frames = [20, 20, 150, 20_000 / among][rng.below(4)]
  check_stream(edit rng, source, target, options, rng.below(most_frames))
}

// Named speakers are the ones that can be mixed.
fn check_named(edit rng: random.Rng, from: Format, to: Format, options: Options) {
  (source, target) = (any_layout(edit rng, from), any_layout(edit rng, to))
  most_frames = [20, 20, 150, 1500][rng.below(4)]
  check_stream(edit rng, source, target, options, rng.below(most_frames))
}

fn main() {
  options = Options.from_args()

  // Each run has streams of its own.
  var rng = random.new(1 + Int(options.mixing) + 10 * Int(options.dither))
  for from in Format.all {
    for to in Format.all {
      if options.is_plain() {
        for _ in 0..1500 { check_numbered(edit rng, from, to, options) }
      } else {
        for _ in 0..100 { check_named(edit rng, from, to, options) }
      }
    }
  }
}
