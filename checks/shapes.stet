// Whether a conversion stays within its buffers depends on sizes, and not on samples. That isn't
// proved, so this tries every small size, and those at the limits of a vector and of a block.

import audio_channels { Arrangement, Converter, Dither, Format, Layout, Mixing, Speaker }
import audio_channels as audio
import ./helpers { numbered }

data Mismatch { what: Text }

const channel_counts: List<Int> = List.filled_by(22, i => i + 1) + [31, 32, 33, 64, 65]
const frame_counts: List<Int> = List.filled_by(41, i => i) + [63, 64, 65, 95, 96, 97]

// Each layout starts with the named speakers, and has numbered ones after them.
fn layouts(first_speaker: Int, named: [Speaker] = []) -> List<Layout> {
  var all = List<Layout>()
  for count in channel_counts {
    speakers = copy (named + numbered(first_speaker + count)[first_speaker..])[..count]
    for format in Format.all {
      for arrangement in Arrangement.all { all.push(Layout(format, arrangement, speakers)) }
    }
  }

  all
}

fn check_sizes(
  source: Layout,
  target: Layout,
  bytes: [u8],
  mixing: Mixing = :off,
  dither: Dither = :off,
) {
  var converter = Converter(source, target, mixing, dither), output = List<List<u8>>()
  for frames in frame_counts {
    input = List.filled(source.buffer_count(), bytes[..frames * source.bytes_per_frame()])
    if converter.convert(input, edit output) != frames {
      fail Mismatch { what: "{frames} frames of {source.format} to {target.format}" }
    }
  }
}

// At safe level every channel here is a sum, and at full level the numbered ones aren't.
fn check_mixes(bytes: [u8]) {
  sources = layouts(0, audio.stereo)
  for target in layouts(0, audio.mono) {
    for source in sources {
      check_sizes(source, target, bytes, :safe_level)
      check_sizes(source, target, bytes, :full_level)
    }
  }
}

fn check_dither(bytes: [u8]) {
  sources = layouts(0, audio.stereo)
  for target in layouts(0, audio.mono) {
    if target.format is not :uint8 | :int16 { continue }
    for source in sources {
      for mixing in Mixing.all { check_sizes(source, target, bytes, mixing, :triangular) }
    }
  }
}

fn main() {
  bytes = List.filled(1 << 16, u8(0))
  if Env.args() is ["mixing"] { return check_mixes(bytes) }
  if Env.args() is ["dither"] { return check_dither(bytes) }

  sources = layouts(0)

  // The last targets have none of the source's speakers.
  for target in layouts(0) + layouts(1) + layouts(100) {
    for source in sources { check_sizes(source, target, bytes) }
  }
}
