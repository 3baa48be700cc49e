// Whether a conversion stays within its buffers depends on sizes, and not on samples. That isn't
// proved, so this tries every small size, and those at the limits of a vector and of a block.

import audio_channels { Arrangement, Format, Layout, Speaker }
import audio_channels as audio
import ./helpers { numbered }
import ./options { Options }

data Mismatch { what: Text }

const channel_counts: List<Int> = List.filled_by(22, i => i + 1) + [31, 32, 33, 64, 65]
const frame_counts: List<Int> = List.filled_by(41, i => i) + [63, 64, 65, 95, 96, 97]

// Each layout starts with the named speakers, and has numbered ones after them.
fn layouts(first_speaker: Int, named: [Speaker] = []) -> List<Layout> {
  var all = List<Layout>()
  for count in channel_counts {
    speakers = copy (named + numbered(first_speaker + count)[first_speaker..])[..count]
    for format in Format.all {
      for arrangement in Arrangement.all { all.push(Layout(format, arrangement, speakers)) }
    }
  }

  all
}

fn check_sizes(source: Layout, target: Layout, options: Options, bytes: [u8]) {
  var converter = options.converter(source, target), output = List<List<u8>>()
  for frames in frame_counts {
    input = List.filled(source.buffer_count(), bytes[..frames * source.bytes_per_frame()])
    if converter.convert(input, edit output) != frames {
      fail Mismatch { what: "{frames} frames of {source.format} to {target.format}" }
    }
  }
}

// Returns the sources and the targets to try.
fn layouts_for(options: Options) -> (List<Layout>, List<Layout>) {
  // The last targets have none of the source's speakers.
  if options.is_plain() { return (layouts(0), layouts(0) + layouts(1) + layouts(100)) }

  // At safe level every channel here is a sum, and at full level the numbered ones aren't.
  (layouts(0, audio.stereo), layouts(0, audio.mono))
}

fn main() {
  options = Options.from_args()
  bytes = List.filled(1 << 16, u8(0))
  (sources, targets) = layouts_for(options)
  for target in targets {
    if not options.device_formats().has(target.format) { continue }
    for source in sources { check_sizes(source, target, options, bytes) }
  }
}
