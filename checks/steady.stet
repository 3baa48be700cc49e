// Checks that a call's time doesn't depend on the sound, since a device's deadline doesn't.

import audio_channels { Arrangement, Converter, Format, Layout }
import audio_channels as audio
import ./options { Options }

data TooSlow { what: Text }

// A processor that stalls on a kind of float takes ten times as long or more.
const max_slowdown = 3
const trials = 20
const sign_bit = 0x8000_0000

// The bits of each kind of float: zero, the least and greatest subnormals, the least normal number,
// full scale, the greatest number, infinity, and both kinds of NaN.
const unusual_floats: List<u32> = [
  0, 1, 0x7f_ffff, 0x80_0000, 0x3f80_0000, 0x7f7f_ffff, 0x7f80_0000, 0x7f80_0001, 0x7fc0_0000,
]

// The channels take the floats in turn.
fn filled(source: Layout, floats: [u32]) -> List<List<u8>> {
  var buffers = List.filled(source.buffer_count(), List<u8>())
  for _ in 0..480 {
    for channel in 0..source.speakers.size {
      buffers[channel % source.buffer_count()].put_le32(floats[channel % floats.size])
    }
  }

  buffers
}

// Every sound is played from the same input buffers, since where those happen to lie in memory can
// make a call several times slower, whatever they hold.
fn time(
  edit converter: Converter,
  sound: [List<u8>],
  edit input: [List<u8>],
  edit output: List<List<u8>>,
) -> Duration {
  for index, bytes in sound { input[index].copy_from(bytes) }

  start = Clock.monotonic()
  for _ in 0..200 { _ = converter.convert_lists(input, edit output) }
  Clock.monotonic() - start
}

// The two sounds take turns, and each time is compared with the one just before it. A busy machine
// slows both for a spell, which spoils few trials. A stall shows in nearly every trial.
fn check_floats(source: Layout, target: Layout, options: Options, floats: [u32]) {
  (ordinary, unusual) = (filled(source, [F32(0.3).bits()]), filled(source, floats))
  var converter = options.converter(source, target)
  var input = copy ordinary, output = List<List<u8>>()
  var slow_trials = List<Text>()
  for _ in 0..trials {
    ordinary_time = time(edit converter, ordinary, edit input, edit output)
    unusual_time = time(edit converter, unusual, edit input, edit output)
    if unusual_time > ordinary_time * max_slowdown {
      slow_trials.push("{unusual_time} against {ordinary_time}")
    }
  }

  if slow_trials.size >= trials / 2 {
    shape = "{source.speakers.size} {source.arrangement} to {target.arrangement} {target.format}"
    sound = "{floats.map(bits => bits.hex(8))} with {options}"
    fail TooSlow { what: "{sound}, as {shape}: {slow_trials.join(", ")}" }
  }
}

fn check_layouts(source: Layout, target: Layout, options: Options) {
  for bits in unusual_floats {
    check_floats(source, target, options, [bits])
    check_floats(source, target, options, [bits | sign_bit])
  }
}

// Mixing and dither work on a row at a time, so one pair of layouts takes all of their arithmetic.
// A mix multiplies and adds, which can make a subnormal from floats that aren't.
fn check_fading(format: Format, options: Options) {
  source = Layout(:float32, :separate, audio.stereo)
  speakers = if options.mixing == :off { audio.stereo } else { audio.mono }
  target = Layout(format, :interleaved, speakers)
  check_layouts(source, target, options)
  for power in 20..=45 {
    bits = F32(F64(0.1).powi(power)).bits()
    check_floats(source, target, options, [bits])

    // These two all but cancel.
    check_floats(source, target, options, [bits, (bits + 1) | sign_bit])
  }

  // Terms with different gains cancel more closely, and these leave less than any normal float.
  center = F32(2.4e-30)
  left = -center * F32(0.5).sqrt()
  three = Layout(:float32, :separate, audio.stereo + audio.mono)
  floats = [left.bits(), left.bits(), center.bits()]
  check_floats(three, Layout(format, :interleaved, audio.stereo), options, floats)
}

// Between them, these take every method of a plan that does arithmetic on floats.
fn check_methods(format: Format, options: Options) {
  for speakers in [audio.stereo, audio.surround_7_1] {
    for from in Arrangement.all {
      for to in Arrangement.all {
        check_layouts(Layout(:float32, from, speakers), Layout(format, to, speakers), options)
      }
    }
  }
}

fn main() {
  options = Options.from_args()
  for format in options.device_formats() {
    if options.is_plain() { check_methods(format, options) } else { check_fading(format, options) }
  }
}
