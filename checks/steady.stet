// Checks that a call's time doesn't depend on the sound, since a device's deadline doesn't.

import audio_channels { Arrangement, Converter, Dither, Format, Layout, Mixing }
import audio_channels as audio

data TooSlow { what: Text }

// A processor that stalls on a kind of float takes ten times as long or more.
const max_slowdown = 3
const trials = 20
const sign_bit = 0x8000_0000

// The bits of each kind of float: zero, the least and greatest subnormals, the least normal number,
// full scale, the greatest number, infinity, and both kinds of NaN.
const unusual_floats: List<u32> = [
  0, 1, 0x7f_ffff, 0x80_0000, 0x3f80_0000, 0x7f7f_ffff, 0x7f80_0000, 0x7f80_0001, 0x7fc0_0000,
]

// The channels take the floats in turn.
fn filled(source: Layout, floats: [u32]) -> List<List<u8>> {
  var buffers = List.filled(source.buffer_count(), List<u8>())
  for _ in 0..480 {
    for channel in 0..source.speakers.size {
      buffers[channel % source.buffer_count()].put_le32(floats[channel % floats.size])
    }
  }

  buffers
}

// Every sound is played from the same input buffers, since where those happen to lie in memory can
// make a call several times slower, whatever they hold.
fn time(
  edit converter: Converter,
  sound: [List<u8>],
  edit input: [List<u8>],
  edit output: List<List<u8>>,
) -> Duration {
  for index, bytes in sound { input[index].copy_from(bytes) }

  start = Clock.monotonic()
  for _ in 0..200 { _ = converter.convert_lists(input, edit output) }
  Clock.monotonic() - start
}

// The two sounds take turns, and each time is compared with the one just before it. A busy machine
// slows both for a spell, which spoils few trials. A stall shows in nearly every trial.
fn check_floats(source: Layout, target: Layout, mixing: Mixing, dither: Dither, floats: [u32]) {
  (ordinary, unusual) = (filled(source, [F32(0.3).bits()]), filled(source, floats))
  var converter = Converter(source, target, mixing, dither)
  var input = copy ordinary, output = List<List<u8>>()
  var slow_trials = List<Text>()
  for _ in 0..trials {
    ordinary_time = time(edit converter, ordinary, edit input, edit output)
    unusual_time = time(edit converter, unusual, edit input, edit output)
    if unusual_time > ordinary_time * max_slowdown {
      slow_trials.push("{unusual_time} against {ordinary_time}")
    }
  }

  if slow_trials.size >= trials / 2 {
    shape = "{source.speakers.size} {source.arrangement} to {target.arrangement} {target.format}"
    sound = "{floats.map(bits => bits.hex(8))} with mixing {mixing} and dither {dither}"
    fail TooSlow { what: "{sound}, as {shape}: {slow_trials.join(", ")}" }
  }
}

fn check_layouts(source: Layout, target: Layout, mixing: Mixing = :off, dither: Dither = :off) {
  for bits in unusual_floats {
    check_floats(source, target, mixing, dither, [bits])
    check_floats(source, target, mixing, dither, [bits | sign_bit])
  }
}

// A mix multiplies and adds, which can make a subnormal from floats that aren't.
fn check_fading(format: Format, mixing: Mixing, dither: Dither = :off) {
  source = Layout(:float32, :separate, audio.stereo)
  target = Layout(format, :interleaved, audio.mono)
  check_layouts(source, target, mixing, dither)
  for power in 20..=45 {
    bits = F32(F64(0.1).powi(power)).bits()
    check_floats(source, target, mixing, dither, [bits])

    // These two all but cancel.
    check_floats(source, target, mixing, dither, [bits, (bits + 1) | sign_bit])
  }

  // Terms with different gains cancel more closely, and these leave less than any normal float.
  center = F32(2.4e-30)
  left = -center * F32(0.5).sqrt()
  three = Layout(:float32, :separate, audio.stereo + audio.mono)
  floats = [left.bits(), left.bits(), center.bits()]
  check_floats(three, Layout(format, :interleaved, audio.stereo), mixing, dither, floats)
}

// Between them, these take every method that does arithmetic on floats.
fn main() {
  if Env.args() is ["mixing"] {
    for format in Format.all {
      check_fading(format, :safe_level)
      check_fading(format, :full_level)
    }

    return
  }

  if Env.args() is ["dither"] {
    for format in [Format.uint8, :int16] {
      source = Layout(:float32, :separate, audio.stereo)
      check_layouts(source, Layout(format, :interleaved, audio.stereo), :off, :triangular)
      check_fading(format, :safe_level, :triangular)
    }

    return
  }

  for speakers in [audio.stereo, audio.surround_7_1] {
    for format in Format.all {
      for from in Arrangement.all {
        for to in Arrangement.all {
          check_layouts(Layout(:float32, from, speakers), Layout(format, to, speakers))
        }
      }
    }
  }
}
