// Adds noise to samples before they're rounded.
//
// A sample meets its noise as an integer on a scale where full scale is 2^30. That leaves room for
// a float that's beyond full scale, which has to stay clipped whatever its noise is.

part proofs/dithering

import cpu/simd512
import ../layouts/format { Format }
import ../layouts/layout { Layout, Speaker }
import ../layouts/loss
import ../layouts/mixing { Mixing }
import ./noise { Noise, Position, Seed, after, noise_at, noise_of, units_per_step }
import ./sample
import ./samples { word_at }

pub type Dither = off | triangular

const full_scale = 1 << 30

// No noise brings this back within full scale, or makes it overflow.
const loudest = full_scale + full_scale / 2

type Fixed = i32 where -loudest <= it <= loudest

// Whether a converter with these settings adds noise.
pub fn applies(source: Layout, target: Layout, mixing: Mixing, dither: Dither) -> Bool {
  dither != :off
    and is_coarse(target.format)
    and loss.between(source, target, mixing).rounding is not none
}

// The steps of other formats are too fine to need dither.
pub fn is_coarse(format: Format) -> Bool { format is :uint8 | :int16 }

// Converts a run of one speaker's samples, of which the first is at this position.
pub simd fn convert_run(
  input: [u8],
  source: Format,
  edit output: [u8],
  target: Format,
  count: Size,
  position: Position,
  speaker: Speaker,
  is_sum: Bool,
) {
  require input.size == count * source.size, output.size == count * target.size, is_coarse(target)

  claim is_converted(input, source, output, target, count, position, speaker, is_sum)

  simd512.enable()
  if target == :uint8 {
    convert_to(input, source, edit output, :uint8, count, position, speaker, is_sum)
  } else {
    convert_to(input, source, edit output, :int16, count, position, speaker, is_sum)
  }
}

// As in samples.stet, each pair of formats gets a loop of its own.
inline fn convert_to(
  input: [u8],
  source: Format,
  edit output: [u8],
  target: Format,
  count: Size,
  position: Position,
  speaker: Speaker,
  is_sum: Bool,
) {
  require input.size == count * source.size, output.size == count * target.size

  claim is_converted(input, source, output, target, count, position, speaker, is_sum)

  match source {
    :uint8 => convert_pair(input, :uint8, edit output, target, count, position, speaker, is_sum)
    :int16 => convert_pair(input, :int16, edit output, target, count, position, speaker, is_sum)
    :int24 => convert_pair(input, :int24, edit output, target, count, position, speaker, is_sum)
    :int24_in_32 =>
      convert_pair(input, :int24_in_32, edit output, target, count, position, speaker, is_sum)
    :int32 => convert_pair(input, :int32, edit output, target, count, position, speaker, is_sum)
    :float32 => convert_pair(input, :float32, edit output, target, count, position, speaker, is_sum)
  }
}

inline fn convert_pair(
  input: [u8],
  source: Format,
  edit output: [u8],
  target: Format,
  count: Size,
  position: Position,
  speaker: Speaker,
  is_sum: Bool,
) {
  require input.size == count * source.size, output.size == count * target.size

  claim is_converted(input, source, output, target, count, position, speaker, is_sum)

  seed = Seed(speaker)
  for i in 0..count {
    invariant is_converted(input, source, output, target, i, position, speaker, is_sum)

    word = samples.load(input, i * source.size, source)
    dithered = convert(word, source, target, noise_at(position +% u64(i), seed), is_sum)
    samples.store(edit output, i * target.size, target, dithered)
  }
}

// Adds the noise to one sample, and then rounds and clips it as any int32 is. NaN stays silent.
pub inline fn convert(
  word: u32,
  source: Format,
  target: Format,
  noise: Noise,
  is_sum: Bool,
) -> u32 {
  claim never panics
  claim sample.fits(result, target)

  noisy = with_noise(to_fixed(word, source), target, noise, is_sum)
  is_nan = source == :float32 and F32.from_bits(word).is_nan()
  clipped = if is_nan { 0 } else { noisy.clamp(-full_scale, full_scale - 1) }
  sample.convert(u32.wrap(2 * clipped), :int32, target)
}

// A sample that's already on a step may have been widened from the target's format, and then has to
// come back exactly. So it gets no noise, unless it's a sum.
inline fn with_noise(level: Fixed, target: Format, noise: Noise, is_sum: Bool) -> i32 {
  unit: i32 = if target == :uint8 { 256 } else { 1 }
  is_on_step = level & (unit * units_per_step - 1) == 0
  if is_on_step and not is_sum { level } else { level + unit * noise }
}

// This is off by less than a unit of noise.
inline fn to_fixed(word: u32, format: Format) -> Fixed {
  if format != :float32 {
    return shift_down(i32.wrap(sample.convert(word, format, :int32)), 1)
  }

  // Shifting a float's bits can't stall on a subnormal, as multiplying can, and the prover knows
  // just what it does. The exponent of floats from 1 to 2 is 127.
  exponent = i32((word >> 23) & 0xff)
  significand = i32((word & 0x7f_ffff) | if exponent == 0 { 0 } else { 0x80_0000 }) << 7
  shifted = shift_down(significand, (127 - exponent).clamp(0, 31))
  size = if exponent > 127 { loudest } else { min(shifted, loudest) }
  if word >> 31 == 0 { size } else { -size }
}

// If any bits are lost this sets the lowest, so that a sample between two steps stays between them.
inline fn shift_down(value: i32, bits: i32) -> i32 {
  require 0 <= bits <= 31

  claim (result * (1 << bits) - value).abs() < 1 << bits

  kept = value >> bits
  kept | i32(kept <<% bits != value)
}

// What a sample becomes with this noise, or with no dither.
pub spec fn converted(
  word: u32,
  source: Format,
  target: Format,
  noise: Noise?,
  is_sum: Bool,
) -> u32 {
  match noise {
    some(added) => convert(word, source, target, added, is_sum)
    none => sample.convert(word, source, target)
  }
}

pub spec fn is_converted(
  input: [u8],
  source: Format,
  output: [u8],
  target: Format,
  count: Int,
  position: Position?,
  speaker: Speaker,
  is_sum: Bool,
) -> Bool {
  every i in 0..count {
    word = word_at(input, i * source.size, source)
    word_at(output, i * target.size, target)
      == converted(word, source, target, noise_of(after(position, i), speaker), is_sum)
  }
}

// The position of a new converter. It has one only if dither is asked for, the loss reports
// rounding, and the target is int16 or uint8.
pub spec fn first_position(
  source: Layout,
  target: Layout,
  mixing: Mixing,
  dither: Dither,
) -> Position? {
  is_dithered = dither == :triangular
    and (target.format == :int16 or target.format == :uint8)
    and loss.between(source, target, mixing).rounding is not none

  if is_dithered { 0 } else { none }
}

// The rules of dither, stated on a scale that's fine enough for the least float to be 1.

spec fn fineness() -> Int { 1 << 118 }
spec fn exact_full_scale() -> Int { fineness() << 31 }

spec fn exact_step(format: Format) -> Int { sample.step(format) * fineness() }

// A float's level is as IEEE 754 defines it, and infinity's is beyond all the others.
spec fn exact_level(word: u32, format: Format) -> Int {
  if format != :float32 { return sample.level(word, format) * fineness() }

  (exponent, fraction) = (Int(word) / 0x80_0000 % 0x100, Int(word) % 0x80_0000)
  size = if exponent == 0 { fraction } else { (0x80_0000 + fraction) << (exponent - 1) }
  if word < 0x8000_0000 { size } else { -size }
}

// Whether a sample has moved by at most a step and a half. One that was beyond full scale is that
// near to full scale of its own sign, so none has wrapped around. NaN has to be silent.
pub spec fn is_near(before: u32, source: Format, after: u32, target: Format) -> Bool {
  if source == :float32 and F32.from_bits(before).is_nan() {
    return after == sample.silent_word(target)
  }

  level = max(-exact_full_scale(), min(exact_level(before, source), exact_full_scale()))
  2 * (exact_level(after, target) - level).abs() <= 3 * exact_step(target)
}

pub proof fn sample_stays_near(
  word: u32,
  source: Format,
  target: Format,
  noise: Noise,
  is_sum: Bool,
) {
  require is_coarse(target)

  claim is_near(word, source, convert(word, source, target, noise, is_sum), target)

  fixed_is_near(word, source)
  noisy = with_noise(to_fixed(word, source), target, noise, is_sum)
  sample.narrowing_is_nearest(
    u32.wrap(2 * noisy.clamp(-full_scale, full_scale - 1)),
    :int32,
    target,
  )
}

// Outside a sum, noise doesn't change an integer that was widened from the target's format.
pub proof fn widened_is_kept(word: u32, narrow: Format, wide: Format, noise: Noise) {
  require is_coarse(narrow), wide != :float32, wide.holds(narrow), sample.fits(word, narrow)

  spec widened = sample.convert(word, narrow, wide)

  claim convert(widened, wide, narrow, noise, is_sum: false)
    == sample.convert(widened, wide, narrow)
}
