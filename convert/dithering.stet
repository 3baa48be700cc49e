// Adds noise to samples before they're rounded.
//
// A sample meets its noise as an integer on a scale where full scale is 2^30. That leaves room for
// a float that's beyond full scale, which has to stay clipped whatever its noise is.

part proofs/dithering

import cpu/simd512
import ../layouts/format { Format }
import ../layouts/layout { Layout, Speaker }
import ../layouts/loss
import ../layouts/mixing { Mixing }
import ./noise { Noise, Position, Seed, noise_at, units_per_step }
import ./sample
import ./samples { word_at }

pub type Dither = off | triangular

// Whether a converter dithers, and if it does, the position of its next frame.
pub type Dithering = off | at(Position)

// Some samples of one speaker, of which the first is at this position.
pub data Run { position: Position, speaker: Speaker, is_sum: Bool }

const full_scale = 1 << 30

// No noise brings this back within full scale, or makes it overflow.
const loudest = full_scale + full_scale / 2

type Fixed = i32 where -loudest <= it <= loudest

pub fn Dithering.new(source: Layout, target: Layout, mixing: Mixing, dither: Dither) -> Dithering {
  claim result == initial_dithering(source, target, mixing, dither)

  applies = dither != :off
    and is_coarse(target.format)
    and loss.between(source, target, mixing).rounding is not none

  if applies { :at(0) } else { :off }
}

pub inline fn Dithering.advance(edit self, frames: Size) {
  claim self == (old self).after(frames)

  if self is :at(position) { self = :at(position +% u64(frames)) }
}

// Starts the noise again.
pub fn Dithering.rewind(edit self) {
  claim self == (old self).rewound()

  if self is :at(_) { self = :at(0) }
}

// The steps of other formats are too fine to need dither.
pub fn is_coarse(format: Format) -> Bool { format is :uint8 | :int16 }

// Converts a run's samples, with its noise.
pub simd fn convert_run(
  input: [u8],
  source: Format,
  edit output: [u8],
  target: Format,
  count: Size,
  run: Run,
) {
  require input.size == count * source.size, output.size == count * target.size, is_coarse(target)

  claim has_dithered(input, source, output, target, count, run)

  simd512.enable()
  if target == :uint8 {
    convert_to(input, source, edit output, :uint8, count, run)
  } else {
    convert_to(input, source, edit output, :int16, count, run)
  }
}

// As in samples.stet, each pair of formats gets a loop of its own.
inline fn convert_to(
  input: [u8],
  source: Format,
  edit output: [u8],
  target: Format,
  count: Size,
  run: Run,
) {
  require input.size == count * source.size, output.size == count * target.size

  claim has_dithered(input, source, output, target, count, run)

  match source {
    :uint8 => convert_pair(input, :uint8, edit output, target, count, run)
    :int16 => convert_pair(input, :int16, edit output, target, count, run)
    :int24 => convert_pair(input, :int24, edit output, target, count, run)
    :int24_in_32 => convert_pair(input, :int24_in_32, edit output, target, count, run)
    :int32 => convert_pair(input, :int32, edit output, target, count, run)
    :float32 => convert_pair(input, :float32, edit output, target, count, run)
  }
}

inline fn convert_pair(
  input: [u8],
  source: Format,
  edit output: [u8],
  target: Format,
  count: Size,
  run: Run,
) {
  require input.size == count * source.size, output.size == count * target.size

  claim has_dithered(input, source, output, target, count, run)

  seed = Seed(run.speaker)
  for i in 0..count {
    invariant has_dithered(input, source, output, target, i, run)

    word = samples.load(input, i * source.size, source)
    dithered = convert(word, source, target, noise_at(run.position +% u64(i), seed), run.is_sum)
    samples.store(edit output, i * target.size, target, dithered)
  }
}

// Adds the noise to one sample, and then rounds and clips it as any int32 is. NaN stays silent.
pub inline fn convert(
  word: u32,
  source: Format,
  target: Format,
  noise: Noise,
  is_sum: Bool,
) -> u32 {
  claim never panics
  claim sample.fits(result, target)

  noisy = with_noise(to_fixed(word, source), target, noise, is_sum)
  is_nan = source == :float32 and F32.from_bits(word).is_nan()
  clipped = if is_nan { 0 } else { noisy.clamp(-full_scale, full_scale - 1) }
  sample.convert(u32.wrap(2 * clipped), :int32, target)
}

// A sample that's already on a step may have been widened from the target's format, and then has to
// come back exactly. So it gets no noise, unless it's a sum.
inline fn with_noise(level: Fixed, target: Format, noise: Noise, is_sum: Bool) -> i32 {
  unit: i32 = if target == :uint8 { 256 } else { 1 }
  is_on_step = level & (unit * units_per_step - 1) == 0
  if is_on_step and not is_sum { level } else { level + unit * noise }
}

// This is off by less than a unit of noise.
inline fn to_fixed(word: u32, format: Format) -> Fixed {
  if format != :float32 {
    return shift_down(i32.wrap(sample.convert(word, format, :int32)), 1)
  }

  // Shifting a float's bits can't stall on a subnormal, as multiplying can, and the prover knows
  // just what it does. The exponent of floats from 1 to 2 is 127.
  exponent = i32((word >> 23) & 0xff)
  significand = i32((word & 0x7f_ffff) | if exponent == 0 { 0 } else { 0x80_0000 }) << 7
  shifted = shift_down(significand, (127 - exponent).clamp(0, 31))
  size = if exponent > 127 { loudest } else { min(shifted, loudest) }
  if word >> 31 == 0 { size } else { -size }
}

// If any bits are lost this sets the lowest, so that a sample between two steps stays between them.
inline fn shift_down(value: i32, bits: i32) -> i32 {
  require 0 <= bits <= 31

  claim (result * (1 << bits) - value).abs() < 1 << bits

  kept = value >> bits
  kept | i32(kept <<% bits != value)
}

// The claims are written in these terms.

// How it stands this many frames on.
pub spec fn Dithering.after(self, frames: Int) -> Dithering {
  :at(position) = self else return :off
  :at(u64((Int(position) + frames).floor_mod(1 << 64)))
}

pub spec fn Dithering.rewound(self) -> Dithering {
  if self == :off { :off } else { :at(0) }
}

// The noise for a speaker in the next frame.
pub spec fn Dithering.noise_of(self, speaker: Speaker) -> Noise? {
  opaque

  claim (result is none) == (self == :off)

  :at(position) = self else return none
  noise_at(position, Seed(speaker))
}

// What a sample becomes, after any noise is added.
pub spec fn converted(
  word: u32,
  source: Format,
  target: Format,
  noise: Noise?,
  is_sum: Bool,
) -> u32 {
  match noise {
    some(added) => convert(word, source, target, added, is_sum)
    none => sample.convert(word, source, target)
  }
}

pub spec fn has_dithered(
  input: [u8],
  source: Format,
  output: [u8],
  target: Format,
  count: Int,
  run: Run,
) -> Bool {
  every i in 0..count {
    word = word_at(input, i * source.size, source)
    noise = Dithering.at(run.position).after(i).noise_of(run.speaker)
    word_at(output, i * target.size, target) == converted(word, source, target, noise, run.is_sum)
  }
}

// A new converter dithers exactly if that's asked for, the loss reports rounding, and the target is
// int16 or uint8.
pub spec fn initial_dithering(
  source: Layout,
  target: Layout,
  mixing: Mixing,
  dither: Dither,
) -> Dithering {
  if dither != :triangular or target.format is not :int16 | :uint8 { return :off }
  if loss.between(source, target, mixing).rounding is none { :off } else { :at(0) }
}

// The rules of dither, stated on a scale that's fine enough for the least float to be 1.

spec fn fineness() -> Int { 1 << 118 }
spec fn exact_full_scale() -> Int { fineness() << 31 }

spec fn exact_step(format: Format) -> Int { sample.step(format) * fineness() }

// A float's level is as IEEE 754 defines it, and infinity's is beyond all the others.
spec fn exact_level(word: u32, format: Format) -> Int {
  if format != :float32 { return sample.level(word, format) * fineness() }

  (exponent, fraction) = (Int(word) / 0x80_0000 % 0x100, Int(word) % 0x80_0000)
  size = if exponent == 0 { fraction } else { (0x80_0000 + fraction) << (exponent - 1) }
  if word < 0x8000_0000 { size } else { -size }
}

// Whether a sample has moved by at most a step and a half. One that was beyond full scale is that
// near to full scale of its own sign, so none has wrapped around. NaN has to be silent.
pub spec fn is_near(before: u32, source: Format, after: u32, target: Format) -> Bool {
  if source == :float32 and F32.from_bits(before).is_nan() {
    return after == sample.silent_word(target)
  }

  level = max(-exact_full_scale(), min(exact_level(before, source), exact_full_scale()))
  2 * (exact_level(after, target) - level).abs() <= 3 * exact_step(target)
}

pub proof fn sample_stays_near(
  word: u32,
  source: Format,
  target: Format,
  noise: Noise,
  is_sum: Bool,
) {
  require is_coarse(target)

  claim is_near(word, source, convert(word, source, target, noise, is_sum), target)

  fixed_is_near(word, source)
  noisy = with_noise(to_fixed(word, source), target, noise, is_sum)
  sample.narrowing_is_nearest(
    u32.wrap(2 * noisy.clamp(-full_scale, full_scale - 1)),
    :int32,
    target,
  )
}

// Outside a sum, noise doesn't change an integer that was widened from the target's format.
pub proof fn widened_is_kept(word: u32, narrow: Format, wide: Format, noise: Noise) {
  require is_coarse(narrow), wide != :float32, wide.holds(narrow), sample.fits(word, narrow)

  spec widened = sample.convert(word, narrow, wide)

  claim convert(widened, wide, narrow, noise, is_sum: false)
    == sample.convert(widened, wide, narrow)
}
