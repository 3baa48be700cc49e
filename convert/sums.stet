// Adds up runs of samples with vector instructions.
//
// A sum is kept in F64s, which no float32 can overflow. Their error also vanishes when the sum
// becomes a float32, so it can't take a mix at safe level past full scale.

import cpu/simd512
import ../layouts/format { Format }
import ../layouts/mixing { Divisor, Gain }
import ./sample
import ./samples { word_at }

// Arithmetic on subnormal floats stalls some processors, and sound that has faded away is full of
// them. So a float that's smaller than this counts as silence.
const faintest_level: F32 = 1e-30

// Adds each of the row's samples, times the gain, to its sum.
pub simd fn add(row: [u8], format: Format, gain: Gain, edit sums: [F64]) {
  require row.size == sums.size * format.size

  claim is_added(row, format, gain, old sums, sums)

  simd512.enable()
  match format {
    :uint8 => add_as(row, :uint8, gain, edit sums)
    :int16 => add_as(row, :int16, gain, edit sums)
    :int24 => add_as(row, :int24, gain, edit sums)
    :int24_in_32 => add_as(row, :int24_in_32, gain, edit sums)
    :int32 => add_as(row, :int32, gain, edit sums)
    :float32 => add_as(row, :float32, gain, edit sums)
  }
}

inline fn add_as(row: [u8], format: Format, gain: Gain, edit sums: [F64]) {
  require row.size == sums.size * format.size

  claim is_added(row, format, gain, old sums, sums)

  for i in 0..sums.size {
    sums[i] = plus(sums[i], samples.load(row, i * format.size, format), format, gain)
  }
}

// Divides each sum, and writes it as a float32.
pub simd fn finish(sums: [F64], divisor: Divisor, edit floats: [u8]) {
  require floats.size == 4 * sums.size

  claim every i in 0..sums.size {
    word_at(floats, 4 * i, :float32) == divided(sums[i], divisor).bits()
  }

  simd512.enable()
  for i in 0..sums.size {
    samples.store(edit floats, 4 * i, :float32, divided(sums[i], divisor).bits())
  }
}

// A sum counts in the units of a gain's last decimal place, which cancel when it's divided.
pub inline fn plus(sum: F64, word: u32, format: Format, gain: Gain) -> F64 {
  sum + F64(level_of(word, format)) * F64(gain.units)
}

// NaN is silence, and infinity is full scale.
pub inline fn level_of(word: u32, format: Format) -> F32 {
  level = F32.from_bits(sample.convert(word, format, :float32))
  if format != :float32 { return level }

  audible = if level.abs() >= faintest_level { level } else { 0.0 }
  if level.abs() > F32.max_value() { F32(1).copysign(level) } else { audible }
}

// Faint terms can cancel and leave a subnormal, which is well within the error that a sum may have.
// A sum that's too large for a float32 becomes the nearest one, and not infinity.
pub inline fn divided(sum: F64, divisor: Divisor) -> F32 {
  level = sum * (1.0 / F64(divisor.units))
  audible = if level.abs() >= F64(F32.smallest_normal()) { level } else { 0.0 }
  F32(audible.clamp(-F64(F32.max_value()), F64(F32.max_value())))
}

pub spec fn is_added(row: [u8], format: Format, gain: Gain, before: [F64], after: [F64]) -> Bool {
  after.size == before.size and every i in 0..after.size {
    identical(after[i], plus(before[i], word_at(row, i * format.size, format), format, gain))
  }
}

// Whether a sample, as a float, is within full scale.
pub spec fn is_in_scale(word: u32, format: Format) -> Bool {
  F32.from_bits(sample.convert(word, format, :float32)).abs() <= 1.0
}

// Whether a sum is within the total of its gains, with a margin for rounding that's less than half
// the step from 1 to the next float32.
pub spec fn is_within(sum: F64, total: Int) -> Bool {
  0 <= total <= 1 << 62 and sum.abs() <= F64(total + total / 50_000_000)
}

pub proof fn term_is_bounded(sum: F64, total: Int, word: u32, format: Format, gain: Gain) {
  require is_within(sum, total), is_in_scale(word, format), total + gain.units <= 1 << 62

  claim is_within(plus(sum, word, format, gain), total + gain.units)
}

pub proof fn quotient_is_in_scale(sum: F64, total: Int, divisor: Divisor) {
  require is_within(sum, total), total <= divisor.units

  claim divided(sum, divisor).abs() <= 1.0
}
