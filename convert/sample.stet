// Converts one sample from one format to another.
//
// A sample is passed as a word, which has its bytes at the low end. Everything here is inlined into
// loops whose formats are constants, so the branches vanish and the rest becomes vector code.

part proofs/sample

import ../layouts/format { Format, Precision }

// Taking this from a float's bits divides it by 2^31. Zero has to stay zero, so the subtraction
// saturates. A real division would make `bits` look for NaN.
const full_scale_exponent = 31 << 23

// Multiplying a subnormal float stalls some processors, and sound that has faded away is full of
// them. A sum with this is never subnormal, and it's far too small to change how a sample rounds.
const subnormal_lift: F32 = 1e-20

pub inline fn convert(word: u32, source: Format, target: Format) -> u32 {
  claim never panics
  claim if fits(word, source) { fits(result, target) }

  if source == target { return word }
  if source == :float32 {
    return to_word(quantize(F32.from_bits(word), target.precision), target)
  }

  wide = widen(word, source)
  if target == :float32 { return F32(wide).bits().saturating_sub(full_scale_exponent) }

  spare_bits = 32 - target.precision
  to_word(if target.holds(source) { wide >> spare_bits } else { narrow(wide, spare_bits) }, target)
}

// Converts a row as `convert` would.
pub inline fn convert_to_floats(edit words: [u32; 16], source: Format) {
  claim every k in 0..16 { words[k] == convert((old words)[k], source, :float32) } by {
    float_of_integer(widen((old words)[k], source))
  }

  if source == :float32 { return }

  for k in 0..16 { words[k] = F32(widen(words[k], source)).bits() }
  lower_exponents(edit words)
}

// Only 16-bit lanes have an instruction that saturates, so this subtracts from the upper half of
// each word.
inline fn lower_exponents(edit words: [u32; 16]) {
  claim every k in 0..16 {
    word = (old words)[k]
    if word == 0 or word >= full_scale_exponent {
      words[k] == word.saturating_sub(full_scale_exponent)
    }
  }

  var bytes = [u8(0); 64], halves = [u16(0); 32]
  for k in 0..16 { bytes.store_le32(4 * k, words[k]) }
  for k in 0..32 {
    halves[k] = bytes.load_le16(2 * k).saturating_sub(u16(k % 2 * (full_scale_exponent >> 16)))
  }

  for k in 0..32 { bytes.store_le16(2 * k, halves[k]) }
  for k in 0..16 { words[k] = bytes.load_le32(4 * k) }
}

// Moves an integer sample to the top of its word, which drops any padding and adds zero bits.
inline fn widen(word: u32, format: Format) -> i32 {
  signed = if format == :uint8 { word ^ 0x80 } else { word }

  // With a shift here, the loops that widen to int32 aren't vectorized.
  i32.wrap(signed *% (u32(1) << (32 - format.precision)))
}

inline fn to_word(value: i32, format: Format) -> u32 {
  match format {
    :uint8 => (u32.wrap(value) ^ 0x80) & 0xff
    :int16 => u32.wrap(value) & 0xffff
    :int24 => u32.wrap(value) & 0xff_ffff
    :int24_in_32 | :int32 | :float32 => u32.wrap(value)
  }
}

// Drops the low bits, and rounds to the nearest value, or on a tie the even one.
inline fn narrow(wide: i32, bits: Int) -> i32 {
  require 1 <= bits <= 24

  // The very loudest samples would round up past the top, so they stop there.
  half: i32 = 1 << (bits - 1)
  limited = min(wide, i32.max_value() - half)
  (limited + (half - 1) + ((limited >> bits) & 1)) >> bits
}

// Rounds as `narrow` does, and clips at full scale. NaN becomes silence.
inline fn quantize(level: F32, bits: Precision) -> i32 {
  limit = 1 << (bits - 1)
  if bits <= 16 { return quantize_by_adding(level, F32(limit)) }

  scaled = (level + subnormal_lift) * F32(limit)
  number = if level.is_nan() { F32(0) } else { scaled }
  i32(number.round_half_even().to_int_clamped(-limit, limit - 1))
}

// Adds a number so large that the sum's last bit is worth one step, which makes the addition do the
// rounding. A float hasn't enough bits to do that for 24-bit samples.
inline fn quantize_by_adding(level: F32, limit: F32) -> i32 {
  (highest, offset) = (1.0 - 1.0 / limit, F32(3 << 22) / limit)

  // Unlike `clamp`, these tests show the compiler that `bits` needn't look for NaN.
  number = if level.is_nan() { F32(0) } else { level }
  raised = if number > -1.0 { number } else { -1.0 }
  clipped = if raised < highest { raised } else { highest }
  i32.wrap((clipped + offset).bits() -% offset.bits())
}

// Whether a word has no more bytes than a sample does.
pub spec fn fits(word: u32, format: Format) -> Bool { word < 1 << (8 * format.size) }

pub spec fn silent_word(format: Format) -> u32 {
  if format == :uint8 { 0x80 } else { 0 }
}

// The rules for integers, stated on a scale where the loudest negative sample is -2^31.

// Whether a word is one that a sample in this format is written as.
pub spec fn is_integer_sample(word: u32, format: Format) -> Bool {
  match format {
    :uint8 => word < 1 << 8
    :int16 => word < 1 << 16
    :int24 => word < 1 << 24
    :int24_in_32 => word < 0x80_0000 or word >= 0xff80_0000
    :int32 => true
    :float32 => false
  }
}

pub spec fn level(word: u32, format: Format) -> Int {
  if format == :uint8 { return (Int(word) % 256 - 128) * step(format) }
  unsigned = (Int(word) * step(format)) % (1 << 32)
  if unsigned < 1 << 31 { unsigned } else { unsigned - (1 << 32) }
}

// The distance between two neighboring levels.
pub spec fn step(format: Format) -> Int {
  match format {
    :uint8 => 1 << 24
    :int16 => 1 << 16
    :int24 | :int24_in_32 => 1 << 8
    :int32 | :float32 => 1
  }
}

pub proof fn widening_is_undone(word: u32, source: Format, wide: Format) {
  require source != :float32, wide != :float32, step(wide) <= step(source)

  spec back = convert(convert(word, source, wide), wide, source)

  claim level(back, source) == level(word, source)
  claim if is_integer_sample(word, source) { back == word }
}

// If no loss is reported, no sample gets louder or quieter.
pub proof fn lossless_keeps_the_level(word: u32, source: Format, target: Format) {
  require target != :float32, target.holds(source)

  claim level(convert(word, source, target), target) == level(word, source)
}

// A sample moves by at most half a step, unless it's above the highest level, which it then takes.
pub proof fn narrowing_is_nearest(word: u32, source: Format, target: Format) {
  require source != :float32, target != :float32

  spec before = min(level(word, source), (1 << 31) - step(target))
  spec after = level(convert(word, source, target), target)

  claim -step(target) <= 2 * (after - before) <= step(target)
}

// An integer that's halfway between two levels goes to the even one, unless that's past the top.
pub proof fn ties_go_to_even(word: u32, source: Format, target: Format) {
  require source != :float32, target != :float32

  spec before = min(level(word, source), (1 << 31) - step(target))
  spec after = level(convert(word, source, target), target)

  claim if 2 * (after - before).abs() == step(target) { after % (2 * step(target)) == 0 }
}

// The top byte of an int24_in_32 sample is ignored when it's read, and repeats the sign when it's
// written.
pub proof fn padding_is_only_a_sign(word: u32, other: Format) {
  require other != :int24_in_32

  claim convert(word, :int24_in_32, other) == convert(word & 0xff_ffff, :int24_in_32, other)
  claim is_integer_sample(convert(word, other, :int24_in_32), :int24_in_32)
}

pub proof fn silence_stays_silent(source: Format, target: Format) {
  claim convert(silent_word(source), source, target) == silent_word(target)

  prove F32(i32(0)).bits() == 0

  if source == :float32 and target != :float32 { float_is_clipped(0, target) }
}

// The rules for floats. The prover doesn't know which sums and products of floats are exact, so
// the rounding between these limits is tested on every float instead.

// A float at or beyond full scale becomes the loudest sample of its own sign, and NaN is silent.
pub proof fn floats_clip(word: u32, target: Format) {
  require target != :float32

  spec before = F32.from_bits(word)
  spec after = level(convert(word, :float32, target), target)

  claim if before >= 1.0 { after == (1 << 31) - step(target) }
  claim if before <= -1.0 { after == -(1 << 31) }
  claim if before.is_nan() { after == 0 }

  float_is_clipped(word, target)
}

// No float wraps around into a click.
pub proof fn floats_keep_their_sign(word: u32, target: Format) {
  require target != :float32

  spec before = F32.from_bits(word)
  spec after = level(convert(word, :float32, target), target)

  claim if before >= 0.0 { after >= 0 }
  claim if before <= 0.0 { after <= 0 }

  float_is_clipped(word, target)
}

// If the formats alone call for rounding, there's a sample that doesn't survive it. That needn't be
// so where a loss reports rounding because of its gains.
pub proof fn rounding_is_real(source: Format, target: Format) {
  require not target.holds(source)

  claim not survives(fragile_word(source), source, target)

  if source == :float32 {
    prove not survives(0x3fc0_0000, :float32, :uint8)
    prove not survives(0x3fc0_0000, :float32, :int16)
    prove not survives(0x3fc0_0000, :float32, :int24)
    prove not survives(0x3fc0_0000, :float32, :int32)
  } else if target == :float32 {
    prove not survives(0x4000_0001, :int32, :float32)
  }
}

spec fn survives(word: u32, source: Format, target: Format) -> Bool {
  convert(convert(word, source, target), target, source) == word
}

// A sample that needs all of its format's precision, or for a float, 1.5.
spec fn fragile_word(format: Format) -> u32 {
  match format {
    :float32 => 0x3fc0_0000
    :int32 => 0x4000_0001
    else => 1
  }
}
