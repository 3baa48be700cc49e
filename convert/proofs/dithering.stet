// Lemmas for the rules of dither.

part of dithering

// Whether a sample loses less than a unit of noise on the way to the scale where it meets it.
spec fn is_fixed(word: u32, format: Format) -> Bool {
  unit = 2 * fineness()
  level = max(-loudest * unit, min(exact_level(word, format), loudest * unit))
  (to_fixed(word, format) * unit - level).abs() < unit
}

proof fn fixed_is_near(word: u32, format: Format) {
  claim is_fixed(word, format)

  if format != :float32 {
    prove i32.wrap(sample.convert(word, format, :int32)) == sample.level(word, format)
    return
  }

  // A float is shifted away altogether, or is limited to `loudest`, or loses just its low bits.
  exponent = Int(word) / 0x80_0000 % 0x100
  if exponent < 96 {
    prove is_fixed(word, :float32)
  } else if exponent > 127 {
    prove 1 << (exponent - 1) >= 1 << 127
  } else {
    prove is_fixed(word, :float32)
  }
}
