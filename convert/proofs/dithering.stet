// Lemmas for the rules of dither.

part of dithering

// Whether a sample loses less than a unit of noise on the way to the scale where it meets it.
spec fn is_fixed(word: u32, format: Format) -> Bool {
  unit = 2 * fineness()
  level = max(-loudest * unit, min(exact_level(word, format), loudest * unit))
  (to_fixed(word, format) * unit - level).abs() < unit
}

proof fn fixed_is_near(word: u32, format: Format) {
  claim is_fixed(word, format)

  if format != :float32 { return }

  // With the exponent known, both shifts are by constants.
  exponent = Int(word) / 0x80_0000 % 0x100
  prove (word >> 23) & 0xff == exponent
  prove (word & 0x7f_ffff) | 0x80_0000 == 0x80_0000 + Int(word) % 0x80_0000
  if exponent < 96 {
    prove is_fixed(word, :float32)
  } else if exponent > 127 {
    prove 1 << (exponent - 1) >= 1 << 127
    prove (0x80_0000 + Int(word) % 0x80_0000) << (exponent - 1) >= 1 << 150
    prove is_fixed(word, :float32)
  } else {
    prove is_fixed(word, :float32) by { cases exponent }
  }
}
