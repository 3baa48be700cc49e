// Lemmas for the rules about floats.

part of sample

// Whether a sample that's made from a float is in range, keeps its sign, and stops at full scale.
spec fn is_clipped(sample: Int, level: F32, limit: Int) -> Bool {
  -limit <= sample < limit
    and (if level.is_nan() { sample == 0 })
    and (if level >= 0.0 { sample >= 0 })
    and (if level <= 0.0 { sample <= 0 })
    and (if level >= 1.0 { sample == limit - 1 })
    and (if level <= -1.0 { sample == -limit })
}

// A float from 2^16 to 2^17 has a last bit that's worth 2^-7.
proof fn sum_for_8_bits(level: F32) {
  require -1.0 <= level <= 0.9921875

  spec sum = level + 98_304.0
  spec sample = Int(sum.bits()) - 0x47c0_0000

  claim -128 <= sample < 128
  claim if level >= 0.0 { sample >= 0 }
  claim if level <= 0.0 { sample <= 0 }
  claim if level >= 0.9921875 { sample == 127 }
  claim if level <= -1.0 { sample == -128 }

  prove 98_303.0 <= sum <= 98_304.9921875
  prove if level >= 0.9921875 { sum >= 98_304.9921875 }
  prove if level <= -1.0 { sum <= 98_303.0 }
}

// A float from 2^8 to 2^9 has a last bit that's worth 2^-15.
proof fn sum_for_16_bits(level: F32) {
  require -1.0 <= level <= 0.999969482421875

  spec sum = level + 384.0
  spec sample = Int(sum.bits()) - 0x43c0_0000

  claim -32_768 <= sample < 32_768
  claim if level >= 0.0 { sample >= 0 }
  claim if level <= 0.0 { sample <= 0 }
  claim if level >= 0.999969482421875 { sample == 32_767 }
  claim if level <= -1.0 { sample == -32_768 }

  prove 383.0 <= sum <= 384.999969482421875
  prove if level >= 0.999969482421875 { sum >= 384.999969482421875 }
  prove if level <= -1.0 { sum <= 383.0 }
}

spec fn limited(level: F32, highest: F32) -> F32 {
  number = if level.is_nan() { F32(0) } else { level }
  raised = if number > -1.0 { number } else { -1.0 }
  if raised < highest { raised } else { highest }
}

proof fn clips_to_8_bits(level: F32) {
  claim is_clipped(quantize(level, 8), level, 1 << 7)

  sum_for_8_bits(limited(level, 0.9921875))
}

proof fn clips_to_16_bits(level: F32) {
  claim is_clipped(quantize(level, 16), level, 1 << 15)

  sum_for_16_bits(limited(level, 0.999969482421875))
}

proof fn clips_to_wide_samples(level: F32) {
  claim is_clipped(quantize(level, 24), level, 1 << 23)
  claim is_clipped(quantize(level, 32), level, 1 << 31)
}

proof fn float_is_clipped(word: u32, target: Format) {
  require target != :float32

  spec value = quantize(F32.from_bits(word), target.precision)

  claim is_clipped(value, F32.from_bits(word), 1 << (target.precision - 1))
  claim level(convert(word, :float32, target), target) == value * step(target)

  clips_to_8_bits(F32.from_bits(word))
  clips_to_16_bits(F32.from_bits(word))
  clips_to_wide_samples(F32.from_bits(word))
}

proof fn float_of_integer(number: i32) {
  spec float = F32(number)

  claim float.bits() == 0 or float.bits() >= full_scale_exponent

  prove number == 0 or float >= 1.0 or float <= -1.0
}
