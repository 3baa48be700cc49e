test convert {
  0x00, :uint8, :int16              => 0x8000
  0x80, :uint8, :int32              => 0
  0xff, :uint8, :int24              => 0x7f_0000
  0x8001, :int16, :int24_in_32      => 0xff80_0100
  0x0080_0100, :int24_in_32, :int32 => 0x8001_0000
  0x5a80_0100, :int24_in_32, :int16 => 0x8001
  0x7fff_ffff, :int32, :int16       => 0x7fff
  0x7fff, :int16, :uint8            => 0xff
  0x8000_0000, :int32, :int24       => 0x80_0000
  0x00_0080, :int24, :int16         => 0
  0x00_0081, :int24, :int16         => 1
  0x00_0180, :int24, :int16         => 2
  0xff_ff80, :int24, :int16         => 0
  0xff_fe80, :int24, :int16         => 0xfffe
}

fn from_float(level: F32, target: Format) -> u32 { convert(level.bits(), :float32, target) }

test from_float {
  0.5, :int16             => 0x4000
  -1.0, :int16            => 0x8000
  1.0, :int16             => 0x7fff
  1.0, :int32             => 0x7fff_ffff
  -1.0, :int32            => 0x8000_0000
  -3.0, :uint8            => 0
  2.5 / 32768.0, :int16   => 2
  3.5 / 32768.0, :int16   => 4
  F32.infinity(), :int24  => 0x7f_ffff
  -F32.infinity(), :int24 => 0x80_0000
  F32.max_value(), :int32 => 0x7fff_ffff
  F32.nan(), :int32       => 0
  F32.nan(), :uint8       => 0x80
}

test "full scale as a float is -1" {
  expect F32.from_bits(convert(0x8000, :int16, :float32)) == -1.0
  expect F32.from_bits(convert(0xc0, :uint8, :float32)) == 0.5
}

test "every 16-bit sample comes back from a float" {
  for word in 0..1 << 16 {
    expect convert(convert(u32(word), :int16, :float32), :float32, :int16) == u32(word)
  }
}

// This is the rounding that the formats alone call for. tests/mixing.tests has that of the gains.
test "a format holds another exactly when its samples survive the trip" {
  source = each(Format.all)
  target = each(Format.all)
  words = [u32(0x7fff_ffff), 0x8000_0001, 0x0123_4567].map(word => convert(word, :int32, source))
  samples = if source == :float32 { words + [F32(1.5).bits()] } else { words }
  expect target.holds(source)
    == samples.all(word => convert(convert(word, source, target), target, source) == word)
}
