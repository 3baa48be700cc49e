import random
import ../checks/model { read_level, write_level }

// Dithers a float that's this many steps of int16.
fn from_steps(steps: F32, noise: Noise) -> Int {
  i16.wrap(convert((steps / 32_768.0).bits(), :float32, :int16, noise))
}

test from_steps {
  100.25, 0               => 100
  100.25, 8193            => 101
  100.25, -24_577         => 99
  -100.25, -8193          => -101
  100.25, 8192            => 100  // A tie goes to the even value.
  101.25, 8192            => 102
  0.0, 32_767             => 1
  1e-36, -32_767          => -1
  32_767.0, 32_767        => 32_767
  32_767.0, -32_767       => 32_766
  32_768.0, -32_767       => 32_767
  -32_768.0, -32_767      => -32_768
  -32_768.0, 32_767       => -32_767
  -32_769.0, 32_767       => -32_768  // Noise is added before the clipping.
  65_536.0, -32_767       => 32_767
  -F32.infinity(), 32_767 => -32_768
  F32.infinity(), 32_767  => 32_767
  F32.nan(), 32_767       => 0
}

test convert {
  0x0080, :int16, :uint8, 1               => 0x81
  0x0080, :int16, :uint8, -32_767         => 0x80
  0x0000, :int16, :uint8, -16_385         => 0x7f
  0x7fff, :int16, :uint8, 32_767          => 0xff
  0x8000, :int16, :uint8, -32_767         => 0
  0x5a00_6440, :int24_in_32, :int16, 8193 => 101
  0x7fff_ffff, :int32, :int16, 32_767     => 0x7fff
  0x8000_0000, :int32, :int16, -32_767    => 0x8000
  0xff80_0001, :float32, :uint8, -32_767  => 0x80
}

test "a run agrees with plain arithmetic, and stays within a step and a half" (seed: u16) {
  var rng = random.new(seed)
  source = each(Format.all)
  target: Format = each(:uint8, :int16)
  (count, position, channel) = (rng.below(70), rng.next(), rng.below(70))
  input = model.noise(edit rng, source, count)
  var output = List.filled(count * target.size, u8(0x3e))
  convert_run(input, source, edit output, target, count, position, channel)

  step = if target == :uint8 { 1.0 / 128.0 } else { 1.0 / 32_768.0 }
  for i in 0..count {
    before = read_level(input[i * source.size..][..source.size], source)
    after = read_level(output[i * target.size..][..target.size], target)
    noisy = before + step * F64(noise_at(position +% u64(i), channel)) / 32_768.0
    expect rounded(noisy - 1e-9, target) <= after <= rounded(noisy + 1e-9, target)
    if before.abs() <= 1.0 { expect (after - before).abs() <= 1.5 * step }
  }
}

fn rounded(level: F64, format: Format) -> F64 {
  var bytes = List<u8>()
  write_level(edit bytes, level, format)
  read_level(bytes, format)
}
