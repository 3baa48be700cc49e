import random
import ../checks/inputs { any_named_speakers, any_samples }
import ../checks/model { read_level }
import ../checks/render_model { rounded }

// Dithers a sum that's this many steps of int16.
fn from_steps(steps: F32, noise: Noise) -> Int {
  i16.wrap(convert((steps / 32_768.0).bits(), :float32, :int16, noise, is_sum: true))
}

test from_steps {
  100.25, 0               => 100
  100.25, 8193            => 101
  100.25, -24_577         => 99
  -100.25, -8193          => -101
  100.25, 8192            => 100  // A tie goes to the even value.
  101.25, 8192            => 102
  0.0, 32_767             => 1
  1e-36, -32_767          => -1
  32_767.0, 32_767        => 32_767
  32_767.0, -32_767       => 32_766
  32_768.0, -32_767       => 32_767
  -32_768.0, -32_767      => -32_768
  -32_768.0, 32_767       => -32_767
  -32_769.0, 32_767       => -32_768  // Noise is added before the clipping.
  65_536.0, -32_767       => 32_767
  -F32.infinity(), 32_767 => -32_768
  F32.infinity(), 32_767  => 32_767
  F32.nan(), 32_767       => 0
}

fn unmixed(word: u32, source: Format, target: Format, noise: Noise) -> u32 {
  convert(word, source, target, noise, is_sum: false)
}

test unmixed {
  0x0080, :int16, :uint8, 1                 => 0x81
  0x0080, :int16, :uint8, -32_767           => 0x80
  0x0001, :int16, :uint8, -32_767           => 0x7f
  0x0100, :int16, :uint8, -32_767           => 0x81  // A sample that's on a step is kept.
  0x5a00_6400, :int24_in_32, :int16, 32_767 => 100
  0x8000_0000, :float32, :int16, 32_767     => 0
  0x3800_0000, :float32, :int16, 32_767     => 1
  0x3800_0001, :float32, :int16, 32_767     => 2  // One that's off it by any amount isn't.
  1, :float32, :int16, 32_767               => 1
  1, :int32, :int16, 32_767                 => 1
  0x7fff, :int16, :uint8, 32_767            => 0xff
  0x8000, :int16, :uint8, -32_767           => 0
  0x5a00_6440, :int24_in_32, :int16, 8193   => 101
  0x7fff_ffff, :int32, :int16, 32_767       => 0x7fff
  0x8000_0000, :int32, :int16, -32_767      => 0x8000
  0xff80_0001, :float32, :uint8, -32_767    => 0x80
}

test "a run agrees with plain arithmetic, and stays within a step and a half" (seed: u16) {
  var rng = random.new(seed)
  source = each(Format.all)
  target: Format = each(:uint8, :int16)
  (count, position, speaker) = (rng.below(70), rng.next(), any_named_speakers(edit rng)[0])
  is_sum = rng.below(2) == 0
  input = any_samples(edit rng, source, count)
  var output = List.filled(count * target.size, u8(0x3e))
  convert_run(input, source, edit output, target, count, Run { position, speaker, is_sum })

  step = if target == :uint8 { 1.0 / 128.0 } else { 1.0 / 32_768.0 }
  for i in 0..count {
    before = read_level(input[i * source.size..][..source.size], source)
    after = read_level(output[i * target.size..][..target.size], target)
    is_kept = not is_sum and rounded(before, target) == before
    noise = if is_kept { 0 } else { noise_at(position +% u64(i), Seed(speaker)) }
    noisy = before + step * F64(noise) / 32_768.0
    expect rounded(noisy - 1e-9, target) <= after <= rounded(noisy + 1e-9, target)
    if before.abs() <= 1.0 { expect (after - before).abs() <= 1.5 * step }
  }
}
