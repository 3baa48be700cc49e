import random
import ../checks/inputs { any_samples }
import ../checks/model { plain_samples }

fn converted(input: [u8], source: Format, target: Format) -> List<u8> {
  count = input.size / source.size
  var output = List.filled(count * target.size, u8(0xaa))
  convert(input, source, edit output, target, count)
  output
}

// The counts are on both sides of the sizes at which vector loops hand over to their tails.
test "every pair of formats agrees with the plain version" {
  var rng = random.new(1)
  source = each(Format.all)
  target = each(Format.all)
  for count in [0, 1, 7, 8, 9, 31, 32, 33, 127, 128, 129, 1000] {
    input = any_samples(edit rng, source, count)
    expect converted(input, source, target) == plain_samples(input, source, target)
  }
}

test "any sample agrees with the plain version" (word: u32, source: Format, target: Format) {
  bytes = word.le_bytes()
  input = bytes[..source.size]
  expect converted(input, source, target) == plain_samples(input, source, target)
}

test "floats on and beside a tie agree with the plain version, near zero and near full scale" {
  target = each(Format.all)
  limit = 1 << (target.precision - 1)
  var input = List<u8>()
  for center in [-limit, -limit / 2, 0, limit / 2, limit] {
    for halves in -5..=5 {
      level = F32(F64(2 * center + halves) / F64(2 * limit))
      for near in [level.nextafter(-2.0), level, level.nextafter(2.0)] {
        input.put_le32(near.bits())
      }
    }
  }

  expect converted(input, :float32, target) == plain_samples(input, :float32, target)
}

test "silence is a level of zero" {
  format = each(Format.all)
  var output = List.filled(2 * format.size, u8(0xaa))
  silence(edit output, format)
  expect output == plain_samples([0, 0, 0, 0], :int16, format)
}
