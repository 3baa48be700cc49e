// Adds up floats at a gain of 1, in a row that's long enough for a vector and a few more.
fn sum_of(levels: [F32], divisor: Divisor = 1) -> F32 {
  var totals = List.filled(19, 0.0), floats = List.filled(4 * 19, u8(0))
  for level in levels {
    add(level.bits().le_bytes().repeat(19), :float32, 1, edit totals)
  }

  finish(totals, divisor, edit floats)
  expect floats == floats[..4].repeat(19)
  F32.from_bits(floats.load_le32(0))
}

test "a sum is divided, and isn't clipped" {
  expect sum_of([1.5, 0.25]) == 1.75 and sum_of([1.5, -4.5], 2) == -1.5
}

test "NaN is silence, and infinity is full scale of its sign" {
  expect sum_of([F32.nan(), 0.5]) == 0.5
  expect sum_of([F32.infinity(), 0.5]) == 1.5 and sum_of([-F32.infinity(), 0.5]) == -0.5
}

test "only floats smaller than 1e-30 count as silence" {
  expect sum_of([9.9e-31]) == 0.0 and sum_of([1e-30]) == 1e-30 and sum_of([-1e-30]) == -1e-30
}

test "the largest floats don't overflow on the way, or at the end" {
  most = F32.max_value()
  expect sum_of([most, most, -most, -most, 0.5]) == 0.5 and sum_of([most, most], 2) == most
  expect sum_of([most, most]) == most and sum_of([-most, -most]) == -most
}

test "every integer format is summed on the scale of floats" {
  format = each(Format.all)
  for level in [F32(-1), -0.25, 0.0, 0.5] {
    var row = List.filled(format.size, u8(0)), totals = [0.0], floats = [u8(0); 4]
    samples.store(edit row, 0, format, sample.convert(level.bits(), :float32, format))
    add(row, format, 0.5, edit totals)
    finish(totals, 1, edit floats)
    expect F32.from_bits(floats.load_le32(0)) == level / 2.0
  }
}
