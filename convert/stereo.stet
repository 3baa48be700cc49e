// Interleaves two separate channels of floats in one pass.

import cpu/simd512
import ../layouts/format { Format }
import ./sample
import ./samples { word_at }

pub simd fn interleave(left: [u8], right: [u8], edit frames: [u8], format: Format, count: Size) {
  require left.size == 4 * count, right.size == left.size, frames.size == 2 * count * format.size

  claim is_interleaved(left, right, frames, format, count)

  simd512.enable()
  match format {
    :uint8 => interleave_as(left, right, edit frames, :uint8, count)
    :int16 => interleave_as(left, right, edit frames, :int16, count)
    :int24 => interleave_as(left, right, edit frames, :int24, count)
    :int24_in_32 => interleave_as(left, right, edit frames, :int24_in_32, count)
    :int32 => interleave_as(left, right, edit frames, :int32, count)
    :float32 => interleave_as(left, right, edit frames, :float32, count)
  }
}

inline fn interleave_as(left: [u8], right: [u8], edit frames: [u8], format: Format, count: Size) {
  require left.size == 4 * count, right.size == left.size, frames.size == 2 * count * format.size

  claim is_interleaved(left, right, frames, format, count)

  for i in 0..count {
    invariant is_interleaved(left, right, frames, format, i)

    first = sample.convert(left.load_le32(4 * i), :float32, format)
    second = sample.convert(right.load_le32(4 * i), :float32, format)
    samples.store(edit frames, 2 * i * format.size, format, first)
    samples.store(edit frames, (2 * i + 1) * format.size, format, second)
  }
}

pub spec fn is_interleaved(
  left: [u8],
  right: [u8],
  frames: [u8],
  format: Format,
  count: Int,
) -> Bool {
  every i in 0..count {
    word_at(frames, 2 * i * format.size, format)
        == sample.convert(word_at(left, 4 * i, :float32), :float32, format)
      and word_at(frames, (2 * i + 1) * format.size, format)
        == sample.convert(word_at(right, 4 * i, :float32), :float32, format)
  }
}
