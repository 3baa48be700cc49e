// Goes in one pass between separate channels of floats, as most applications keep their sound, and
// frames of eight or more 24-bit or 32-bit samples, as most devices with that many channels want
// it.
//
// The work is done on a group of 8 channels at a time. A tile holds 16 frames of a group in vector
// registers, where it changes format and is transposed. The last tile overlaps the one before it.

import cpu/simd512
import ../layouts/format { Format }
import ./sample
import ./samples

pub const group_size = 8

// The distance between frames, in bytes. There aren't enough speakers for a greater one.
pub type Stride = Int where 0 <= it < 1 << 19

// The frames in a block. With a whole group of channels, a plan's blocks are shorter than this.
pub type Count = Int where 0 <= it < 1 << 10

type Tile = [[u32; 16]; 8]

// Writes `count` floats from each row to frames. `frames` starts at the group's first sample.
// `ahead` says how far past each write to prefetch.
pub simd fn interleave(
  rows: [[u8]; 8],
  edit frames: [u8],
  format: Format,
  stride: Stride,
  count: Count,
  ahead: Size,
) {
  require every j in 0..8 { rows[j].size == 4 * count }

  simd512.enable()
  match format {
    :int24 => interleave_as<3>(rows, edit frames, :int24, stride, count, ahead)
    :int24_in_32 => interleave_as<4>(rows, edit frames, :int24_in_32, stride, count, ahead)
    :int32 => interleave_as<4>(rows, edit frames, :int32, stride, count, ahead)
    :float32 => interleave_as<4>(rows, edit frames, :float32, stride, count, ahead)
    :uint8 | :int16 => panic("a plan sends narrow samples through rows")
  }
}

inline fn interleave_as<size>(
  rows: [[u8]; 8],
  edit frames: [u8],
  format: Format,
  stride: Stride,
  count: Count,
  ahead: Size,
) {
  require every j in 0..8 { rows[j].size == 4 * count }

  if count < 16 {
    for frame in 0..count {
      var words = [u32(0); 8]
      for j in 0..8 { words[j] = rows[j].load_le32(4 * frame) }
      for j in 0..8 { words[j] = sample.convert(words[j], :float32, format) }
      edit window = frames[frame * stride..frame * stride + 8 * size]
      for j in 0..8 { samples.store(edit window, j * size, format, words[j]) }
    }

    return
  }

  for next in 0..count by 16 {
    first = min(next, count - 16)
    var tile = [[u32(0); 16]; 8]
    for j in 0..8 {
      for k in 0..16 { tile[j][k] = rows[j].load_le32(4 * first + 4 * k) }
      for k in 0..16 { tile[j][k] = sample.convert(tile[j][k], :float32, format) }
    }

    transpose_squares(edit tile)
    swap_squares(edit tile)
    edit window = frames[first * stride..first * stride + 15 * stride + 8 * size]
    for j in 0..8 {
      packed = pack<size>(tile[j])
      window.prefetch(j * stride + ahead)
      window.prefetch((j + 8) * stride + ahead)
      for k in 0..8 * size { window[j * stride + k] = packed[k] }
      for k in 0..8 * size { window[(j + 8) * stride + k] = packed[32 + k] }
    }
  }
}

// Keeps `size` bytes of each word, and closes the gaps within each half of the row.
inline fn pack<size>(words: [u32; 16]) -> [u8; 64] {
  var bytes = [u8(0); 64], packed = [u8(0); 64]
  for k in 0..16 { bytes.store_le32(4 * k, words[k]) }
  for k in 0..64 {
    packed[k] = bytes[k / 32 * 32 + (k % 32 / size * 4 + k % 32 % size) % 32]
  }

  packed
}

// A tile is eight squares of 4 by 4 samples. These two steps, in either order, turn a row for each
// channel into rows that hold frames j and j + 8, or back again.

inline fn transpose_squares(edit tile: Tile) {
  for _ in 0..2 {
    before = copy tile
    for j in 0..8 {
      row = j / 4 * 4 + j % 4 / 2
      for k in 0..16 {
        at = k / 4 * 4 + j % 2 * 2 + k % 4 / 2
        tile[j][k] = if k % 2 == 0 { before[row][at] } else { before[row + 2][at] }
      }
    }
  }
}

inline fn swap_squares(edit tile: Tile) {
  before = copy tile
  for j in 0..8 {
    for k in 0..16 {
      at = k / 8 * 8 + j / 4 * 4 + k % 4
      tile[j][k] = if k % 8 < 4 { before[j % 4][at] } else { before[j % 4 + 4][at] }
    }
  }
}
