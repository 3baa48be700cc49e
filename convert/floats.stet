// Goes in one pass between separate channels of floats, which most applications use, and frames of
// eight or more 24-bit or 32-bit samples, which most devices with that many channels use.
//
// The work is done on a group of 8 channels at a time. A tile holds 16 frames of a group in vector
// registers, where it changes format and is transposed. The last tile overlaps the one before it.

import cpu/simd512
import ../layouts/format { Format }
import ./grid { keeps_other_cells }
import ./outputs { keeps_start }
import ./sample
import ./samples { word_at, word_in }

pub const group_size = 8

// There are fewer speakers than this.
const channel_limit = 1 << 17

// The distance between frames, in bytes.
pub type Stride = Int where 0 <= it < 4 * channel_limit

// The frames in a block. With a whole group of channels, a plan's blocks are shorter than this.
pub type Count = Int where 0 <= it < 1 << 10

type Tile = [[u32; 16]; 8]

// Writes `count` floats from each row to frames. The group starts at byte `column` of each.
// For every other frame, it prefetches the byte that's `ahead` of where it writes.
pub simd fn interleave(
  rows: [[u8]; 8],
  edit frames: [u8],
  column: Size,
  format: Format,
  stride: Stride,
  count: Count,
  ahead: Size,
) {
  require every j in 0..8 { rows[j].size == 4 * count }
  require column + 8 * format.size <= stride
  proved require format.size >= 3

  claim keeps_other_cells(old frames, frames, stride, 0, count, column, 8 * format.size)
  claim has_group(frames, column, format, stride, 0, count, rows)

  simd512.enable()
  match format {
    :int24 => interleave_as<3>(rows, edit frames, column, :int24, stride, count, ahead)
    :int24_in_32 => interleave_as<4>(rows, edit frames, column, :int24_in_32, stride, count, ahead)
    :int32 => interleave_as<4>(rows, edit frames, column, :int32, stride, count, ahead)
    :float32 => interleave_as<4>(rows, edit frames, column, :float32, stride, count, ahead)
    :uint8 | :int16 => panic("a plan sends narrow samples through rows")
  }
}

inline fn interleave_as<size>(
  rows: [[u8]; 8],
  edit frames: [u8],
  column: Size,
  format: Format,
  stride: Stride,
  count: Count,
  ahead: Size,
) {
  require every j in 0..8 { rows[j].size == 4 * count }
  proved require size == format.size, column + 8 * size <= stride

  claim keeps_other_cells(old frames, frames, stride, 0, count, column, 8 * size)
  claim has_group(frames, column, format, stride, 0, count, rows)

  if count < 16 {
    for frame in 0..count {
      interleave_frame<size>(rows, edit frames, column, format, stride, frame)
    }

    return
  }

  for next in 0..count by 16 {
    interleave_tile<size>(rows, edit frames, column, format, stride, min(next, count - 16), ahead)
  }
}

inline fn interleave_frame<size>(
  rows: [[u8]; 8],
  edit frames: [u8],
  column: Size,
  format: Format,
  stride: Stride,
  frame: Count,
) {
  proved require size == format.size, column + 8 * size <= stride

  claim keeps_other_cells(old frames, frames, stride, frame, 1, column, 8 * size)
  claim every j in 0..8 {
    word_in(frames, stride, frame, column + j * size, format) == from_float(rows[j], frame, format)
  } by {
    samples.word_in_frame(frames, stride, frame, column + j * size, format)
  }

  var words = [u32(0); 8]
  for j in 0..8 { words[j] = samples.load(rows[j], 4 * frame, :float32) }
  for j in 0..8 { words[j] = sample.convert(words[j], :float32, format) }

  at = frame * stride + column
  edit window = frames[at..at + 8 * size]
  for j in 0..8 {
    invariant every i in 0..j { word_at(window, i * size, format) == words[i] }

    samples.store(edit window, j * size, format, words[j])
  }

  proof grid.write_in_row(old frames, frames, stride, frame, column, 8 * size)
}

inline fn interleave_tile<size>(
  rows: [[u8]; 8],
  edit frames: [u8],
  column: Size,
  format: Format,
  stride: Stride,
  first: Count,
  ahead: Size,
) {
  proved require size == format.size, column + 8 * size <= stride

  claim keeps_other_cells(old frames, frames, stride, first, 16, column, 8 * size)
  claim has_group(frames, column, format, stride, first, first + 16, rows)

  var tile = [[u32(0); 16]; 8]
  for j in 0..8 {
    invariant every i in 0..j {
      every k in 0..16 {
        tile[i][k] == from_float(rows[i], first + k, format) and sample.fits(tile[i][k], format)
      }
    }

    rows[j].prefetch(4 * first + 128)
    tile[j] = load_floats(rows[j], first, format)
  }

  transpose_squares(edit tile)
  swap_squares(edit tile)
  prove every j in 0..8 {
    every k in 0..16 {
      tile[j][k] == from_float(rows[k % 8], first + k / 8 * 8 + j, format)
        and sample.fits(tile[j][k], format)
    }
  }

  store_frames<size>(tile, edit frames, column, format, stride, first, ahead)
}

inline fn load_floats(row: [u8], first: Count, format: Format) -> [u32; 16] {
  claim every k in 0..16 {
    result[k] == from_float(row, first + k, format) and sample.fits(result[k], format)
  }

  var words = [u32(0); 16]
  for k in 0..16 { words[k] = samples.load(row, 4 * first + 4 * k, :float32) }
  for k in 0..16 { words[k] = sample.convert(words[k], :float32, format) }
  words
}

// Writes a tile whose row j has frames j and j + 8.
inline fn store_frames<size>(
  tile: Tile,
  edit frames: [u8],
  column: Size,
  format: Format,
  stride: Stride,
  first: Count,
  ahead: Size,
) {
  proved require size == format.size, column + 8 * size <= stride
  proved require every j in 0..8 {
    every k in 0..16 { sample.fits(tile[j][k], format) }
  }

  claim keeps_other_cells(old frames, frames, stride, first, 16, column, 8 * size)
  claim every frame in first..first + 16 {
    every j in 0..8 {
      word_in(frames, stride, frame, column + j * size, format)
        == tile[(frame - first) % 8][(frame - first) / 8 * 8 + j]
    }
  }

  at = first * stride + column
  edit window = frames[at..at + 15 * stride + 8 * size]
  spec before = window
  for j in 0..8 {
    invariant keeps_other_cells(before, window, stride, 0, 16, 0, 8 * size)
    invariant every frame in 0..16 {
      every i in 0..8 {
        if frame % 8 < j {
          word_in(window, stride, frame, i * size, format) == tile[frame % 8][frame / 8 * 8 + i]
        }
      }
    }

    packed = pack<size>(tile[j], format)
    window.prefetch(2 * j * stride + ahead)
    grid.put<8 * size, 64>(edit window, stride, j, 0, packed, 0)
    grid.put<8 * size, 64>(edit window, stride, j + 8, 0, packed, 32)
  }

  proof grid.write_in_span(old frames, frames, stride, first, 16, column, 8 * size)
  proof grid.read_in_span(frames, stride, first, 16, column, 8 * size)
}

spec fn from_float(row: [u8], frame: Int, format: Format) -> u32 {
  sample.convert(word_at(row, 4 * frame, :float32), :float32, format)
}

// Whether the frames from `first` up to `end` have the rows' samples, from byte `column` on.
pub spec fn has_group(
  frames: [u8],
  column: Int,
  format: Format,
  stride: Int,
  first: Int,
  end: Int,
  rows: [[u8]; 8],
) -> Bool {
  every frame in first..end {
    every j in 0..8 {
      word_in(frames, stride, frame, column + j * format.size, format)
        == from_float(rows[j], frame, format)
    }
  }
}

// Writes each channel of `count` frames to the output that `destinations` names, from byte `start`
// on. A channel whose destination is past the last output is dropped.
pub simd fn separate(
  frames: [u8],
  format: Format,
  destinations: [u32],
  edit buffers: [List<u8>],
  start: Size,
  count: Count,
) {
  require group_size <= destinations.size < channel_limit
  proved require format.size >= 3, group_size <= destinations.size < channel_limit

  claim keeps_start(old buffers, buffers, start)
  claim if are_distinct(destinations, buffers.size) {
    has_channels(buffers, start, destinations, frames, format, destinations.size, 0, count)
  }

  simd512.enable()
  match format {
    :int24 => separate_as<3>(frames, :int24, destinations, edit buffers, start, count)
    :int24_in_32 => separate_as<4>(frames, :int24_in_32, destinations, edit buffers, start, count)
    :int32 => separate_as<4>(frames, :int32, destinations, edit buffers, start, count)
    :float32 => separate_as<4>(frames, :float32, destinations, edit buffers, start, count)
    :uint8 | :int16 => panic("a plan sends narrow samples through rows")
  }
}

inline fn separate_as<size>(
  frames: [u8],
  format: Format,
  destinations: [u32],
  edit buffers: [List<u8>],
  start: Size,
  count: Count,
) {
  require group_size <= destinations.size < channel_limit
  proved require size == format.size

  spec is_routed = are_distinct(destinations, (old buffers).size)

  claim keeps_start(old buffers, buffers, start)
  claim if is_routed {
    has_channels(buffers, start, destinations, frames, format, destinations.size, 0, count)
  }

  stride = destinations.size * size
  if count <= 8 {
    for channel, destination in destinations {
      invariant if is_routed {
        has_channels(buffers, start, destinations, frames, format, channel, 0, count)
      }

      edit output = buffers.get(destination) else continue
      separate_channel(frames, channel * size, format, stride, edit output, start, count)
    }

    return
  }

  if count < 16 {
    for next_group in 0..destinations.size by 8 {
      // The tile's two halves overlap.
      channel = min(next_group, destinations.size - 8)
      separate_tile<size>(frames, format, destinations, edit buffers, start, channel, 0, count - 8)
    }

    return
  }

  for next in 0..count by 16 {
    invariant if is_routed {
      has_channels(
        buffers,
        start,
        destinations,
        frames,
        format,
        destinations.size,
        0,
        min(next, count),
      )
    }

    first = min(next, count - 16)
    spec before = buffers
    for next_group in 0..destinations.size by 8 {
      invariant keeps_start(before, buffers, start + 4 * first)
      invariant if is_routed {
        has_channels(
          buffers,
          start,
          destinations,
          frames,
          format,
          min(next_group, destinations.size),
          first,
          first + 16,
        )
      }

      channel = min(next_group, destinations.size - 8)

      // Between them, the groups prefetch all of the frames that are two tiles ahead.
      share = (first + 32) * stride + 16 * channel * size
      for line in 0..2 * size { frames.prefetch(share + 64 * line) }

      separate_tile<size>(frames, format, destinations, edit buffers, start, channel, first, 8)
    }
  }
}

inline fn separate_channel(
  frames: [u8],
  column: Size,
  format: Format,
  stride: Stride,
  edit output: [u8],
  start: Size,
  count: Count,
) {
  claim grid.differs_only_in(old output, output, start, 4 * count)
  claim every frame in 0..count {
    word_at(output, start + 4 * frame, :float32) == to_float(frames, stride, frame, column, format)
  }

  for frame in 0..count {
    invariant every done in 0..frame {
      word_at(output, start + 4 * done, :float32) == to_float(frames, stride, done, column, format)
    }

    word = samples.load(frames, frame * stride + column, format)
    samples.store(edit output, start + 4 * frame, :float32, sample.convert(word, format, :float32))
  }
}

// Separates `gap + 8` frames from number `first` on, for the group that starts at this channel.
inline fn separate_tile<size>(
  frames: [u8],
  format: Format,
  destinations: [u32],
  edit buffers: [List<u8>],
  start: Size,
  channel: Size,
  first: Count,
  gap: Int,
) {
  require 1 <= gap <= 8, channel + 8 <= destinations.size < channel_limit
  proved require size == format.size

  spec is_routed = are_distinct(destinations, (old buffers).size)
  spec end = first + gap + 8

  claim keeps_start(old buffers, buffers, start + 4 * first)
  claim if is_routed
      and has_channels(old buffers, start, destinations, frames, format, channel, first, end) {
    has_channels(buffers, start, destinations, frames, format, channel + 8, first, end)
  }

  stride = destinations.size * size
  tile = load_tile<size>(frames, format, stride, first, channel * size, gap)
  for j in 0..8 {
    invariant keeps_start(old buffers, buffers, start + 4 * first)
    invariant if is_routed
        and has_channels(old buffers, start, destinations, frames, format, channel, first, end) {
      has_channels(buffers, start, destinations, frames, format, channel + j, first, end)
    }

    edit output = buffers.get(destinations[channel + j]) else continue
    store_row(tile[j], edit output, start + 4 * first, gap)
    prove every frame in first..end {
      word_at(output, start + 4 * frame, :float32)
        == to_float(frames, stride, frame, (channel + j) * size, format)
    } by {
      k = if frame - first < gap { frame - first } else { frame - first + 8 - gap }
      prove word_at(output, start + 4 * first + 4 * (frame - first), :float32) == tile[j][k]
    }
  }
}

// Writes the two halves of a row, the second one `gap` floats after the first.
inline fn store_row(row: [u32; 16], edit output: [u8], at: Int, gap: Int) {
  require 1 <= gap <= 8

  claim grid.differs_only_in(old output, output, at, 4 * gap + 32)
  claim every i in 0..gap + 8 {
    word_at(output, at + 4 * i, :float32) == row[if i < gap { i } else { i + 8 - gap }]
  }

  edit window = output[at..at + 4 * gap + 32]
  for k in 0..16 {
    invariant every i in 0..(if k <= 8 { k } else { k + gap - 8 }) {
      word_at(window, 4 * i, :float32) == row[if i < gap or k <= 8 { i } else { i + 8 - gap }]
    }

    samples.store(edit window, 4 * k + k / 8 * 4 * (gap - 8), :float32, row[k])
  }
}

// Reads a group's samples in the 8 frames from number `first` on, and in the 8 that are `gap`
// frames later, and returns a row of floats for each channel. The group starts at byte `column` of
// a frame.
inline fn load_tile<size>(
  frames: [u8],
  format: Format,
  stride: Stride,
  first: Count,
  column: Size,
  gap: Int,
) -> Tile {
  require 1 <= gap <= 8, stride >= 8 * size
  proved require size == format.size

  claim every j in 0..8 {
    every k in 0..16 {
      result[j][k]
        == to_float(frames, stride, first + k / 8 * gap + k % 8, column + j * size, format)
    }
  }

  loaded = load_frames<size>(frames, stride, first, column, gap)
  var tile = spread_squares<size>(loaded)
  if size == 3 {
    for j in 0..8 { unpack_to_int32(edit tile[j]) }
  }

  prove every j in 0..8 {
    every k in 0..16 {
      frame = first + k / 8 * gap + k % 8 / 4 * 4 + j % 4
      word = word_in(frames, stride, frame, column + (j / 4 * 4 + k % 4) * size, format)
      tile[j][k] == if size == 3 { word * 256 } else { word }
    }
  }

  transpose_squares(edit tile)
  spec words = tile
  for j in 0..8 {
    sample.convert_to_floats(edit tile[j], if size == 3 { :int32 } else { format })
  }

  prove every j in 0..8 {
    every k in 0..16 {
      tile[j][k] == to_float(frames, stride, first + k / 8 * gap + k % 8, column + j * size, format)
    }
  } by {
    word = word_in(frames, stride, first + k / 8 * gap + k % 8, column + j * size, format)
    prove words[j][k] == if size == 3 { word * 256 } else { word }
  }

  tile
}

// Row j gets 32 bytes of frame `first + j`, and 32 of the frame that's `gap` later.
inline fn load_frames<size>(
  frames: [u8],
  stride: Stride,
  first: Count,
  column: Size,
  gap: Int,
) -> Tile {
  require 1 <= gap <= 8, stride >= 8 * size

  claim every j in 0..8 {
    every k in 0..16 {
      result[j][k] == word_in(
        frames,
        stride,
        first + k / 8 * gap + j,
        column + 4 * k + k / 8 * (8 * size - 64),
        :int32,
      )
    }
  }

  // A group may be shorter than a load. Early frames read past it and late ones before it, so that
  // neither leaves the window.
  at = first * stride + column
  window = frames[at..at + (7 + gap) * stride + 8 * size]
  var loaded = [[u32(0); 16]; 8]
  for j in 0..8 {
    late = (j + gap) * stride + 8 * size - 32
    for k in 0..8 {
      loaded[j][k] = samples.load(window, j * stride + 4 * k, :int32)
    }

    for k in 0..8 {
      loaded[j][8 + k] = samples.load(window, late + 4 * k, :int32)
    }
  }

  loaded
}

// This is `swap_squares`, for squares that are still only `size` words wide.
inline fn spread_squares<size>(loaded: Tile) -> Tile {
  claim every j in 0..8 {
    every k in 0..16 {
      result[j][k]
        == loaded[j % 4 + k % 8 / 4 * 4][(k / 8 * (16 - 2 * size) + j / 4 * size + k % 4) % 16]
    }
  }

  var tile = [[u32(0); 16]; 8]
  for j in 0..8 {
    for k in 0..16 {
      lane = (k / 8 * (16 - 2 * size) + j / 4 * size + k % 4) % 16
      tile[j][k] = if k % 8 < 4 { loaded[j % 4][lane] } else { loaded[j % 4 + 4][lane] }
    }
  }

  tile
}

spec fn to_float(frames: [u8], stride: Int, frame: Int, column: Int, format: Format) -> u32 {
  sample.convert(word_in(frames, stride, frame, column, format), format, :float32)
}

// Whether no two channels go to the same buffer.
pub spec fn are_distinct(destinations: [u32], buffers: Int) -> Bool {
  every j in 0..destinations.size {
    every i in 0..j {
      destinations[i] != destinations[j] or destinations[j] >= buffers
    }
  }
}

// Whether the first channels of the frames from `first` up to `end` are in their buffers.
pub spec fn has_channels(
  buffers: [List<u8>],
  start: Int,
  destinations: [u32],
  frames: [u8],
  format: Format,
  channels: Int,
  first: Int,
  end: Int,
) -> Bool {
  every channel, destination in destinations {
    every frame in first..end {
      if channel < channels and destination < buffers.size {
        word_at(buffers[destination], start + 4 * frame, :float32)
          == to_float(frames, destinations.size * format.size, frame, channel * format.size, format)
      }
    }
  }
}

// Widens the four int24 samples that start each quarter of the row.
inline fn unpack_to_int32(edit words: [u32; 16]) {
  claim every k in 0..16 {
    quarter = k / 4 * 4
    at = k % 4 * 3
    words[k]
      == 0x100 * byte_of(old words, 4 * quarter + at)
        + 0x1_0000 * byte_of(old words, 4 * quarter + at + 1)
        + 0x100_0000 * byte_of(old words, 4 * quarter + at + 2)
  } by {
    cases k
  }

  var bytes = [u8(0); 64], wide = [u8(0); 64]
  for k in 0..16 { bytes.store_le32(4 * k, words[k]) }
  for k in 0..64 {
    wide[k] = if k % 4 == 0 { 0 } else { bytes[k / 16 * 16 + k % 16 / 4 * 3 + k % 4 - 1] }
  }

  for k in 0..16 { words[k] = wide.load_le32(4 * k) }
}

spec fn byte_of(words: [u32; 16], at: Int) -> Int {
  require 0 <= at < 64

  Int(words[at / 4] >> (at % 4 * 8)) % 256
}

// Keeps `size` bytes of each word, and closes the gaps within each half of the row.
inline fn pack<size>(words: [u32; 16], format: Format) -> [u8; 64] {
  proved require size == format.size

  claim every k in 0..16 {
    if sample.fits(words[k], format) {
      word_at(result, k / 8 * 32 + k % 8 * size, format) == words[k]
    }
  }

  var bytes = [u8(0); 64], packed = [u8(0); 64]
  for k in 0..16 { bytes.store_le32(4 * k, words[k]) }
  for k in 0..64 {
    packed[k] = bytes[k / 32 * 32 + (k % 32 / size * 4 + k % 32 % size) % 32]
  }

  packed
}

// A tile is eight squares of 4 by 4 samples. These two steps, in either order, turn a row for each
// channel into rows that hold frames j and j + 8, or back again.

inline fn transpose_squares(edit tile: Tile) {
  claim every j in 0..8 {
    every k in 0..16 {
      tile[j][k] == (old tile)[j / 4 * 4 + k % 4][k / 4 * 4 + j % 4]
    }
  }

  unpack_squares(edit tile)
  unpack_squares(edit tile)
}

inline fn unpack_squares(edit tile: Tile) {
  claim every j in 0..8 {
    every k in 0..16 {
      tile[j][k] == (old tile)[j / 4 * 4 + j % 4 / 2 + k % 2 * 2][k / 4 * 4 + j % 2 * 2 + k % 4 / 2]
    }
  }

  before = copy tile
  for j in 0..8 {
    row = j / 4 * 4 + j % 4 / 2
    for k in 0..16 {
      at = k / 4 * 4 + j % 2 * 2 + k % 4 / 2
      tile[j][k] = if k % 2 == 0 { before[row][at] } else { before[row + 2][at] }
    }
  }
}

inline fn swap_squares(edit tile: Tile) {
  claim every j in 0..8 {
    every k in 0..16 {
      tile[j][k] == (old tile)[j % 4 + k % 8 / 4 * 4][k / 8 * 8 + j / 4 * 4 + k % 4]
    }
  }

  before = copy tile
  for j in 0..8 {
    for k in 0..16 {
      at = k / 8 * 8 + j / 4 * 4 + k % 4
      tile[j][k] = if k % 8 < 4 { before[j % 4][at] } else { before[j % 4 + 4][at] }
    }
  }
}
