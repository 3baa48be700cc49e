// Interleaves and separates channels with vector instructions.
//
// The separate side is one list of bytes with a row for each channel. Samples are 2 or 4 bytes
// wide, and are moved without being looked at.
//
// Stereo has loops of its own. More channels go a tile at a time, where a tile is 32 bytes from
// each of as many channels as fill 16 bytes of a frame. The last tile overlaps the one before it.
// Frames that no tile can reach go one by one.

import ../layouts/format { Format }
import ./grid { byte_at, cell, differs_only_in, keeps_other_cells }
import ./samples { word_at }

pub type Width = Int where it == 2 or it == 4

// `starts` says where each channel's row begins. Channels may share a row.
pub simd fn interleave(rows: [u8], starts: [Size], edit frames: [u8], width: Width, count: Size) {
  require starts.size > 0, frames.size == count * starts.size * width
  require every start in starts { start + count * width <= rows.size }

  claim has_interleaved(frames, rows, starts, width, count, starts.size)

  if width == 2 {
    interleave_as<2, 8>(rows, starts, edit frames, count)
  } else {
    interleave_as<4, 4>(rows, starts, edit frames, count)
  }
}

// The rows are put end to end, in the order of the channels.
pub simd fn separate(frames: [u8], edit rows: [u8], channels: Size, width: Width, count: Size) {
  require channels > 0, frames.size == count * channels * width, rows.size == frames.size

  claim has_separated(rows, frames, channels, width, count, count, channels)

  if width == 2 {
    separate_as<2, 8>(frames, edit rows, channels, count)
  } else {
    separate_as<4, 4>(frames, edit rows, channels, count)
  }
}

// From here on, a tile has n channels and 2n frames.
inline fn interleave_as<width, n>(rows: [u8], starts: [Size], edit frames: [u8], count: Size) {
  require starts.size > 0, frames.size == count * starts.size * width
  require every start in starts { start + count * width <= rows.size }

  claim has_interleaved(frames, rows, starts, width, count, starts.size)

  size = count * width
  if starts is [left, right] {
    return zip<width>(rows[left..left + size], rows[right..right + size], edit frames, count)
  }

  stride = starts.size * width
  tiled = tiled_count(count, stride, 2 * n)
  if tiled >= 2 * n {
    for group in 0..starts.size by n {
      invariant has_interleaved(frames, rows, starts, width, tiled, group)

      first = first_channel(group, starts.size, n)
      var sources = [rows[..size]; n]
      for j in 0..n {
        sources[j] = rows[starts[min(first + j, starts.size - 1)]..][..size]
      }

      interleave_tiles<width, n>(sources, edit frames, first * width, stride, tiled * width)
    }
  }

  for frame in tiled..count {
    for channel, start in starts {
      invariant has_interleaved(frames, rows, starts, width, frame, starts.size)
      invariant every c in 0..channel * width {
        cell(frames, stride, frame, c)
          == byte_at(rows, starts[c / width] + frame * width + c % width)
      }

      move_to_cell<width>(rows, start + frame * width, edit frames, stride, frame, channel * width)
    }
  }
}

inline fn separate_as<width, n>(frames: [u8], edit rows: [u8], channels: Size, count: Size) {
  require channels > 0, frames.size == count * channels * width, rows.size == frames.size

  claim has_separated(rows, frames, channels, width, count, count, channels)

  size = count * width
  if channels == 2 {
    return unzip<width>(frames, edit rows[..size], edit rows[size..], count)
  }

  stride = channels * width
  tiled = tiled_count(count, stride, 2 * n)
  if tiled >= 2 * n {
    for group in 0..channels by n {
      invariant has_separated(rows, frames, channels, width, count, tiled, min(group, channels))

      first = first_channel(group, channels, n)
      var targets: [Size; n] = [0; n]
      for j in 0..n { targets[j] = min(first + j, channels - 1) }
      separate_tiles<width, n>(
        frames,
        first * width,
        edit rows,
        targets,
        size,
        stride,
        tiled * width,
      )
    }
  }

  for frame in tiled..count {
    for channel in 0..channels {
      invariant has_separated(rows, frames, channels, width, count, frame, channels)
      invariant has_separated(rows, frames, channels, width, count, frame + 1, channel)

      move_to_cell<width>(
        frames,
        frame * stride + channel * width,
        edit rows,
        size,
        channel,
        frame * width,
      )
    }
  }
}

inline fn zip<width>(left: [u8], right: [u8], edit frames: [u8], count: Size) {
  require left.size == count * width, right.size == left.size, frames.size == 2 * left.size

  claim is_zipped(left, right, frames, width, count)

  for i in 0..count {
    move<width>(left, i * width, edit frames, 2 * i * width)
    move<width>(right, i * width, edit frames, (2 * i + 1) * width)
  }
}

inline fn unzip<width>(frames: [u8], edit left: [u8], edit right: [u8], count: Size) {
  require left.size == count * width, right.size == left.size, frames.size == 2 * left.size

  claim is_zipped(left, right, frames, width, count)

  for i in 0..count {
    move<width>(frames, 2 * i * width, edit left, i * width)
    move<width>(frames, (2 * i + 1) * width, edit right, i * width)
  }
}

// Takes `size` bytes from each of n rows, and writes them to frames that are `stride` bytes apart,
// from byte `column` of each on.
inline fn interleave_tiles<width, n>(
  rows: [[u8]; n],
  edit frames: [u8],
  column: Size,
  stride: Size,
  size: Size,
) {
  require size >= 32, every j in 0..n { size <= rows[j].size }
  proved require size % width == 0, column == 0 or column + 16 <= stride

  claim keeps_other_cells(old frames, frames, stride, 0, size / width, column, 16)
  claim has_columns<n>(frames, rows, width, column, stride, size / width)

  for next in 0..size by 32 {
    at = min(next, size - 32)
    interleave_tile<width, n>(rows, edit frames, column, stride, at)
  }
}

inline fn interleave_tile<width, n>(
  rows: [[u8]; n],
  edit frames: [u8],
  column: Size,
  stride: Size,
  at: Size,
) {
  proved require at % width == 0, column == 0 or column + 16 <= stride

  claim keeps_other_cells(old frames, frames, stride, at / width, 2 * n, column, 16)
  claim every frame in at / width..at / width + 2 * n {
    every c in column..min(column + 16, stride) {
      cell(frames, stride, frame, c)
        == byte_at(rows[(c - column) / width], frame * width + (c - column) % width)
    }
  }

  var tile = load_rows<n>(rows, at)
  transpose<width, n>(edit tile)
  store_frames<n>(tile, edit frames, stride, at / width, column)
}

inline fn load_rows<n>(rows: [[u8]; n], at: Size) -> [[u8; 32]; n] {
  claim every j in 0..n {
    every k in 0..32 { result[j][k] == byte_at(rows[j], at + k) }
  }

  var tile = [[u8(0); 32]; n]
  for j in 0..n {
    for k in 0..32 { tile[j][k] = rows[j][at + k] }
  }

  tile
}

spec fn has_columns<n>(
  frames: [u8],
  rows: [[u8]; n],
  width: Width,
  column: Int,
  stride: Int,
  count: Int,
) -> Bool {
  every frame in 0..count {
    every c in column..min(column + n * width, stride) {
      cell(frames, stride, frame, c)
        == byte_at(rows[(c - column) / width], frame * width + (c - column) % width)
    }
  }
}

// Writes the halves of a tile's rows to 2n frames, from frame number `first` on.
inline fn store_frames<n>(
  tile: [[u8; 32]; n],
  edit frames: [u8],
  stride: Size,
  first: Size,
  column: Size,
) {
  proved require column == 0 or column + 16 <= stride

  claim keeps_other_cells(old frames, frames, stride, first, 2 * n, column, 16)
  claim every frame in first..first + 2 * n {
    every c in column..min(column + 16, stride) {
      cell(frames, stride, frame, c)
        == tile[(frame - first) % n][(frame - first) / n * 16 + c - column]
    }
  }

  // A frame of under 16 bytes spills into the next ones, so they have to be stored in order.
  at = first * stride + column
  edit window = frames[at..at + (2 * n - 1) * stride + 16]
  spec before = window
  for j in 0..2 * n {
    invariant keeps_other_cells(before, window, stride, 0, 2 * n, 0, 16)
    invariant every r in 0..j {
      every c in 0..min(16, stride) { cell(window, stride, r, c) == tile[r % n][r / n * 16 + c] }
    }

    grid.put<16, 32>(edit window, stride, j, 0, tile[j % n], j / n * 16)
  }

  proof grid.write_in_span(old frames, frames, stride, first, 2 * n, column, 16)
  proof grid.read_in_span(frames, stride, first, 2 * n, column, 16)
}

// Reads `size` bytes of samples from n channels, which start at byte `column` of frames that are
// `stride` bytes apart. Each goes to the row of `row_size` bytes that `targets` names.
inline fn separate_tiles<width, n>(
  frames: [u8],
  column: Size,
  edit rows: [u8],
  targets: [Size; n],
  row_size: Size,
  stride: Size,
  size: Size,
) {
  require size >= 32, every j in 0..n { targets[j] * row_size + size <= rows.size }
  proved require size % width == 0, size <= row_size
  proved require every j in 0..n { targets[j] == min(targets[0] + j, targets[n - 1]) }

  spec first = targets[0]
  spec used = targets[n - 1] + 1 - targets[0]

  claim keeps_other_cells(old rows, rows, row_size, first, used, 0, size)
  claim every row in first..first + used {
    every i in 0..size {
      cell(rows, row_size, row, i)
        == cell(frames, stride, i / width, column + (row - first) * width + i % width)
    }
  }

  for next in 0..size by 32 {
    invariant every row in first..first + used {
      every i in 0..min(next, size) {
        cell(rows, row_size, row, i)
          == cell(frames, stride, i / width, column + (row - first) * width + i % width)
      }
    }

    at = min(next, size - 32)
    var tile = load_frames<n>(frames, stride, at / width, column)
    transpose<width, n>(edit tile)
    store_rows<n>(tile, edit rows, targets, row_size, at)
  }
}

// Reads 16 bytes from each of 2n frames, into the halves of a tile's rows.
inline fn load_frames<n>(frames: [u8], stride: Size, first: Size, column: Size) -> [[u8; 32]; n] {
  claim every j in 0..n {
    every k in 0..32 {
      result[j][k] == cell(frames, stride, first + k / 16 * n + j, column + k % 16)
    }
  }

  at = first * stride + column
  window = frames[at..at + (2 * n - 1) * stride + 16]
  var tile = [[u8(0); 32]; n]
  for j in 0..n {
    for k in 0..16 { tile[j][k] = window[j * stride + k] }
    for k in 0..16 { tile[j][16 + k] = window[(n + j) * stride + k] }
  }

  tile
}

inline fn store_rows<n>(
  tile: [[u8; 32]; n],
  edit rows: [u8],
  targets: [Size; n],
  row_size: Size,
  at: Size,
) {
  proved require at + 32 <= row_size
  proved require every j in 0..n { targets[j] == min(targets[0] + j, targets[n - 1]) }

  spec first = targets[0]
  spec used = targets[n - 1] + 1 - targets[0]

  claim keeps_other_cells(old rows, rows, row_size, first, used, at, 32)
  claim every row in first..first + used {
    every i in at..at + 32 { cell(rows, row_size, row, i) == tile[row - first][i - at] }
  }

  // With fewer than n channels, the spare rows land on the last one, so it's stored after them.
  for j in reverse 0..n {
    invariant every row in first + j..first + used {
      every i in at..at + 32 { cell(rows, row_size, row, i) == tile[row - first][i - at] }
    }

    grid.put<32, 32>(edit rows, row_size, targets[j], at, tile[j], 0)
  }
}

// The number of frames that tiles can cover, given that they touch 16 bytes of each.
inline fn tiled_count(count: Size, stride: Int, frames_per_tile: Int) -> Size {
  require stride > 0, frames_per_tile > 0

  usable = count - 15 / stride
  if usable >= frames_per_tile { usable } else { 0 }
}

// The last group of n channels overlaps the one before, so that it doesn't run past the frame.
inline fn first_channel(group: Size, channels: Size, n: Size) -> Size {
  max(min(group, channels - n), 0)
}

// Transposes the n by n samples in the rows' low halves, and likewise their high halves. Keeping
// the halves apart makes each row of each round a single unpack instruction.
inline fn transpose<width, n>(edit tile: [[u8; 32]; n]) {
  claim every j in 0..n {
    every k in 0..32 {
      tile[j][k] == (old tile)[k % 16 / width][k / 16 * 16 + j * width + k % width]
    }
  }

  unpack<width, n>(edit tile)
  unpack<width, n>(edit tile)
  if n == 8 { unpack<width, n>(edit tile) }
}

inline fn unpack<width, n>(edit tile: [[u8; 32]; n]) {
  claim every j in 0..n {
    every k in 0..32 {
      tile[j][k]
        == (old tile)[j / 2 + k / width % 2 * (n / 2)][
          k / 16 * 16 + j % 2 * 8 + k % 16 / (2 * width) * width + k % width
        ]
    }
  }

  before = copy tile
  for j in 0..n {
    for k in 0..32 {
      at = k / 16 * 16 + j % 2 * 8 + k % 16 / (2 * width) * width + k % width
      tile[j][k] = if k / width % 2 == 0 { before[j / 2][at] } else { before[j / 2 + n / 2][at] }
    }
  }
}

inline fn move_to_cell<width>(
  input: [u8],
  at: Int,
  edit output: [u8],
  stride: Size,
  row: Size,
  column: Size,
) {
  claim keeps_other_cells(old output, output, stride, row, 1, column, width)
  claim every c in column..column + width {
    cell(output, stride, row, c) == byte_at(input, at + c - column)
  }

  move<width>(input, at, edit output, row * stride + column)
}

inline fn move<width>(input: [u8], input_at: Int, edit output: [u8], output_at: Int) {
  require 0 <= input_at <= input.size - width, 0 <= output_at <= output.size - width

  claim differs_only_in(old output, output, output_at, width)
  claim every i in output_at..output_at + width { output[i] == input[input_at + i - output_at] }

  if width == 2 {
    output.store_le16(output_at, input.load_le16(input_at))
  } else {
    output.store_le32(output_at, input.load_le32(input_at))
  }
}

spec fn is_zipped(left: [u8], right: [u8], frames: [u8], width: Int, count: Int) -> Bool {
  every i in 0..count {
    every b in 0..width {
      byte_at(frames, 2 * i * width + b) == byte_at(left, i * width + b)
        and byte_at(frames, (2 * i + 1) * width + b) == byte_at(right, i * width + b)
    }
  }
}

// Whether the first frames have the rows' samples, in their first channels.
pub spec fn has_interleaved(
  frames: [u8],
  rows: [u8],
  starts: [Size],
  width: Width,
  count: Int,
  channels: Int,
) -> Bool {
  every frame in 0..count {
    every c in 0..min(channels, starts.size) * width {
      cell(frames, starts.size * width, frame, c)
        == byte_at(rows, starts[c / width] + frame * width + c % width)
    }
  }
}

// Whether the first rows have their channels' samples from the first frames.
pub spec fn has_separated(
  rows: [u8],
  frames: [u8],
  channels: Int,
  width: Width,
  count: Int,
  done: Int,
  done_channels: Int,
) -> Bool {
  every channel in 0..done_channels {
    every i in 0..done * width {
      cell(rows, count * width, channel, i)
        == cell(frames, channels * width, i / width, channel * width + i % width)
    }
  }
}

// Moving a sample's bytes moves the sample.

pub proof fn sample_is_interleaved(
  frames: [u8],
  rows: [u8],
  starts: [Size],
  format: Format,
  count: Int,
  frame: Int,
  channel: Int,
) {
  spec width = format.size

  require width == 2 or width == 4, has_interleaved(frames, rows, starts, width, count, starts.size)
  require 0 <= frame < count, 0 <= channel < starts.size

  claim word_at(frames, (frame * starts.size + channel) * width, format)
    == word_at(rows, starts[channel] + frame * width, format)

  samples.word_in_frame(frames, starts.size * width, frame, channel * width, format)
}

pub proof fn sample_is_separated(
  rows: [u8],
  frames: [u8],
  channels: Int,
  format: Format,
  count: Int,
  frame: Int,
  channel: Int,
) {
  spec width = format.size

  require width == 2 or width == 4,
    has_separated(rows, frames, channels, width, count, count, channels)
  require 0 <= frame < count, 0 <= channel < channels

  claim word_at(rows, (channel * count + frame) * width, format)
    == word_at(frames, (frame * channels + channel) * width, format)

  samples.word_in_frame(rows, count * width, channel, frame * width, format)
}
