// Interleaves and separates channels with vector instructions.
//
// The separate side is one list of bytes with a row for each channel. Samples are 2 or 4 bytes
// wide, and are moved without being looked at.
//
// Stereo has loops of its own. More channels go a tile at a time, where a tile is 32 bytes from
// each of as many channels as fill 16 bytes of a frame. The last tile overlaps the one before it.
// Frames that no tile can reach go one by one.

pub type Width = Int where it == 2 or it == 4

// `starts` says where each channel's row begins. Channels may share a row.
pub simd fn interleave(rows: [u8], starts: [Size], edit frames: [u8], width: Width, count: Size) {
  require starts.size > 0, frames.size == count * starts.size * width
  require every start in starts { start + count * width <= rows.size }

  if width == 2 {
    interleave_as<2, 8>(rows, starts, edit frames, count)
  } else {
    interleave_as<4, 4>(rows, starts, edit frames, count)
  }
}

// The rows are put end to end, in the order of the channels.
pub simd fn separate(frames: [u8], edit rows: [u8], channels: Size, width: Width, count: Size) {
  require channels > 0, frames.size == count * channels * width, rows.size == frames.size

  if width == 2 {
    separate_as<2, 8>(frames, edit rows, channels, count)
  } else {
    separate_as<4, 4>(frames, edit rows, channels, count)
  }
}

// From here on, a tile has n channels and 2n frames.
inline fn interleave_as<width, n>(rows: [u8], starts: [Size], edit frames: [u8], count: Size) {
  require starts.size > 0, frames.size == count * starts.size * width
  require every start in starts { start + count * width <= rows.size }

  size = count * width
  if starts is [left, right] {
    return zip<width>(rows[left..left + size], rows[right..right + size], edit frames, count)
  }

  stride = starts.size * width
  tiled = tiled_count(count, stride, 2 * n)
  if tiled >= 2 * n {
    for group in 0..starts.size by n {
      first = first_channel(group, starts.size, n)
      var sources = [rows[..size]; n]
      for j in 0..n {
        sources[j] = rows[starts[min(first + j, starts.size - 1)]..][..size]
      }

      interleave_tiles<width, n>(sources, edit frames[first * width..], stride, tiled * width)
    }
  }

  for frame in tiled..count {
    for channel, start in starts {
      move<width>(rows, start + frame * width, edit frames, frame * stride + channel * width)
    }
  }
}

inline fn separate_as<width, n>(frames: [u8], edit rows: [u8], channels: Size, count: Size) {
  require channels > 0, frames.size == count * channels * width, rows.size == frames.size

  size = count * width
  if channels == 2 {
    return unzip<width>(frames, edit rows[..size], edit rows[size..], count)
  }

  stride = channels * width
  tiled = tiled_count(count, stride, 2 * n)
  if tiled >= 2 * n {
    for group in 0..channels by n {
      first = first_channel(group, channels, n)
      var targets: [Size; n] = [0; n]
      for j in 0..n { targets[j] = min(first + j, channels - 1) * size }
      separate_tiles<width, n>(frames[first * width..], edit rows, targets, stride, tiled * width)
    }
  }

  for frame in tiled..count {
    for channel in 0..channels {
      move<width>(
        frames,
        frame * stride + channel * width,
        edit rows,
        channel * size + frame * width,
      )
    }
  }
}

inline fn zip<width>(left: [u8], right: [u8], edit frames: [u8], count: Size) {
  require left.size == count * width, right.size == left.size, frames.size == 2 * left.size

  for i in 0..count {
    move<width>(left, i * width, edit frames, 2 * i * width)
    move<width>(right, i * width, edit frames, (2 * i + 1) * width)
  }
}

inline fn unzip<width>(frames: [u8], edit left: [u8], edit right: [u8], count: Size) {
  require left.size == count * width, right.size == left.size, frames.size == 2 * left.size

  for i in 0..count {
    move<width>(frames, 2 * i * width, edit left, i * width)
    move<width>(frames, (2 * i + 1) * width, edit right, i * width)
  }
}

// Takes `size` bytes from each of n rows, and writes them to frames that are `stride` bytes apart.
inline fn interleave_tiles<width, n>(rows: [[u8]; n], edit frames: [u8], stride: Size, size: Size) {
  require size >= 32, every j in 0..n { size <= rows[j].size }

  for next in 0..size by 32 {
    at = min(next, size - 32)
    frame_at = at / width * stride
    var tile = [[u8(0); 32]; n]
    for j in 0..n {
      for k in 0..32 { tile[j][k] = rows[j][at + k] }
    }

    transpose<width, n>(edit tile)

    // A frame of under 16 bytes spills into the next ones, so they have to be stored in order.
    edit window = frames[frame_at..frame_at + (2 * n - 1) * stride + 16]
    for j in 0..n {
      for k in 0..16 { window[j * stride + k] = tile[j][k] }
    }

    for j in 0..n {
      for k in 0..16 { window[(n + j) * stride + k] = tile[j][16 + k] }
    }
  }
}

inline fn separate_tiles<width, n>(
  frames: [u8],
  edit rows: [u8],
  starts: [Size; n],
  stride: Size,
  size: Size,
) {
  require size >= 32, every j in 0..n { starts[j] + size <= rows.size }

  for next in 0..size by 32 {
    at = min(next, size - 32)
    frame_at = at / width * stride
    window = frames[frame_at..frame_at + (2 * n - 1) * stride + 16]
    var tile = [[u8(0); 32]; n]
    for j in 0..n {
      for k in 0..16 { tile[j][k] = window[j * stride + k] }
      for k in 0..16 { tile[j][16 + k] = window[(n + j) * stride + k] }
    }

    transpose<width, n>(edit tile)

    // With fewer than n channels, the spare rows land on the last one, so it's stored after them.
    for j in reverse 0..n {
      for k in 0..32 { rows[starts[j] + at + k] = tile[j][k] }
    }
  }
}

// The number of frames that tiles can cover, given that they touch 16 bytes of each.
inline fn tiled_count(count: Size, stride: Int, frames_per_tile: Int) -> Size {
  require stride > 0, frames_per_tile > 0

  usable = count - 15 / stride
  if usable >= frames_per_tile { usable } else { 0 }
}

// The last group of n channels overlaps the one before, so that it doesn't run past the frame.
inline fn first_channel(group: Size, channels: Size, n: Size) -> Size {
  max(min(group, channels - n), 0)
}

// Transposes the n by n samples in the rows' low halves, and likewise their high halves. Keeping
// the halves apart makes each row of each round a single unpack instruction.
inline fn transpose<width, n>(edit tile: [[u8; 32]; n]) {
  for _ in 0..n.trailing_zeros() {
    before = copy tile
    for j in 0..n {
      for k in 0..32 {
        at = k / 16 * 16 + j % 2 * 8 + k % 16 / (2 * width) * width + k % width
        tile[j][k] = if k / width % 2 == 0 { before[j / 2][at] } else { before[j / 2 + n / 2][at] }
      }
    }
  }
}

inline fn move<width>(input: [u8], input_at: Int, edit output: [u8], output_at: Int) {
  require 0 <= input_at <= input.size - width, 0 <= output_at <= output.size - width

  if width == 2 {
    output.store_le16(output_at, input.load_le16(input_at))
  } else {
    output.store_le32(output_at, input.load_le32(input_at))
  }
}
