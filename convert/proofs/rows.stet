// What the rows hold, and why that gives each speaker its own sound.

part of rows

spec fn is_working_format(working: Format, from: Format, to: Format) -> Bool {
  (working.size == 2 or working.size == 4)
    and (working == from
      or working == to
      or (from is :uint8 | :int24
        and to is :uint8 | :int24
        and working.holds(from)
        and working is :int16 | :int32))
}

spec fn row_at(route: Size?, row_size: Int, size: Int) -> Int {
  if route is some(index) { row_size + index * size } else { 0 }
}

// Whether one of the source's channels is in its row, in the working format.
spec fn has_row(
  rows: [u8],
  row_size: Int,
  block: [[u8]],
  source: Layout,
  working: Format,
  count: Int,
  index: Int,
) -> Bool {
  opaque

  buffer = block.get(buffer_of(source, index)) else []
  every frame in 0..count {
    word_at(rows, row_size + index * (count * working.size) + frame * working.size, working)
      == sample.convert(sample_in(buffer, source, frame, index), source.format, working)
  }
}

spec fn Rows.has_rows(self, block: [[u8]], count: Int) -> Bool {
  every route in @routes {
    if route is some(index) {
      has_row(@bytes, @row_size, block, @source, @working, count, index)
    }
  }
}

proof fn row_is_copied(
  before: [u8],
  after: [u8],
  row_size: Int,
  block: [[u8]],
  source: Layout,
  working: Format,
  count: Int,
  index: Int,
) {
  spec size = count * working.size
  spec at = row_size + index * size

  require is_separate(source), is_block(block, source, count), 0 <= index < source.speakers.size
  require count >= 0,
    0 <= at <= at + size <= after.size,
    grid.differs_only_in(before, after, at, size)
  require samples.is_converted(block[index], source.format, after[at..at + size], working, count)

  claim has_row(after, row_size, block, source, working, count, index)
  claim every other: Size {
    if other != index and has_row(before, row_size, block, source, working, count, other) {
      has_row(after, row_size, block, source, working, count, other)
    }
  }
}

proof fn rows_are_separated(
  rows: [u8],
  row_size: Int,
  frames: [u8],
  block: [[u8]],
  source: Layout,
  working: Format,
  count: Int,
) {
  spec channels = source.speakers.size
  spec width = working.size
  spec size = count * channels * width

  require not is_separate(source),
    is_block(block, source, count),
    count >= 0,
    width == 2 or width == 4
  require 0 <= row_size <= row_size + size <= rows.size
  require samples.is_converted(block[0], source.format, frames, working, count * channels)
  require transpose.has_separated(
    rows[row_size..row_size + size],
    frames,
    channels,
    width,
    count,
    count,
    channels,
  )

  claim every index in 0..channels {
    has_row(rows, row_size, block, source, working, count, index)
  } by {
    prove every frame in 0..count {
      word_at(rows, row_size + index * (count * width) + frame * width, working)
        == sample.convert(sample_in(block[0], source, frame, index), source.format, working)
    } by {
      window = rows[row_size..row_size + size]
      transpose.sample_is_separated(window, frames, channels, working, count, frame, index)
    }
  }
}

// Converting a sample of a row gives what converting the source's own sample would.
proof fn row_has_sample(rows: Rows, block: [[u8]], count: Int, frame: Int, channel: Int) {
  require rows.has_rows(block, count)
  require 0 <= frame < count <= rows.block_frames, 0 <= channel < rows.routes.size

  spec source = rows.source
  spec working = rows.working
  spec at = row_at(rows.routes[channel], rows.row_size, count * working.size) + frame * working.size

  claim sample.convert(word_at(rows.bytes, at, working), working, rows.target.format)
    == played(block, source, rows.target, frame, channel)

  if rows.routes[channel] is some(index) {
    word = sample_in(block.get(buffer_of(source, index)) else [], source, frame, index)
    detour_changes_nothing(word, source.format, working, rows.target.format)
  } else {
    sample.silence_stays_silent(working, rows.target.format)
  }
}

proof fn detour_changes_nothing(word: u32, from: Format, working: Format, to: Format) {
  require is_working_format(working, from, to), sample.fits(word, from)

  claim sample.convert(sample.convert(word, from, working), working, to)
    == sample.convert(word, from, to)

  if working != from and working != to { cases from, working, to }
}

proof fn row_is_played(rows: Rows, buffer: [u8], block: [[u8]], count: Int, channel: Int) {
  require is_separate(rows.target), rows.has_rows(block, count)
  require 0 <= count <= rows.block_frames, 0 <= channel < rows.routes.size

  spec size = count * rows.working.size
  spec at = row_at(rows.routes[channel], rows.row_size, size)

  require 0 <= at <= at + size <= rows.bytes.size
  require samples.is_converted(
    rows.bytes[at..at + size],
    rows.working,
    buffer,
    rows.target.format,
    count,
  )

  claim has_channel(buffer, block, rows.source, rows.target, count, channel)

  prove every frame in 0..count {
    sample_in(buffer, rows.target, frame, channel)
      == played(block, rows.source, rows.target, frame, channel)
  } by {
    row_has_sample(rows, block, count, frame, channel)
  }
}

proof fn rows_are_played(rows: Rows, frames: [u8], buffer: [u8], block: [[u8]], count: Int) {
  spec channels = rows.routes.size
  spec width = rows.working.size

  require not is_separate(rows.target), rows.has_rows(block, count)
  require 0 <= count <= rows.block_frames
  require every channel, route in rows.routes {
    rows.starts[channel] == row_at(route, rows.row_size, count * width)
  }

  require transpose.has_interleaved(frames, rows.bytes, rows.starts, width, count, channels)
  require samples.is_converted(frames, rows.working, buffer, rows.target.format, count * channels)

  claim has_frames(buffer, block, rows.source, rows.target, count)

  prove every channel in 0..channels {
    every frame in 0..count {
      sample_in(buffer, rows.target, frame, channel)
        == played(block, rows.source, rows.target, frame, channel)
    }
  } by {
    transpose.sample_is_interleaved(
      frames, rows.bytes, rows.starts, rows.working, count, frame, channel,
    )
    row_has_sample(rows, block, count, frame, channel)
  }
}
