// What a plan's tables hold, and when each of its methods can be used.

part of plan

spec fn are_routes(routes: [Size?], source: Layout, target: Layout) -> Bool {
  routes.size == target.speakers.size
    and every channel, route in routes { route == source.channel_of(target.speakers[channel]) }
}

spec fn are_destinations(destinations: [u32], source: Layout, target: Layout) -> Bool {
  destinations.size == source.speakers.size and every channel, destination in destinations {
    destination == (target.channel_of(source.speakers[channel]) else target.speakers.size)
  }
}

spec fn are_silent_channels(channels: [Size], routes: [Size?]) -> Bool {
  (every channel in channels { channel < routes.size and routes[channel] is none })
    and every channel, route in routes { route is not none or channels.has(channel) }
}

spec fn is_working_format(working: Format, from: Format, to: Format) -> Bool {
  (working.size == 2 or working.size == 4)
    and (working == from
      or working == to
      or (from is :uint8 | :int24
        and to is :uint8 | :int24
        and working.holds(from)
        and working is :int16 | :int32))
}

spec fn suits(method: Method, source: Layout, target: Layout) -> Bool {
  match method {
    :by_channel => is_separate(source) and is_separate(target)
    :in_order =>
      not is_separate(source) and not is_separate(target) and source.speakers == target.speakers
    :shuffled(tables) => tables.suits(source, target)
    :from_two_floats(left, right) => is_separate(source)
      and source.format == :float32
      and not is_separate(target)
      and target.speakers.size == 2
      and source.channel_of(target.speakers[0]) == left
      and source.channel_of(target.speakers[1]) == right
    :from_floats => suits_groups(source, target) and not is_separate(target)
    :to_floats => suits_groups(target, source) and not is_separate(source)
    :through_rows => true
  }
}

// What each method's loops are proved to do, put in terms of speakers.

proof fn channel_is_silent(
  buffer: [u8],
  block: [[u8]],
  source: Layout,
  target: Layout,
  count: Int,
  channel: Int,
) {
  require is_separate(target), 0 <= channel < target.speakers.size
  require source.channel_of(target.speakers[channel]) is none
  require every i in 0..count {
    word_at(buffer, i * target.format.size, target.format) == sample.silent_word(target.format)
  }

  claim has_channel(buffer, block, source, target, count, channel)
}

proof fn channel_is_converted(
  buffer: [u8],
  block: [[u8]],
  source: Layout,
  target: Layout,
  count: Int,
  channel: Int,
) {
  require is_separate(source),
    is_separate(target),
    0 <= channel < target.speakers.size,
    is_block(block, source, count)
  require match source.channel_of(target.speakers[channel]) {
    some(index) => samples.is_converted(block[index], source.format, buffer, target.format, count)
    none => every i in 0..count {
      word_at(buffer, i * target.format.size, target.format) == sample.silent_word(target.format)
    }
  }

  claim has_channel(buffer, block, source, target, count, channel)
}

proof fn order_is_kept(buffer: [u8], block: [[u8]], source: Layout, target: Layout, count: Int) {
  spec channels = target.speakers.size

  require suits(:in_order, source, target), is_block(block, source, count)
  require samples.is_converted(block[0], source.format, buffer, target.format, count * channels)

  claim has_frames(buffer, block, source, target, count)
}

proof fn bytes_are_shuffled(
  tables: Shuffle,
  buffer: [u8],
  block: [[u8]],
  source: Layout,
  target: Layout,
  count: Int,
) {
  require tables.suits(source, target), is_block(block, source, count)
  require buffer.size == count * target.bytes_per_frame(),
    tables.has_shuffled(block[0], buffer, buffer.size)

  claim has_frames(buffer, block, source, target, count)

  shuffle.samples_are_converted(tables, source, target, block[0], buffer, count)
  prove every channel in 0..target.speakers.size {
    every frame in 0..count {
      sample_in(buffer, target, frame, channel) == played(block, source, target, frame, channel)
    }
  } by {
    sound.read_frame(buffer, target, frame, channel)
    if source.channel_of(target.speakers[channel]) is some(index) {
      sound.read_frame(block[0], source, frame, index)
    }
  }
}

proof fn pair_is_interleaved(
  left: Size,
  right: Size,
  buffer: [u8],
  block: [[u8]],
  source: Layout,
  target: Layout,
  count: Int,
) {
  require suits(:from_two_floats(left, right), source, target), is_block(block, source, count)
  require stereo.is_interleaved(block[left], block[right], buffer, target.format, count)

  claim has_frames(buffer, block, source, target, count)
}

proof fn floats_are_separated(
  plan: Plan,
  output: [List<u8>],
  block: [[u8]],
  start: Int,
  count: Int,
) {
  spec source = plan.source
  spec target = plan.target

  require plan.method is :to_floats,
    is_block(block, source, count),
    has_room(output, target, start, count)
  require if floats.are_distinct(plan.destinations, output.size) {
    floats.has_channels(
      output,
      start,
      plan.destinations,
      block[0],
      source.format,
      plan.destinations.size,
      0,
      count,
    )
  }

  claim every channel, route in plan.routes {
    route is none
      or has_channel(
        output[channel][start..start + 4 * count],
        block,
        source,
        target,
        count,
        channel,
      )
  }

  prove floats.are_distinct(plan.destinations, output.size)
  prove every channel, route in plan.routes {
    every frame in 0..count {
      route is none
        or sample_in(output[channel][start..start + 4 * count], target, frame, channel)
          == played(block, source, target, frame, channel)
    }
  } by {
    if route is some(index) {
      prove plan.destinations[index] == channel
      sound.read_row(output[channel][start..start + 4 * count], target, frame, channel)
      sound.read_frame(block[0], source, frame, index)
      prove word_at(output[channel][start..start + 4 * count], 4 * frame, :float32)
        == word_at(output[channel], start + 4 * frame, :float32)
    }
  }
}

spec fn row_for(route: Size?, block: [[u8]], silence: [u8]) -> [u8] {
  if route is some(index) { block.get(index) else [] } else { silence }
}

proof fn group_is_interleaved(
  plan: Plan,
  rows: [[u8]; 8],
  before: [u8],
  after: [u8],
  block: [[u8]],
  first: Int,
  count: Int,
) {
  spec source = plan.source
  spec target = plan.target
  spec format = target.format
  spec stride = target.bytes_per_frame()

  require plan.method is :from_floats,
    is_block(block, source, count),
    0 <= count <= plan.block_frames
  require 0 <= first <= plan.routes.size - 8
  require every j in 0..8 {
    rows[j] == row_for(plan.routes[first + j], block, plan.rows[..4 * count])
  }

  require every channel in 0..first { has_channel(before, block, source, target, count, channel) }
  require grid.keeps_other_cells(
    before,
    after,
    stride,
    0,
    count,
    first * format.size,
    8 * format.size,
  )
  require floats.has_group(after, first * format.size, format, stride, 0, count, rows)

  claim every channel in 0..first + 8 { has_channel(after, block, source, target, count, channel) }

  prove every channel in 0..first {
    every frame in 0..count {
      sample_in(after, target, frame, channel) == played(block, source, target, frame, channel)
    }
  } by {
    sound.read_frame(before, target, frame, channel)
  }

  prove every channel in first..first + 8 {
    every frame in 0..count {
      sample_in(after, target, frame, channel) == played(block, source, target, frame, channel)
    }
  } by {
    if plan.routes[channel] is none { sample.silence_stays_silent(:float32, format) }
  }
}

// The method that goes through rows.

spec fn row_at(route: Size?, row_size: Int, size: Int) -> Int {
  if route is some(index) { row_size + index * size } else { 0 }
}

// Whether one of the source's channels is in its row, in the working format.
spec fn has_row(
  rows: [u8],
  row_size: Int,
  block: [[u8]],
  source: Layout,
  working: Format,
  count: Int,
  index: Int,
) -> Bool {
  opaque

  buffer = block.get(buffer_of(source, index)) else []
  every frame in 0..count {
    word_at(rows, row_size + index * (count * working.size) + frame * working.size, working)
      == sample.convert(sample_in(buffer, source, frame, index), source.format, working)
  }
}

spec fn Plan.has_rows(self, block: [[u8]], count: Int) -> Bool {
  every route in @routes {
    if route is some(index) {
      has_row(@rows, @row_size, block, @source, @working, count, index)
    }
  }
}

proof fn row_is_copied(
  before: [u8],
  after: [u8],
  row_size: Int,
  block: [[u8]],
  source: Layout,
  working: Format,
  count: Int,
  index: Int,
) {
  spec size = count * working.size
  spec at = row_size + index * size

  require is_separate(source), is_block(block, source, count), 0 <= index < source.speakers.size
  require count >= 0,
    0 <= at <= at + size <= after.size,
    grid.differs_only_in(before, after, at, size)
  require samples.is_converted(block[index], source.format, after[at..at + size], working, count)

  claim has_row(after, row_size, block, source, working, count, index)
  claim every other: Size {
    if other != index and has_row(before, row_size, block, source, working, count, other) {
      has_row(after, row_size, block, source, working, count, other)
    }
  }
}

proof fn rows_are_separated(
  rows: [u8],
  row_size: Int,
  frames: [u8],
  block: [[u8]],
  source: Layout,
  working: Format,
  count: Int,
) {
  spec channels = source.speakers.size
  spec width = working.size
  spec size = count * channels * width

  require not is_separate(source),
    is_block(block, source, count),
    count >= 0,
    width == 2 or width == 4
  require 0 <= row_size <= row_size + size <= rows.size
  require samples.is_converted(block[0], source.format, frames, working, count * channels)
  require transpose.has_separated(
    rows[row_size..row_size + size],
    frames,
    channels,
    width,
    count,
    count,
    channels,
  )

  claim every index in 0..channels {
    has_row(rows, row_size, block, source, working, count, index)
  } by {
    prove every frame in 0..count {
      word_at(rows, row_size + index * (count * width) + frame * width, working)
        == sample.convert(sample_in(block[0], source, frame, index), source.format, working)
    } by {
      window = rows[row_size..row_size + size]
      transpose.sample_is_separated(window, frames, channels, working, count, frame, index)
    }
  }
}

// Converting a sample of a row gives what converting the source's own sample would.
proof fn row_has_sample(plan: Plan, block: [[u8]], count: Int, frame: Int, channel: Int) {
  require plan.method is :through_rows, plan.has_rows(block, count)
  require 0 <= frame < count <= plan.block_frames, 0 <= channel < plan.routes.size

  spec source = plan.source
  spec working = plan.working
  spec at = row_at(plan.routes[channel], plan.row_size, count * working.size) + frame * working.size

  claim sample.convert(word_at(plan.rows, at, working), working, plan.target.format)
    == played(block, source, plan.target, frame, channel)

  if plan.routes[channel] is some(index) {
    word = sample_in(block.get(buffer_of(source, index)) else [], source, frame, index)
    detour_changes_nothing(word, source.format, working, plan.target.format)
  } else {
    sample.silence_stays_silent(working, plan.target.format)
  }
}

proof fn detour_changes_nothing(word: u32, from: Format, working: Format, to: Format) {
  require is_working_format(working, from, to), sample.fits(word, from)

  claim sample.convert(sample.convert(word, from, working), working, to)
    == sample.convert(word, from, to)

  if working != from and working != to { cases from, working, to }
}

proof fn row_is_played(plan: Plan, buffer: [u8], block: [[u8]], count: Int, channel: Int) {
  require plan.method is :through_rows, is_separate(plan.target), plan.has_rows(block, count)
  require 0 <= count <= plan.block_frames, 0 <= channel < plan.routes.size

  spec size = count * plan.working.size
  spec at = row_at(plan.routes[channel], plan.row_size, size)

  require 0 <= at <= at + size <= plan.rows.size
  require samples.is_converted(
    plan.rows[at..at + size],
    plan.working,
    buffer,
    plan.target.format,
    count,
  )

  claim has_channel(buffer, block, plan.source, plan.target, count, channel)

  prove every frame in 0..count {
    sample_in(buffer, plan.target, frame, channel)
      == played(block, plan.source, plan.target, frame, channel)
  } by {
    row_has_sample(plan, block, count, frame, channel)
  }
}

proof fn rows_are_played(plan: Plan, frames: [u8], buffer: [u8], block: [[u8]], count: Int) {
  spec channels = plan.routes.size
  spec width = plan.working.size

  require plan.method is :through_rows, not is_separate(plan.target), plan.has_rows(block, count)
  require 0 <= count <= plan.block_frames
  require every channel, route in plan.routes {
    plan.row_starts[channel] == row_at(route, plan.row_size, count * width)
  }

  require transpose.has_interleaved(frames, plan.rows, plan.row_starts, width, count, channels)
  require samples.is_converted(frames, plan.working, buffer, plan.target.format, count * channels)

  claim has_frames(buffer, block, plan.source, plan.target, count)

  prove every channel in 0..channels {
    every frame in 0..count {
      sample_in(buffer, plan.target, frame, channel)
        == played(block, plan.source, plan.target, frame, channel)
    }
  } by {
    grid.cell_is_inside(channels, count, frame, channel)
    transpose.sample_is_interleaved(
      frames, plan.rows, plan.row_starts, plan.working, count, frame, channel,
    )
    row_has_sample(plan, block, count, frame, channel)
  }
}
