// What a plan's tables hold, and when each of its methods can be used.

part of plan

spec fn are_destinations(destinations: [u32], source: Layout, target: Layout) -> Bool {
  destinations.size == source.speakers.size and every channel, destination in destinations {
    destination == (target.channel_of(source.speakers[channel]) else target.speakers.size)
  }
}

spec fn are_silent_channels(channels: [Size], source: Layout, target: Layout) -> Bool {
  (every channel in channels {
    channel < target.speakers.size and source.channel_of(target.speakers[channel]) is none
  })
    and every channel, speaker in target.speakers {
      source.channel_of(speaker) is not none or channels.has(channel)
    }
}

spec fn suits(method: Method, source: Layout, target: Layout) -> Bool {
  match method {
    :by_channel => is_separate(source) and is_separate(target)
    :in_order =>
      not is_separate(source) and not is_separate(target) and source.speakers == target.speakers
    :shuffled(tables) => tables.suits(source, target)
    :from_two_floats(left, right) => is_separate(source)
      and source.format == :float32
      and not is_separate(target)
      and target.speakers.size == 2
      and source.channel_of(target.speakers[0]) == left
      and source.channel_of(target.speakers[1]) == right
    :from_floats => suits_groups(source, target) and not is_separate(target)
    :to_floats(scatter) => suits_groups(target, source)
      and not is_separate(source)
      and are_destinations(scatter.destinations, source, target)
      and are_silent_channels(scatter.silent_channels, source, target)
    :through_rows(rows) => rows.is_for(source, target)
  }
}

// What each method's loops are proved to do, put in terms of speakers.

proof fn channel_is_silent(
  buffer: [u8],
  block: [[u8]],
  source: Layout,
  target: Layout,
  count: Int,
  channel: Int,
) {
  require is_separate(target), 0 <= channel < target.speakers.size
  require source.channel_of(target.speakers[channel]) is none
  require every i in 0..count {
    word_at(buffer, i * target.format.size, target.format) == sample.silent_word(target.format)
  }

  claim has_channel(buffer, block, source, target, count, channel)
}

proof fn channel_is_converted(
  buffer: [u8],
  block: [[u8]],
  source: Layout,
  target: Layout,
  count: Int,
  channel: Int,
) {
  require is_separate(source),
    is_separate(target),
    0 <= channel < target.speakers.size,
    is_block(block, source, count)
  require match source.channel_of(target.speakers[channel]) {
    some(index) => samples.is_converted(block[index], source.format, buffer, target.format, count)
    none => every i in 0..count {
      word_at(buffer, i * target.format.size, target.format) == sample.silent_word(target.format)
    }
  }

  claim has_channel(buffer, block, source, target, count, channel)
}

proof fn order_is_kept(buffer: [u8], block: [[u8]], source: Layout, target: Layout, count: Int) {
  spec channels = target.speakers.size

  require suits(:in_order, source, target), is_block(block, source, count)
  require samples.is_converted(block[0], source.format, buffer, target.format, count * channels)

  claim has_frames(buffer, block, source, target, count)
}

proof fn bytes_are_shuffled(
  tables: Shuffle,
  buffer: [u8],
  block: [[u8]],
  source: Layout,
  target: Layout,
  count: Int,
) {
  require tables.suits(source, target), is_block(block, source, count)
  require buffer.size == count * target.bytes_per_frame(),
    tables.has_shuffled(block[0], buffer, buffer.size)

  claim has_frames(buffer, block, source, target, count)

  shuffle.samples_are_converted(tables, source, target, block[0], buffer, count)
  prove every channel in 0..target.speakers.size {
    every frame in 0..count {
      sample_in(buffer, target, frame, channel) == played(block, source, target, frame, channel)
    }
  } by {
    sound.read_frame(buffer, target, frame, channel)
    if source.channel_of(target.speakers[channel]) is some(index) {
      sound.read_frame(block[0], source, frame, index)
    }
  }
}

proof fn pair_is_interleaved(
  left: Size,
  right: Size,
  buffer: [u8],
  block: [[u8]],
  source: Layout,
  target: Layout,
  count: Int,
) {
  require suits(:from_two_floats(left, right), source, target), is_block(block, source, count)
  require stereo.is_interleaved(block[left], block[right], buffer, target.format, count)

  claim has_frames(buffer, block, source, target, count)
}

proof fn floats_are_separated(
  scatter: Scatter,
  source: Layout,
  target: Layout,
  output: [List<u8>],
  block: [[u8]],
  start: Int,
  count: Int,
) {
  require suits(:to_floats(scatter), source, target),
    is_block(block, source, count),
    has_room(output, target, start, count)
  require if floats.are_distinct(scatter.destinations, output.size) {
    floats.has_channels(
      output,
      start,
      scatter.destinations,
      block[0],
      source.format,
      scatter.destinations.size,
      0,
      count,
    )
  }

  claim every channel, speaker in target.speakers {
    source.channel_of(speaker) is none
      or has_channel(
        output[channel][start..start + 4 * count],
        block,
        source,
        target,
        count,
        channel,
      )
  }

  prove floats.are_distinct(scatter.destinations, output.size)

  // A channel that has a source is that source's destination, and so got its samples.
  prove every channel, speaker in target.speakers {
    every frame in 0..count {
      source.channel_of(speaker) is none
        or sample_in(output[channel][start..start + 4 * count], target, frame, channel)
          == played(block, source, target, frame, channel)
    }
  } by {
    if source.channel_of(speaker) is some(index) {
      prove scatter.destinations[index] == channel
      sound.read_row(output[channel][start..start + 4 * count], target, frame, channel)
      sound.read_frame(block[0], source, frame, index)
      prove word_at(output[channel][start..start + 4 * count], 4 * frame, :float32)
        == word_at(output[channel], start + 4 * frame, :float32)
    }
  }
}

spec fn row_for(route: Size?, block: [[u8]], silence: [u8]) -> [u8] {
  if route is some(index) { block.get(index) else [] } else { silence }
}

proof fn group_is_interleaved(
  plan: Plan,
  rows: [[u8]; 8],
  before: [u8],
  after: [u8],
  block: [[u8]],
  first: Int,
  count: Int,
) {
  spec source = plan.source
  spec target = plan.target
  spec format = target.format
  spec stride = target.bytes_per_frame()

  require plan.method is :from_floats,
    is_block(block, source, count),
    0 <= count <= plan.block_frames
  require 0 <= first <= plan.routes.size - 8
  require every j in 0..8 {
    rows[j] == row_for(plan.routes[first + j], block, silent_floats[..4 * count])
  }

  require every channel in 0..first { has_channel(before, block, source, target, count, channel) }
  require grid.keeps_other_cells(
    before,
    after,
    stride,
    0,
    count,
    first * format.size,
    8 * format.size,
  )
  require floats.has_group(after, first * format.size, format, stride, 0, count, rows)

  claim every channel in 0..first + 8 { has_channel(after, block, source, target, count, channel) }

  prove every channel in 0..first {
    every frame in 0..count {
      sample_in(after, target, frame, channel) == played(block, source, target, frame, channel)
    }
  } by {
    sound.read_frame(before, target, frame, channel)
  }

  prove every channel in first..first + 8 {
    every frame in 0..count {
      sample_in(after, target, frame, channel) == played(block, source, target, frame, channel)
    }
  } by {
    if plan.routes[channel] is none { sample.silence_stays_silent(:float32, format) }
  }
}
