// What a renderer's rows hold after each of its steps.

part of renderer

spec fn are_rows_for(rows: [List<u8>], layout: Layout, frames: Int) -> Bool {
  rows.size == layout.speakers.size
    and every row in rows { row.size == frames * layout.format.size }
}

// Whether each of the source's channels is in its row.
spec fn has_source(rows: [List<u8>], block: [[u8]], source: Layout, count: Int) -> Bool {
  rows.size == source.speakers.size and every channel, row in rows {
    every frame in 0..count {
      word_at(row, frame * source.format.size, source.format) == sent(block, source, frame, channel)
    }
  }
}

// Whether a row has what a speaker with this feed should play.
spec fn is_filled(
  row: [u8],
  feed: Feed,
  block: [[u8]],
  source: Layout,
  target: Layout,
  dithering: Dithering,
  count: Int,
  speaker: Speaker,
) -> Bool {
  opaque

  every frame in 0..count {
    word_at(row, frame * target.format.size, target.format)
      == heard(feed, block, source, target, frame, dithering.after(frame).noise_of(speaker))
  }
}

proof fn source_is_separated(plan: Plan, rows: [List<u8>], block: [[u8]], count: Int) {
  spec source = plan.source

  require plan.target == source.separated(),
    count >= 0,
    has_block(rows, block, source, plan.target, 0, count)

  claim has_source(rows, block, source, count)
}

proof fn rows_are_arranged(
  plan: Plan,
  output: [List<u8>],
  rows: [[u8]],
  block: [[u8]],
  source: Layout,
  mixing: Mixing,
  dithering: Dithering,
  start: Int,
  count: Int,
) {
  spec target = plan.target

  require plan.source == target.separated(),
    has_block(output, rows, plan.source, target, start, count)
  require rows.size == target.speakers.size
  require every channel, row in rows {
    is_filled(
      row,
      feed_of(source, target, mixing, channel),
      block,
      source,
      target,
      dithering,
      count,
      target.speakers[channel],
    )
  }

  claim is_block_rendered(output, block, source, target, mixing, dithering, start, count)
}
