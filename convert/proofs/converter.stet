// Shows that converting a block at a time converts the whole of a call's frames.

part of converter

// Whether a function returns each block of each stream.
spec fn reads_blocks(
  read_block: fn(Size, Size, Size) -> [u8],
  streams: [[u8]],
  block_size: Int,
) -> Bool {
  every index in 0..streams.size {
    every at: Size {
      every size: Size {
        if is_in_block(at, size, block_size) and at + size <= streams[index].size {
          is_same(read_block(index, at, size), streams[index][at..at + size])
        }
      }
    }
  }
}

proof fn blocks_can_be_read(
  backlogs: [Backlog],
  input: fn(Size) -> [u8],
  streams: [[u8]],
  block_size: Int,
) {
  require backlogs.size == streams.size <= Size.max_items()
  require every i in 0..backlogs.size {
    backlogs[i].stream(input(i)) == streams[i] and backlogs[i].is_aligned(input(i), block_size)
  }

  claim every i in 0..backlogs.size {
    every at: Size {
      every size: Size {
        if is_in_block(at, size, block_size) and at + size <= streams[i].size {
          backlogs[i].block(input(i), at, size) returns _
            and is_same(backlogs[i].block(input(i), at, size), streams[i][at..at + size])
        }
      }
    }
  } by {
    if is_in_block(at, size, block_size) and at + size <= streams[i].size {
      // This is why reading the block can't panic.
      block_is_on_one_side(backlogs[i], input(i), streams[i], at, size, block_size)
    }
  }
}

proof fn block_is_added(
  pipeline: Pipeline,
  before: [List<u8>],
  after: [List<u8>],
  streams: [[u8]],
  block: [[u8]],
  dithering: Dithering,
  first: Int,
  count: Int,
) {
  spec source = pipeline.source
  spec target = pipeline.target
  spec mixing = pipeline.mixing
  spec at = first * source.bytes_per_frame()
  spec size = count * source.bytes_per_frame()
  spec start = first * target.bytes_per_frame()

  require first >= 0, count >= 0, at >= 0, size >= 0
  require block.size == streams.size == source.buffer_count()
  require every index, stream in streams {
    at + size <= stream.size and block[index] == stream[at..at + size]
  }

  require is_rendered(before, streams, source, target, mixing, dithering, first)
  require keeps_start(before, after, start)
  require rendered_sound.is_block_rendered(
    after,
    block,
    source,
    target,
    mixing,
    dithering.after(first),
    start,
    count,
  )

  claim is_rendered(after, streams, source, target, mixing, dithering, first + count)

  prove every channel in 0..target.speakers.size {
    every frame in 0..first + count {
      added = dithering.after(frame).noise_of(target.speakers[channel])
      sample_in(after[buffer_of(target, channel)], target, frame, channel) == heard(
        feeds.feed_of(source, target, mixing, channel),
        streams,
        source,
        target,
        frame,
        added,
      )
    }
  } by {
    buffer = after[buffer_of(target, channel)]
    if frame < first {
      earlier = before[buffer_of(target, channel)]
      sound.frame_is_its_bytes(earlier, buffer, target, frame, frame, channel)
    } else {
      written = buffer[start..start + count * target.bytes_per_frame()]
      sound.read_in_block(buffer, written, target, first, count, frame - first, channel)
      prove every from in 0..source.speakers.size {
        sent(block, source, frame - first, from) == sent(streams, source, frame, from)
      } by {
        index = buffer_of(source, from)
        sound.read_in_block(streams[index], block[index], source, first, count, frame - first, from)
      }

      feed = feeds.feed_of(source, target, mixing, channel)
      added = dithering.after(frame).noise_of(target.speakers[channel])
      rendered_sound.only_terms_are_heard(
        feed,
        block,
        streams,
        source,
        target,
        frame - first,
        frame,
        added,
      )
    }
  }
}
