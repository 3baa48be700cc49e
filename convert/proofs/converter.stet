// Shows that converting a block at a time converts the whole of a call's frames.

part of converter

proof fn block_is_added(
  plan: Plan,
  before: [List<u8>],
  after: [List<u8>],
  streams: [[u8]],
  block: [[u8]],
  first: Int,
  count: Int,
) {
  spec source = plan.source
  spec target = plan.target
  spec at = first * source.bytes_per_frame()
  spec size = count * source.bytes_per_frame()
  spec start = first * target.bytes_per_frame()

  require first >= 0, count >= 0, at >= 0, size >= 0
  require block.size == streams.size == source.buffer_count()
  require every index, stream in streams {
    at + size <= stream.size and block[index] == stream[at..at + size]
  }

  require has_sound(before, streams, source, target, first)
  require keeps_start(before, after, start), plan.has_block(after, block, start, count)

  claim has_sound(after, streams, source, target, first + count)

  prove every channel in 0..target.speakers.size {
    every frame in 0..first + count {
      sample_in(after[buffer_of(target, channel)], target, frame, channel)
        == played(streams, source, target, frame, channel)
    }
  } by {
    buffer = after[buffer_of(target, channel)]
    if frame < first {
      earlier = before[buffer_of(target, channel)]
      sound.frame_is_its_bytes(earlier, buffer, target, frame, frame, channel)
    } else {
      written = buffer[start..start + count * target.bytes_per_frame()]
      sound.read_in_block(buffer, written, target, first, count, frame - first, channel)
      if source.channel_of(target.speakers[channel]) is some(from) {
        index = buffer_of(source, from)
        sound.read_in_block(streams[index], block[index], source, first, count, frame - first, from)
      }
    }
  }
}
