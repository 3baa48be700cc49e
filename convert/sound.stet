// What it means for buffers to hold converted sound. Claims are written in these terms.

import ../layouts/layout { Layout }
import ./grid { byte_at }
import ./sample
import ./samples { word_at, word_in }

// The buffer that a channel is in.
pub spec fn buffer_of(layout: Layout, channel: Int) -> Int {
  if layout.arrangement == :interleaved { 0 } else { channel }
}

// A channel's sample in a frame of its buffer.
pub spec fn sample_in(buffer: [u8], layout: Layout, frame: Int, channel: Int) -> u32 {
  opaque

  claim sample.fits(result, layout.format)

  position = match layout.arrangement {
    :interleaved => frame * layout.speakers.size + channel
    :separate => frame
  }

  word_at(buffer, position * layout.format.size, layout.format)
}

// What one of the target's channels should play in a frame: the sample of its own speaker in the
// new format, or silence if the source lacks that speaker.
pub spec fn played(input: [[u8]], source: Layout, target: Layout, frame: Int, channel: Int) -> u32 {
  require 0 <= channel < target.speakers.size

  match source.channel_of(target.speakers[channel]) {
    some(from) => sample.convert(
      sample_in(input.get(buffer_of(source, from)) else [], source, frame, from),
      source.format,
      target.format,
    )
    none => sample.silent_word(target.format)
  }
}

// Whether a buffer starts with `count` frames of what this channel should play.
pub spec fn has_channel(
  buffer: [u8],
  input: [[u8]],
  source: Layout,
  target: Layout,
  count: Int,
  channel: Int,
) -> Bool {
  0 <= channel < target.speakers.size and every frame in 0..count {
    sample_in(buffer, target, frame, channel) == played(input, source, target, frame, channel)
  }
}

// The same, for every channel of a buffer that has them all.
pub spec fn has_frames(
  buffer: [u8],
  input: [[u8]],
  source: Layout,
  target: Layout,
  count: Int,
) -> Bool {
  every channel in 0..target.speakers.size {
    has_channel(buffer, input, source, target, count, channel)
  }
}

// Whether the output is the target's buffers, with the first `count` frames of the input's sound.
pub spec fn has_sound(
  output: [List<u8>],
  input: [[u8]],
  source: Layout,
  target: Layout,
  count: Int,
) -> Bool {
  output.size == target.buffer_count() and every channel in 0..target.speakers.size {
    has_channel(output[buffer_of(target, channel)], input, source, target, count, channel)
  }
}

// Whether these are the source's channels for each of the target's.
pub spec fn are_routes(routes: [Size?], source: Layout, target: Layout) -> Bool {
  routes.size == target.speakers.size
    and every channel, route in routes { route == source.channel_of(target.speakers[channel]) }
}

// Whether a block has the source's buffers, each with exactly `count` frames.
pub spec fn is_block(block: [[u8]], source: Layout, count: Int) -> Bool {
  block.size == source.buffer_count()
    and every buffer in block { buffer.size == count * source.bytes_per_frame() }
}

// Whether the output has the target's buffers, each with room for `count` frames from byte `start`.
pub spec fn has_room(output: [List<u8>], target: Layout, start: Int, count: Int) -> Bool {
  end = start + count * target.bytes_per_frame()
  0 <= start <= end
    and output.size == target.buffer_count()
    and every buffer in output { end <= buffer.size }
}

// Whether the output has a block's frames, from byte `start` of each buffer on.
pub spec fn has_block(
  output: [List<u8>],
  block: [[u8]],
  source: Layout,
  target: Layout,
  start: Int,
  count: Int,
) -> Bool {
  end = start + count * target.bytes_per_frame()
  has_room(output, target, start, count) and every channel in 0..target.speakers.size {
    written = output[buffer_of(target, channel)][start..end]
    has_channel(written, block, source, target, count, channel)
  }
}

// A buffer with one channel is a run of samples.
pub proof fn read_row(buffer: [u8], layout: Layout, frame: Int, channel: Int) {
  require layout.buffer_count() == layout.speakers.size, 0 <= channel < layout.speakers.size

  claim sample_in(buffer, layout, frame, channel)
    == word_at(buffer, frame * layout.format.size, layout.format)
}

// An interleaved buffer is a run of samples too, and a grid with a row for each frame.
pub proof fn read_frame(buffer: [u8], layout: Layout, frame: Int, channel: Int) {
  require layout.arrangement == :interleaved

  spec format = layout.format
  spec word = sample_in(buffer, layout, frame, channel)

  claim word == word_at(buffer, (frame * layout.speakers.size + channel) * format.size, format)
  claim word == word_in(buffer, layout.bytes_per_frame(), frame, channel * format.size, format)
}

// A frame's samples depend only on its own bytes, wherever those are.
pub proof fn frame_is_its_bytes(
  a: [u8],
  b: [u8],
  layout: Layout,
  frame_a: Int,
  frame_b: Int,
  channel: Int,
) {
  spec step = layout.bytes_per_frame()

  require 0 <= channel < layout.speakers.size
  require every i in 0..step {
    byte_at(a, frame_a * step + i) == byte_at(b, frame_b * step + i)
  }

  claim sample_in(a, layout, frame_a, channel) == sample_in(b, layout, frame_b, channel)
}

pub proof fn read_in_block(
  buffer: [u8],
  block: [u8],
  layout: Layout,
  first: Int,
  count: Int,
  frame: Int,
  channel: Int,
) {
  spec step = layout.bytes_per_frame()

  require 0 <= channel < layout.speakers.size, 0 <= frame < count
  require 0 <= first * step <= first * step + count * step <= buffer.size
  require block == buffer[first * step..first * step + count * step]

  claim sample_in(block, layout, frame, channel)
    == sample_in(buffer, layout, first + frame, channel)
}
