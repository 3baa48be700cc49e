// What it means for buffers to hold rendered sound, which is converted sound with any mixing and
// any dither. Claims are written in these terms.

import ../layouts/layout { Layout }
import ../layouts/mixing { Mixing, mixes }
import ./dithering { Dithering, converted }
import ./feeds { Feed, Term }
import ./noise { Noise }
import ./sample
import ./sound { buffer_of, has_room, has_sound, sample_in }
import ./sums

// One of the source's samples.
pub spec fn sent(input: [[u8]], source: Layout, frame: Int, channel: Int) -> u32 {
  sample_in(input.get(buffer_of(source, channel)) else [], source, frame, channel)
}

// The sum of the first `count` terms in a frame.
pub spec fn sum_of(terms: [Term], count: Int, input: [[u8]], source: Layout, frame: Int) -> F64 {
  decreases count

  if count <= 0 or count > terms.size { return 0.0 }
  term = terms[count - 1]
  before = sum_of(terms, count - 1, input, source, frame)
  sums.plus(before, sent(input, source, frame, term.channel), source.format, term.gain)
}

// What a channel with this feed should play in a frame.
pub spec fn heard(
  feed: Feed,
  input: [[u8]],
  source: Layout,
  target: Layout,
  frame: Int,
  noise: Noise?,
) -> u32 {
  opaque

  match feed {
    :silent => sample.silent_word(target.format)
    :direct(channel) => converted(
      sent(input, source, frame, channel),
      source.format,
      target.format,
      noise,
      is_sum: false,
    )
    :sum(terms, divisor) => converted(
      sums.divided(sum_of(terms, terms.size, input, source, frame), divisor).bits(),
      :float32,
      target.format,
      noise,
      is_sum: true,
    )
  }
}

// Whether a buffer starts with `count` frames of what this channel should play.
pub spec fn has_feed(
  buffer: [u8],
  feed: Feed,
  input: [[u8]],
  source: Layout,
  target: Layout,
  dithering: Dithering,
  count: Int,
  channel: Int,
) -> Bool {
  speaker = target.speakers.get(channel) else return false
  every frame in 0..count {
    noise = dithering.after(frame).noise_of(speaker)
    sample_in(buffer, target, frame, channel) == heard(feed, input, source, target, frame, noise)
  }
}

// Whether the output is the target's buffers, with the first `count` frames of the input's sound.
pub spec fn is_rendered(
  output: [List<u8>],
  input: [[u8]],
  source: Layout,
  target: Layout,
  mixing: Mixing,
  dithering: Dithering,
  count: Int,
) -> Bool {
  output.size == target.buffer_count() and every channel in 0..target.speakers.size {
    feed = feeds.feed_of(source, target, mixing, channel)
    has_feed(
      output[buffer_of(target, channel)],
      feed,
      input,
      source,
      target,
      dithering,
      count,
      channel,
    )
  }
}

// Whether the output has a block's frames, from byte `start` of each buffer on.
pub spec fn is_block_rendered(
  output: [List<u8>],
  block: [[u8]],
  source: Layout,
  target: Layout,
  mixing: Mixing,
  dithering: Dithering,
  start: Int,
  count: Int,
) -> Bool {
  end = start + count * target.bytes_per_frame()
  has_room(output, target, start, count) and every channel in 0..target.speakers.size {
    feed = feeds.feed_of(source, target, mixing, channel)
    written = output[buffer_of(target, channel)][start..end]
    has_feed(written, feed, block, source, target, dithering, count, channel)
  }
}

// If nothing is mixed or dithered, every speaker plays its own channel, or is silent.
pub proof fn plain_is_sound(
  output: [List<u8>],
  input: [[u8]],
  source: Layout,
  target: Layout,
  mixing: Mixing,
  count: Int,
) {
  require mixes(source, target, mixing).is_empty(),
    is_rendered(output, input, source, target, mixing, :off, count)

  claim has_sound(output, input, source, target, count)
}

// A feed's sample depends only on the source's samples that it names, in that one frame, and on
// its noise.
pub proof fn only_terms_are_heard(
  feed: Feed,
  a: [[u8]],
  b: [[u8]],
  source: Layout,
  target: Layout,
  frame_a: Int,
  frame_b: Int,
  noise: Noise?,
) {
  require every channel: Size {
    if feed.has(channel) {
      sent(a, source, frame_a, channel) == sent(b, source, frame_b, channel)
    }
  }

  claim heard(feed, a, source, target, frame_a, noise)
    == heard(feed, b, source, target, frame_b, noise)

  if feed is :sum(terms, _) {
    sums_agree(terms, terms.size, a, b, source, frame_a, frame_b)
  }
}

proof fn sums_agree(
  terms: [Term],
  count: Int,
  a: [[u8]],
  b: [[u8]],
  source: Layout,
  frame_a: Int,
  frame_b: Int,
) {
  require every term in terms {
    sent(a, source, frame_a, term.channel) == sent(b, source, frame_b, term.channel)
  }

  decreases count

  claim identical(
    sum_of(terms, count, a, source, frame_a),
    sum_of(terms, count, b, source, frame_b),
  )

  if count > 0 { sums_agree(terms, count - 1, a, b, source, frame_a, frame_b) }
}

pub proof fn sum_is_bounded(terms: [Term], count: Int, input: [[u8]], source: Layout, frame: Int) {
  require 0 <= count <= terms.size <= 1 << 20
  require every term in terms {
    sums.is_in_scale(sent(input, source, frame, term.channel), source.format)
  }

  decreases count

  spec total = feeds.total_gain(terms[..count])

  claim total <= count * 1_000_000_000_000
  claim sums.is_within(sum_of(terms, count, input, source, frame), total)

  if count > 0 {
    sum_is_bounded(terms, count - 1, input, source, frame)
    term = terms[count - 1]
    sums.term_is_bounded(
      sum_of(terms, count - 1, input, source, frame),
      feeds.total_gain(terms[..count - 1]),
      sent(input, source, frame, term.channel),
      source.format,
      term.gain,
    )
  }
}
