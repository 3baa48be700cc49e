// Rules about several calls, proved of the real converter. Nothing has to call these functions.

import ./convert/converter { Converter, dithering_of }
import ./convert/dithering { Dither, Dithering, initial_dithering, is_coarse, is_near }
import ./convert/dithering { sample_stays_near, widened_is_kept }
import ./convert/feeds { feed_of }
import ./convert/rendered_sound { is_rendered, sent }
import ./convert/sample
import ./convert/sums
import ./convert/sound { buffer_of, sample_in }
import ./layouts/layout { Layout, Speaker }
import ./layouts/loss
import ./layouts/mixing { Mixing, mixes }

// Widening integer samples and narrowing them again gives back every frame, exactly as it was,
// whatever the wider layout's arrangement and order, and whichever speakers it adds, even with
// dither.
pub fn widening_is_undone(
  source: Layout,
  wide: Layout,
  dither: Dither,
  input: [[u8]],
) -> ProofOnly<Bool> {
  require input.size == source.buffer_count()
  require source.format != :float32, wide.format != :float32, wide.format.holds(source.format)
  require every speaker in source.speakers { wide.speakers.has(speaker) }

  claim result

  var there = Converter(source, wide, :off, dither), back = Converter(wide, source, :off, dither)
  var widened = List<List<u8>>(), output = List<List<u8>>()
  spec streams = there.streams(input)
  frames = there.convert(input, edit widened)
  spec returned = back.streams(widened.map(list => list[..]))
  spec dithering = dithering_of(back)
  frames_back = back.convert_lists(widened, edit output)

  proof rendered_sound.plain_is_sound(widened, streams, source, wide, :off, frames)
  proof sizes_agree(frames, frames_back, wide.bytes_per_frame())
  prove every channel in 0..source.speakers.size {
    every frame in 0..frames {
      is_kept(
        input[buffer_of(source, channel)],
        output[buffer_of(source, channel)],
        source,
        frame,
        channel,
      )
    }
  } by {
    sample_comes_back(
      source, wide, streams, widened, returned, output, dithering, frames, frame, channel,
    )
  }

  proof_only(
    frames_back == frames
      and (any buffer in input { buffer.size < (frames + 1) * source.bytes_per_frame() })
      and every channel in 0..source.speakers.size {
        every frame in 0..frames {
          is_kept(
            input[buffer_of(source, channel)],
            output[buffer_of(source, channel)],
            source,
            frame,
            channel,
          )
        }
      }
  )
}

// Every sample keeps its level. It keeps its bytes too, unless it's an int24_in_32 whose top byte
// doesn't repeat its sign.
spec fn is_kept(before: [u8], after: [u8], layout: Layout, frame: Int, channel: Int) -> Bool {
  word = sample_in(before, layout, frame, channel)
  back = sample_in(after, layout, frame, channel)
  sample.level(back, layout.format) == sample.level(word, layout.format)
    and if sample.is_integer_sample(word, layout.format) { back == word }
}

proof fn sizes_agree(a: Int, b: Int, step: Int) {
  require step > 0, 0 <= a * step - b * step < step

  claim a == b
}

proof fn sample_comes_back(
  source: Layout,
  wide: Layout,
  streams: [[u8]],
  widened: [List<u8>],
  returned: [[u8]],
  output: [List<u8>],
  dithering: Dithering,
  frames: Int,
  frame: Int,
  channel: Int,
) {
  require source.format != :float32, wide.format != :float32, wide.format.holds(source.format)
  require 0 <= frame < frames,
    0 <= channel < source.speakers.size,
    wide.speakers.has(source.speakers[channel])
  require streams.size == source.buffer_count(), returned.size == widened.size
  require every index, buffer in widened { returned[index] == buffer }
  require sound.has_sound(widened, streams, source, wide, frames)
  require is_rendered(output, returned, wide, source, :off, dithering, frames)
  require dithering == :off or is_coarse(source.format)

  claim is_kept(
    streams[buffer_of(source, channel)],
    output[buffer_of(source, channel)],
    source,
    frame,
    channel,
  )

  word = sample_in(streams[buffer_of(source, channel)], source, frame, channel)
  if wide.channel_of(source.speakers[channel]) is some(other) {
    sample.widening_is_undone(word, source.format, wide.format)
    prove feed_of(wide, source, :off, channel) == :direct(other)
    prove sent(returned, wide, frame, other) == sample.convert(word, source.format, wide.format)
    if dithering.after(frame).noise_of(source.speakers[channel]) is some(added) {
      widened_is_kept(word, source.format, wide.format, added)
    }
  }
}

// However a stream is cut, the same frames come out. Whatever was waiting, two calls give between
// them the frames that one call gives for both of their inputs, and leave the same bytes waiting.
pub fn cutting_changes_nothing(
  converter: Converter,
  first: [[u8]],
  second: [[u8]],
  both: [[u8]],
) -> ProofOnly<Bool> {
  require first.size == second.size == both.size == converter.buffer_count()
  proved require every index, buffer in both { buffer == first[index] + second[index] }

  claim result

  var cut = copy converter, whole = copy converter
  var early = List<List<u8>>(), late = List<List<u8>>(), output = List<List<u8>>()
  spec (source, target) = (converter.source(), converter.target())
  spec step = source.bytes_per_frame()
  spec early_streams = cut.streams(first)
  early_frames = cut.convert(first, edit early)
  spec late_streams = cut.streams(second)
  late_frames = cut.convert(second, edit late)
  spec streams = whole.streams(both)
  frames = whole.convert(both, edit output)

  prove every index, stream in streams { stream == early_streams[index] + second[index] }
  prove every index, stream in streams { late_streams[index] == stream[early_frames * step..] }
  proof frames_add_up(streams, late_streams, step, frames, early_frames, late_frames)
  prove every channel in 0..target.speakers.size {
    every frame in 0..frames {
      is_same_sample(output, early, late, target, early_frames, frame, channel)
    }
  } by {
    sample_is_in_one_piece(
      source,
      target,
      converter.mixing(),
      dithering_of(converter),
      streams,
      early_streams,
      late_streams,
      output,
      early,
      late,
      early_frames,
      late_frames,
      frame,
      channel,
    )
  }

  proof_only(
    frames == early_frames + late_frames
      and dithering_of(cut) == dithering_of(whole)
      and (every index in 0..both.size { cut.waiting()[index] == whole.waiting()[index] })
      and every channel in 0..target.speakers.size {
        every frame in 0..frames {
          is_same_sample(output, early, late, target, early_frames, frame, channel)
        }
      }
  )
}

// Whether the whole output has the sample that's at the same place in its two pieces.
spec fn is_same_sample(
  whole: [List<u8>],
  early: [List<u8>],
  late: [List<u8>],
  target: Layout,
  early_frames: Int,
  frame: Int,
  channel: Int,
) -> Bool {
  index = buffer_of(target, channel)
  0 <= index < min(whole.size, min(early.size, late.size))
    and sample_in(whole[index], target, frame, channel)
      == if frame < early_frames {
        sample_in(early[index], target, frame, channel)
      } else {
        sample_in(late[index], target, frame - early_frames, channel)
      }
}

proof fn frames_add_up(
  streams: [[u8]],
  late_streams: [[u8]],
  step: Int,
  frames: Int,
  early: Int,
  late: Int,
) {
  require step > 0, late_streams.size == streams.size
  require every index, stream in streams { late_streams[index].size == stream.size - early * step }
  require every stream in streams { frames * step <= stream.size }
  require any stream in streams { stream.size - frames * step < step }
  require every stream in late_streams { late * step <= stream.size }
  require any stream in late_streams { stream.size - late * step < step }

  claim frames == early + late
}

proof fn sample_is_in_one_piece(
  source: Layout,
  target: Layout,
  mixing: Mixing,
  dithering: Dithering,
  streams: [[u8]],
  early_streams: [[u8]],
  late_streams: [[u8]],
  output: [List<u8>],
  early: [List<u8>],
  late: [List<u8>],
  early_frames: Int,
  late_frames: Int,
  frame: Int,
  channel: Int,
) {
  spec step = source.bytes_per_frame()
  spec used = early_frames * step

  require streams.size == early_streams.size == late_streams.size == source.buffer_count()
  require every index, stream in streams {
    0 <= used <= early_streams[index].size <= stream.size
      and early_streams[index] == stream[..early_streams[index].size]
      and late_streams[index] == stream[used..]
  }

  require is_rendered(early, early_streams, source, target, mixing, dithering, early_frames)
  require is_rendered(
    late,
    late_streams,
    source,
    target,
    mixing,
    dithering.after(early_frames),
    late_frames,
  )
  require is_rendered(
    output,
    streams,
    source,
    target,
    mixing,
    dithering,
    early_frames + late_frames,
  )
  require early_frames >= 0,
    late_frames >= 0,
    0 <= frame < early_frames + late_frames,
    0 <= channel < target.speakers.size

  claim is_same_sample(output, early, late, target, early_frames, frame, channel)

  feed = feed_of(source, target, mixing, channel)
  (piece, at) = if frame < early_frames {
    (early_streams, frame)
  } else {
    (late_streams, frame - early_frames)
  }

  prove every from in 0..source.speakers.size {
    sent(streams, source, frame, from) == sent(piece, source, at, from)
  }

  prove dithering.after(early_frames).after(frame - early_frames) == dithering.after(frame)
  added = dithering.after(frame).noise_of(target.speakers[channel])
  rendered_sound.only_terms_are_heard(feed, streams, piece, source, target, frame, at, added)
}

// The rules of mixing. `is_rendered` is what each call of `convert` claims of its output.

// Whether the loss lets one of the target's speakers play one of the source's.
spec fn may_play(speaker: Speaker, from: Speaker, lost: loss.Loss) -> Bool {
  speaker == from or any mix in lost.mixed { mix.speaker == from and mix.into.has(speaker) }
}

// A speaker plays only its own channel and those that the loss says are mixed into it. Whatever
// else differs between two inputs, it plays the same.
pub proof fn nothing_else_is_heard(
  source: Layout,
  target: Layout,
  mixing: Mixing,
  dithering: Dithering,
  a: [[u8]],
  b: [[u8]],
  output_a: [List<u8>],
  output_b: [List<u8>],
  frame: Size,
  channel: Size,
) {
  spec index = buffer_of(target, channel)

  require channel < target.speakers.size
  require is_rendered(output_a, a, source, target, mixing, dithering, frame + 1)
  require is_rendered(output_b, b, source, target, mixing, dithering, frame + 1)
  require every from, speaker in source.speakers {
    if may_play(target.speakers[channel], speaker, loss.between(source, target, mixing)) {
      sent(a, source, frame, from) == sent(b, source, frame, from)
    }
  }

  claim sample_in(output_a[index], target, frame, channel)
    == sample_in(output_b[index], target, frame, channel)

  feed = feed_of(source, target, mixing, channel)
  feeds.terms_are_mixed(source, target, mixing, channel)
  added = dithering.after(frame).noise_of(target.speakers[channel])
  rendered_sound.only_terms_are_heard(feed, a, b, source, target, frame, frame, added)
}

// With no channel of its own, and none mixed into it, a speaker is silent, even with dither.
pub proof fn unfed_is_silent(
  source: Layout,
  target: Layout,
  mixing: Mixing,
  dithering: Dithering,
  input: [[u8]],
  output: [List<u8>],
  frame: Size,
  channel: Size,
) {
  require channel < target.speakers.size,
    is_rendered(output, input, source, target, mixing, dithering, frame + 1)
  require every speaker in source.speakers {
    not may_play(target.speakers[channel], speaker, loss.between(source, target, mixing))
  }

  claim sample_in(output[buffer_of(target, channel)], target, frame, channel)
    == sample.silent_word(target.format)
}

// Unless mixing is asked for and the device lacks a speaker, the loss is the one without mixing,
// and so is the sound. Without dither, every speaker has its own sample or silence.
pub proof fn needless_mixing_changes_nothing(
  source: Layout,
  target: Layout,
  mixing: Mixing,
  dithering: Dithering,
  input: [[u8]],
  output: [List<u8>],
  frames: Size,
) {
  require mixing == :off or every speaker in source.speakers { target.speakers.has(speaker) }
  require is_rendered(output, input, source, target, mixing, dithering, frames)

  claim loss.between(source, target, mixing) == loss.between(source, target, :off)
  claim is_rendered(output, input, source, target, :off, dithering, frames)
  claim if dithering == :off { sound.has_sound(output, input, source, target, frames) }

  prove mixes(source, target, mixing).is_empty()
}

// If an integer device's loss reports no rounding, every gain that's really applied is 1.
pub proof fn rounded_gains_are_reported(
  source: Layout,
  target: Layout,
  mixing: Mixing,
  channel: Size,
) {
  require target.format != :float32, loss.between(source, target, mixing).rounding is none

  claim if feed_of(source, target, mixing, channel) is :sum(terms, divisor) {
    every term in terms { term.gain == divisor }
  }
}

// At safe level, sound within full scale stays within full scale. Integers can't do otherwise, and
// floats have no dither.
pub proof fn safe_level_stays_in_scale(
  source: Layout,
  target: Layout,
  input: [[u8]],
  output: [List<u8>],
  frame: Size,
  channel: Size,
) {
  require target.format == :float32, channel < target.speakers.size
  require is_rendered(output, input, source, target, :safe_level, :off, frame + 1)
  require every from in 0..source.speakers.size {
    sums.is_in_scale(sent(input, source, frame, from), source.format)
  }

  claim F32.from_bits(sample_in(output[buffer_of(target, channel)], target, frame, channel)).abs()
    <= 1.0

  feed = feed_of(source, target, :safe_level, channel)
  prove sample_in(output[buffer_of(target, channel)], target, frame, channel)
    == rendered_sound.heard(feed, input, source, target, frame, none)

  // A sum stays within the total of its gains, and that's no more than its divisor.
  feeds.safe_gains_fit(source, target, channel)
  if feed is :sum(terms, divisor) {
    prove every term in terms { feed.has(term.channel) }
    rendered_sound.sum_is_bounded(terms, terms.size, input, source, frame)
    sum = rendered_sound.sum_of(terms, terms.size, input, source, frame)
    sums.quotient_is_in_scale(sum, feeds.total_gain(terms), divisor)
  }
}

// The rules of dither.

// Dither leaves every sample within a step and a half of its value before rounding, which for a mix
// is its sum, and never wraps one around.
pub proof fn dither_stays_near(
  source: Layout,
  target: Layout,
  mixing: Mixing,
  dithering: Dithering,
  input: [[u8]],
  output: [List<u8>],
  frame: Size,
  channel: Size,
) {
  require dithering != :off, is_coarse(target.format), channel < target.speakers.size
  require is_rendered(output, input, source, target, mixing, dithering, frame + 1)

  spec feed = feed_of(source, target, mixing, channel)
  spec played = sample_in(output[buffer_of(target, channel)], target, frame, channel)

  claim match feed {
    :silent => played == sample.silent_word(target.format)
    :direct(from) => is_near(sent(input, source, frame, from), source.format, played, target.format)
    :sum(terms, divisor) => {
      sum = sums.divided(rendered_sound.sum_of(terms, terms.size, input, source, frame), divisor)
      is_near(sum.bits(), :float32, played, target.format)
    }
  }

  added = dithering.after(frame).noise_of(target.speakers[channel]) else return
  prove played == rendered_sound.heard(feed, input, source, target, frame, added)
  if feed is :direct(from) {
    sample_stays_near(
      sent(input, source, frame, from),
      source.format,
      target.format,
      added,
      is_sum: false,
    )
  }

  if feed is :sum(terms, divisor) {
    sum = sums.divided(rendered_sound.sum_of(terms, terms.size, input, source, frame), divisor)
    sample_stays_near(sum.bits(), :float32, target.format, added, is_sum: true)
  }
}

// Without mixing, two converters with the same formats dither a speaker's sample alike, whichever
// channels it's in and whatever other speakers they have.
pub proof fn noise_follows_the_speaker(
  a: Played,
  b: Played,
  speaker: Speaker,
  dithering: Dithering,
  frame: Size,
) {
  require a.source.format == b.source.format, a.target.format == b.target.format
  require a.has_speaker(speaker, dithering, frame), b.has_speaker(speaker, dithering, frame)
  require sent(a.input, a.source, frame, a.from) == sent(b.input, b.source, frame, b.from)

  claim sample_in(a.output[buffer_of(a.target, a.channel)], a.target, frame, a.channel)
    == sample_in(b.output[buffer_of(b.target, b.channel)], b.target, frame, b.channel)
}

// A call of a converter, with one of its source's channels and one of its target's.
pub spec data Played {
  source: Layout,
  target: Layout,
  input: [[u8]],
  output: [List<u8>],
  from: Int,
  channel: Int,
}

// Whether both channels are this speaker's, and the call has converted this frame.
spec fn Played.has_speaker(self, speaker: Speaker, dithering: Dithering, frame: Int) -> Bool {
  @source.channel_of(speaker) == @from
    and @target.channel_of(speaker) == @channel
    and is_rendered(@output, @input, @source, @target, :off, dithering, frame + 1)
}

// Whatever a converter has played, after a reset it gives what a new one with its settings does.
pub fn reset_is_like_new(
  converter: Converter,
  source: Layout,
  target: Layout,
  mixing: Mixing,
  dither: Dither,
  input: [[u8]],
) -> ProofOnly<Bool> {
  require input.size == converter.buffer_count()
  proved require converter.source() == source,
    converter.target() == target,
    converter.mixing() == mixing
  proved require (dithering_of(converter) == :off)
    == (initial_dithering(source, target, mixing, dither) == :off)

  claim result

  var used = copy converter, fresh = Converter(source, target, mixing, dither)
  var again = List<List<u8>>(), output = List<List<u8>>()
  used.reset()
  spec streams = fresh.streams(input)
  prove used.streams(input) == streams
  frames_again = used.convert(input, edit again)
  frames = fresh.convert(input, edit output)
  proof frames_add_up(streams, streams, source.bytes_per_frame(), frames, 0, frames_again)

  proof_only(
    frames_again == frames
      and dithering_of(used) == dithering_of(fresh)
      and every channel in 0..target.speakers.size {
        every frame in 0..frames {
          sample_in(again[buffer_of(target, channel)], target, frame, channel)
            == sample_in(output[buffer_of(target, channel)], target, frame, channel)
        }
      }
  )
}
