// Lemmas for the rules about what a converter plays.

part of proved

proof fn feed_is_played(call: Call, frame: Int, channel: Int) {
  require 0 <= frame, 0 <= channel < call.target.speakers.size, call.is_rendered(frame + 1)

  spec added = call.noise(frame, channel)

  claim call.played(frame, channel)
    == heard(call.feed(channel), call.input, call.source, call.target, frame, added)
}

// A sum stays within the total of its gains, and at safe level that's no more than its divisor.
proof fn safe_sum_is_in_scale(call: Call, frame: Int, channel: Int) {
  require call.mixing == :safe_level
  require every from in 0..call.source.speakers.size {
    sums.is_in_scale(call.sent(frame, from), call.source.format)
  }

  spec feed = call.feed(channel)

  claim if feed is :sum(terms, divisor) { call.sum(frame, terms, divisor).abs() <= 1.0 }

  feeds.safe_gains_fit(call.source, call.target, channel)
  if feed is :sum(terms, divisor) {
    rendered_sound.sum_is_bounded(terms, terms.size, call.input, call.source, frame)
    sum = rendered_sound.sum_of(terms, terms.size, call.input, call.source, frame)
    sums.quotient_is_in_scale(sum, feeds.total_gain(terms), divisor)
  }
}

proof fn frames_add_up(
  streams: [[u8]],
  late_streams: [[u8]],
  step: Int,
  frames: Int,
  early: Int,
  late: Int,
) {
  require step > 0, late_streams.size == streams.size
  require every index, stream in streams { late_streams[index].size == stream.size - early * step }
  require every stream in streams { frames * step <= stream.size }
  require any stream in streams { stream.size - frames * step < step }
  require every stream in late_streams { late * step <= stream.size }
  require any stream in late_streams { stream.size - late * step < step }

  claim frames == early + late
}

proof fn pieces_make_the_whole(
  whole: Call,
  early: Call,
  late: Call,
  early_frames: Int,
  late_frames: Int,
) {
  spec (source, target) = (whole.source, whole.target)
  spec used = early_frames * source.bytes_per_frame()
  spec frames = early_frames + late_frames

  require early_frames >= 0, late_frames >= 0, early.has_settings_of(whole)
  require late.has_settings_of(Call { ..whole, dithering: whole.dithering.after(early_frames) })
  require whole.input.size == early.input.size == late.input.size == source.buffer_count()
  require every index, stream in whole.input {
    0 <= used <= early.input[index].size <= stream.size
      and early.input[index] == stream[..early.input[index].size]
      and late.input[index] == stream[used..]
  }

  require whole.is_rendered(frames), early.is_rendered(early_frames), late.is_rendered(late_frames)

  claim is_joined(whole, early, late, early_frames, frames)

  prove every channel in 0..target.speakers.size {
    every frame in 0..frames {
      whole.played(frame, channel)
        == if frame < early_frames {
          early.played(frame, channel)
        } else {
          late.played(frame - early_frames, channel)
        }
    }
  } by {
    (piece, at) = if frame < early_frames { (early, frame) } else { (late, frame - early_frames) }
    prove every from in 0..source.speakers.size { whole.sent(frame, from) == piece.sent(at, from) }
    prove piece.dithering.after(at) == whole.dithering.after(frame)
    (feed, added) = (whole.feed(channel), whole.noise(frame, channel))
    only_terms_are_heard(feed, whole.input, piece.input, source, target, frame, at, added)
  }
}

proof fn sizes_agree(a: Int, b: Int, step: Int) {
  require step > 0, 0 <= a * step - b * step < step

  claim a == b
}

proof fn samples_come_back(there: Call, back: Call, frames: Int) {
  spec (source, wide) = (there.source, there.target)

  require source.format != :float32, wide.format != :float32, wide.format.holds(source.format)
  require every speaker in source.speakers { wide.speakers.has(speaker) }
  require back.source == wide, back.target == source, there.mixing == :off, back.mixing == :off
  require there.dithering == :off, back.dithering == :off or is_coarse(source.format)
  require there.input.size == source.buffer_count(), back.input.size == there.output.size
  require every index, buffer in there.output { back.input[index] == buffer }
  require there.is_rendered(frames), back.is_rendered(frames)

  claim is_kept(there.input, back.output, source, frames)

  rendered_sound.plain_is_sound(there.output, there.input, source, wide, :off, frames)
  prove every channel in 0..source.speakers.size {
    every frame in 0..frames {
      widened = sample.convert(there.sent(frame, channel), source.format, wide.format)
      back.played(frame, channel) == sample.convert(widened, wide.format, source.format)
    }
  } by {
    word = there.sent(frame, channel)
    if wide.channel_of(source.speakers[channel]) is some(other) {
      prove back.feed(channel) == :direct(other)
      prove back.sent(frame, other) == sample.convert(word, source.format, wide.format)
      if back.noise(frame, channel) is some(added) {
        widened_is_kept(word, source.format, wide.format, added)
      }
    }
  }

  prove every word: u32 {
    again =
      sample.convert(sample.convert(word, source.format, wide.format), wide.format, source.format)
    sample.level(again, source.format) == sample.level(word, source.format)
      and if sample.is_integer_sample(word, source.format) { again == word }
  } by {
    sample.widening_is_undone(word, source.format, wide.format)
  }
}
