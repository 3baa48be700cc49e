// The rules about what a converter plays, proved of the real one. Nothing has to call these
// functions. The terms that they use come last, and their lemmas are in proofs/proved.stet.

part proofs/proved

import ./convert/converter { Converter, dithering_of }
import ./convert/dithering { Dither, Dithering, initial_dithering, is_coarse, is_near }
import ./convert/dithering { sample_stays_near, widened_is_kept }
import ./convert/feeds { Feed, Term, feed_of }
import ./convert/noise { Noise }
import ./convert/rendered_sound { heard, only_terms_are_heard }
import ./convert/sample
import ./convert/sound { buffer_of, has_sound, sample_in }
import ./convert/sums
import ./layouts/layout { Layout, Speaker }
import ./layouts/loss { Loss }
import ./layouts/mixing { Divisor, Mixing, mixes }

// One call of a converter: its settings as the call began, the bytes that were waiting or passed
// in, and the bytes that came out.
pub spec data Call {
  source: Layout,
  target: Layout,
  mixing: Mixing,
  dithering: Dithering,
  input: [[u8]],
  output: [List<u8>],
}

// This is what each call of `convert` claims of the frames that it counts.
spec fn Call.is_rendered(self, frames: Int) -> Bool {
  rendered_sound.is_rendered(@output, @input, @source, @target, @mixing, @dithering, frames)
}

// The rules of mixing, in one call.

// A speaker plays only its own channel and those that the loss says are mixed into it. Whatever
// else differs between two inputs, it plays the same.
pub proof fn nothing_else_is_heard(a: Call, b: Call, frame: Size, channel: Size) {
  require a.has_settings_of(b), channel < a.target.speakers.size
  require a.is_rendered(frame + 1), b.is_rendered(frame + 1)
  require every from, speaker in a.source.speakers {
    if may_play(a.target.speakers[channel], speaker, a.loss()) {
      a.sent(frame, from) == b.sent(frame, from)
    }
  }

  claim a.played(frame, channel) == b.played(frame, channel)

  feeds.terms_are_mixed(a.source, a.target, a.mixing, channel)
  added = a.noise(frame, channel)
  only_terms_are_heard(a.feed(channel), a.input, b.input, a.source, a.target, frame, frame, added)
}

// With no channel of its own, and none mixed into it, a speaker is silent, even with dither.
pub proof fn unfed_is_silent(call: Call, frame: Size, channel: Size) {
  require channel < call.target.speakers.size, call.is_rendered(frame + 1)
  require every speaker in call.source.speakers {
    not may_play(call.target.speakers[channel], speaker, call.loss())
  }

  claim call.played(frame, channel) == sample.silent_word(call.target.format)
}

// Unless mixing is asked for and the device lacks a speaker, the loss is the one without mixing,
// and so is the sound. Without dither, every speaker has its own sample or silence.
pub proof fn needless_mixing_changes_nothing(call: Call, frames: Size) {
  spec unmixed = Call { ..call, mixing: :off }

  require call.is_rendered(frames)
  require call.mixing == :off
    or every speaker in call.source.speakers { call.target.speakers.has(speaker) }

  claim call.loss() == unmixed.loss()
  claim unmixed.is_rendered(frames)
  claim if call.dithering == :off {
    has_sound(call.output, call.input, call.source, call.target, frames)
  }

  prove mixes(call.source, call.target, call.mixing).is_empty()
}

// If an integer device's loss reports no rounding, every gain that's really applied is 1.
pub proof fn rounded_gains_are_reported(call: Call, channel: Size) {
  require call.target.format != :float32, call.loss().rounding is none

  claim if call.feed(channel) is :sum(terms, divisor) {
    every term in terms { term.gain == divisor }
  }
}

// At safe level, sound within full scale stays within full scale. Integers can't do otherwise, and
// floats have no dither.
pub proof fn safe_level_stays_in_scale(call: Call, frame: Size, channel: Size) {
  require call.mixing == :safe_level, call.target.format == :float32, call.dithering == :off
  require channel < call.target.speakers.size, call.is_rendered(frame + 1)
  require every from in 0..call.source.speakers.size {
    sums.is_in_scale(call.sent(frame, from), call.source.format)
  }

  claim F32.from_bits(call.played(frame, channel)).abs() <= 1.0

  feed_is_played(call, frame, channel)
  safe_sum_is_in_scale(call, frame, channel)
}

// The rules of dither, in one call.

// Dither leaves every sample within a step and a half of its value before rounding, which for a mix
// is its sum, and never wraps one around.
pub proof fn dither_stays_near(call: Call, frame: Size, channel: Size) {
  spec (from, to) = (call.source.format, call.target.format)
  spec played = call.played(frame, channel)

  require call.dithering != :off, is_coarse(to)
  require channel < call.target.speakers.size, call.is_rendered(frame + 1)

  claim match call.feed(channel) {
    :silent => played == sample.silent_word(to)
    :direct(own) => is_near(call.sent(frame, own), from, played, to)
    :sum(terms, divisor) => is_near(call.sum(frame, terms, divisor).bits(), :float32, played, to)
  }

  feed_is_played(call, frame, channel)
  added = call.noise(frame, channel) else return
  if call.feed(channel) is :direct(own) {
    sample_stays_near(call.sent(frame, own), from, to, added, is_sum: false)
  }

  if call.feed(channel) is :sum(terms, divisor) {
    sample_stays_near(call.sum(frame, terms, divisor).bits(), :float32, to, added, is_sum: true)
  }
}

// Without mixing, two converters with the same formats dither a speaker's sample alike, whichever
// channels it's in and whatever other speakers they have.
pub proof fn noise_follows_the_speaker(a: Call, b: Call, speaker: Speaker, frame: Size) {
  spec (from_a, from_b) = (a.source.channel_of(speaker), b.source.channel_of(speaker))
  spec (to_a, to_b) = (a.target.channel_of(speaker), b.target.channel_of(speaker))

  require a.mixing == :off, b.mixing == :off, a.dithering == b.dithering
  require a.source.format == b.source.format, a.target.format == b.target.format
  require a.is_rendered(frame + 1), b.is_rendered(frame + 1)
  require from_a is some(i) and from_b is some(j) and a.sent(frame, i) == b.sent(frame, j)

  claim if to_a is some(i) and to_b is some(j) { a.played(frame, i) == b.played(frame, j) }
}

// The rules about several calls.

// However a stream is cut, the same frames come out. Whatever was waiting, two calls give between
// them the frames that one call gives for both of their inputs, and leave the same bytes waiting.
pub fn cutting_changes_nothing(
  converter: Converter,
  first: [[u8]],
  second: [[u8]],
  both: [[u8]],
) -> ProofOnly<Bool> {
  require first.size == second.size == both.size == converter.buffer_count()
  proved require every index, buffer in both { buffer == first[index] + second[index] }

  claim result

  var cut = copy converter, uncut = copy converter
  var early_output = List<List<u8>>(), late_output = List<List<u8>>(), output = List<List<u8>>()
  early_frames = cut.convert(first, edit early_output)
  spec halfway = cut
  late_frames = cut.convert(second, edit late_output)
  frames = uncut.convert(both, edit output)

  spec early = call_of(converter, first, early_output)
  spec late = call_of(halfway, second, late_output)
  spec whole = call_of(converter, both, output)
  spec step = whole.source.bytes_per_frame()
  prove every index, stream in whole.input { stream == early.input[index] + second[index] }
  prove every index, stream in whole.input { late.input[index] == stream[early_frames * step..] }
  proof frames_add_up(whole.input, late.input, step, frames, early_frames, late_frames)
  proof pieces_make_the_whole(whole, early, late, early_frames, late_frames)

  proof_only(
    frames == early_frames + late_frames
      and is_joined(whole, early, late, early_frames, frames)
      and dithering_of(cut) == dithering_of(uncut)
      and every index in 0..both.size { cut.waiting()[index] == uncut.waiting()[index] }
  )
}

// Whatever a converter has played, after a reset it gives what a new one with its settings does.
pub fn reset_is_like_new(
  converter: Converter,
  source: Layout,
  target: Layout,
  mixing: Mixing,
  dither: Dither,
  input: [[u8]],
) -> ProofOnly<Bool> {
  require input.size == converter.buffer_count()
  proved require converter.source() == source,
    converter.target() == target,
    converter.mixing() == mixing
  proved require (dithering_of(converter) == :off)
    == (initial_dithering(source, target, mixing, dither) == :off)

  claim result

  var used = copy converter, fresh = Converter(source, target, mixing, dither)
  var again = List<List<u8>>(), output = List<List<u8>>()
  used.reset()
  spec streams = fresh.streams(input)
  prove used.streams(input) == streams
  frames_again = used.convert(input, edit again)
  frames = fresh.convert(input, edit output)
  proof frames_add_up(streams, streams, source.bytes_per_frame(), frames, 0, frames_again)

  proof_only(
    frames_again == frames
      and dithering_of(used) == dithering_of(fresh)
      and every channel in 0..target.speakers.size {
        every frame in 0..frames {
          sample_in(again[buffer_of(target, channel)], target, frame, channel)
            == sample_in(output[buffer_of(target, channel)], target, frame, channel)
        }
      }
  )
}

// Widening integer samples and narrowing them again gives back every frame, exactly as it was,
// whatever the wider layout's arrangement and order, and whichever speakers it adds, even with
// dither.
pub fn widening_is_undone(
  source: Layout,
  wide: Layout,
  dither: Dither,
  input: [[u8]],
) -> ProofOnly<Bool> {
  require input.size == source.buffer_count()
  require source.format != :float32, wide.format != :float32, wide.format.holds(source.format)
  require every speaker in source.speakers { wide.speakers.has(speaker) }

  claim result

  var widener = Converter(source, wide, :off, dither)
  var narrower = Converter(wide, source, :off, dither)
  spec (new_widener, new_narrower) = (widener, narrower)
  var widened = List<List<u8>>(), output = List<List<u8>>()
  frames = widener.convert(input, edit widened)
  frames_back = narrower.convert_lists(widened, edit output)

  spec there = call_of(new_widener, input, widened)
  spec back = call_of(new_narrower, widened.map(list => list[..]), output)
  proof sizes_agree(frames, frames_back, wide.bytes_per_frame())
  proof samples_come_back(there, back, frames)

  proof_only(
    frames_back == frames
      and (any buffer in input { buffer.size < (frames + 1) * source.bytes_per_frame() })
      and is_kept(input, output, source, frames)
  )
}

// The rules above are written in these terms.

// The call that took this input and gave this output, given the converter as it was before.
spec fn call_of(converter: Converter, input: [[u8]], output: [List<u8>]) -> Call {
  Call {
    source: converter.source(),
    target: converter.target(),
    mixing: converter.mixing(),
    dithering: dithering_of(converter),
    input: converter.streams(input),
    output,
  }
}

spec fn Call.has_settings_of(self, other: Call) -> Bool {
  @source == other.source
    and @target == other.target
    and @mixing == other.mixing
    and @dithering == other.dithering
}

spec fn Call.loss(self) -> Loss { loss.between(@source, @target, @mixing) }

// The sample that went in on one of the source's channels.
spec fn Call.sent(self, frame: Int, channel: Int) -> u32 {
  rendered_sound.sent(@input, @source, frame, channel)
}

// The sample that came out on one of the target's channels.
spec fn Call.played(self, frame: Int, channel: Int) -> u32 {
  require 0 <= buffer_of(@target, channel) < @output.size

  sample_in(@output[buffer_of(@target, channel)], @target, frame, channel)
}

spec fn Call.feed(self, channel: Int) -> Feed { feed_of(@source, @target, @mixing, channel) }

spec fn Call.noise(self, frame: Int, channel: Int) -> Noise? {
  @dithering.after(frame).noise_of(try @target.speakers.get(channel))
}

// A mix, after any lowering and before it's rounded.
spec fn Call.sum(self, frame: Int, terms: [Term], divisor: Divisor) -> F32 {
  sums.divided(rendered_sound.sum_of(terms, terms.size, @input, @source, frame), divisor)
}

// Whether the loss lets one of the target's speakers play one of the source's.
spec fn may_play(speaker: Speaker, from: Speaker, lost: Loss) -> Bool {
  speaker == from or any mix in lost.mixed { mix.speaker == from and mix.into.has(speaker) }
}

// Whether one call played the frames of an early call, and then those of a late one.
spec fn is_joined(whole: Call, early: Call, late: Call, early_frames: Int, frames: Int) -> Bool {
  [whole, early, late].all(call => call.output.size == call.target.buffer_count())
    and early.target == whole.target
    and late.target == whole.target
    and every channel in 0..whole.target.speakers.size {
      every frame in 0..frames {
        whole.played(frame, channel)
          == if frame < early_frames {
            early.played(frame, channel)
          } else {
            late.played(frame - early_frames, channel)
          }
      }
    }
}

// Whether every sample has kept its level. It keeps its bytes too, unless it's an int24_in_32 whose
// top byte doesn't repeat its sign.
spec fn is_kept(before: [[u8]], after: [List<u8>], layout: Layout, frames: Int) -> Bool {
  before.size == after.size == layout.buffer_count() and every channel in 0..layout.speakers.size {
    every frame in 0..frames {
      word = sample_in(before[buffer_of(layout, channel)], layout, frame, channel)
      back = sample_in(after[buffer_of(layout, channel)], layout, frame, channel)
      sample.level(back, layout.format) == sample.level(word, layout.format)
        and if sample.is_integer_sample(word, layout.format) { back == word }
    }
  }
}
