// Works out what a change of layout loses, and chooses the offer that loses the least.

import ./format { Format }
import ./layout { Layout, Speaker }
import ./mixing { Mix, Mixing, Total, divisor_for, mix_of, mixes, overload }

pub data Loss {
  // The source's speakers that aren't played at all, in the source's order.
  dropped: List<Speaker>,
  // None unless something is played in a format that can't hold every sample of the source's, or as
  // integers at a gain other than 1.
  rounding: Rounding?,
  // The source's speakers that others play in their place, in the source's order.
  mixed: List<Mix> = [],
  // None unless safe level had to lower the sound.
  lowering: Lowering? = none,
  // Whether a mix of sound that's within full scale can be clipped.
  can_clip: Bool = false,
}

// Every gain, in every channel, is divided by this.
pub data Lowering { divisor: Total }

pub fn Lowering.decibels(self) -> F64 { 20.0 * F64(@divisor).log10() }

// If the target's format holds every sample of the source's, it's only the mixes that are rounded.
pub data Rounding { source: Format, target: Format }

pub fn Loss.is_lossless(self) -> Bool {
  @dropped.is_empty() and @mixed.is_empty() and @rounding is none
}

pub Loss is Shown {
  fn text(self) -> Text {
    var parts = List<Text>()
    if not @dropped.is_empty() {
      parts.push("the device has no channel for {@dropped.map(speaker => "{speaker}").join(", ")}")
    }

    for mix in @mixed {
      parts.push("{mix.speaker} is mixed into {mix.into.map(other => "{other}").join(" and ")}")
    }

    if @lowering is some(lowering) {
      parts.push("the level is lowered by {lowering.decibels().to_fixed(1)} dB")
    }

    if @can_clip { parts.push("loud mixes are clipped") }
    if @rounding is some(rounding) {
      what = if rounding.target.holds(rounding.source) {
        "mixes"
      } else {
        "{rounding.source} samples"
      }

      parts.push("{what} are rounded to {rounding.target}")
      if rounding.source == :float32 { parts.push("any beyond full scale are clipped") }
    }

    if parts.is_empty() { "nothing is lost" } else { parts.join("; ") }
  }
}

pub fn between(source: Layout, target: Layout, mixing: Mixing = :off) -> Loss {
  claim describes(result, source, target, mixing)
  claim result.is_lossless() == keeps_everything(source, target)

  mixed = mixes(source, target, mixing)
  dropped = dropped_speakers(source, target, mixed)
  lowering = lowering_for(source, mixed, mixing)

  is_played = dropped.size < source.speakers.size
  is_scaled = lowering is not none or mixed.any(mix => mix.gain != 1)

  // These shorten the search, which an importer that relies on the claims has to repeat.
  prove every mix in mixed {
    source.speakers.has(mix.speaker) and mix_of(mix.speaker, target) == mix
  }

  prove dropped == source.speakers.filter(speaker => is_dropped(speaker, target, mixing))
  prove is_played == any speaker in source.speakers { not is_dropped(speaker, target, mixing) }
  prove if lowering is some(lowered) { not mixed.is_empty() and mixed[0].gain != lowered.divisor }

  Loss {
    rounding: rounding_for(source.format, target.format, is_played, is_scaled),
    can_clip: can_clip(source, target, mixed, mixing),
    dropped,
    mixed,
    lowering,
  }
}

fn dropped_speakers(source: Layout, target: Layout, mixed: [Mix]) -> List<Speaker> {
  kept = Set.of(target.speakers)
  source.speakers.filter(
    speaker => not kept.has(speaker) and not mixed.any(mix => mix.speaker == speaker)
  )
}

fn lowering_for(source: Layout, mixed: [Mix], mixing: Mixing) -> Lowering? {
  claim result?.divisor == if mixing == :safe_level { overload(source, mixed) } else { none }

  divisor = divisor_for(source, mixed, mixing)
  if divisor > 1 { Lowering { divisor } } else { none }
}

// `is_played` says that some speaker is played, and `is_scaled` that one has a gain other than 1.
fn rounding_for(source: Format, target: Format, is_played: Bool, is_scaled: Bool) -> Rounding? {
  is_rounded = is_played and not target.holds(source) or is_scaled and target != :float32
  if is_rounded { Rounding { source, target } } else { none }
}

// Floats can go beyond full scale, so only integers are clipped.
fn can_clip(source: Layout, target: Layout, mixed: [Mix], mixing: Mixing) -> Bool {
  mixing == :full_level and target.format != :float32 and overload(source, mixed) is not none
}

// The number is the offer's position in the list.
pub type Choice = lossless(Size) | lossy(Size, Loss)

pub fn Choice.index(self) -> Size {
  match self {
    :lossless(index) | :lossy(index, _) => index
  }
}

// Returns none only if there are no offers.
pub fn choose(source: Layout, offers: [Layout], mixing: Mixing = :off) -> Choice? {
  claim (result is none) == offers.is_empty()
  claim if result is some(choice) {
    choice.index() < offers.size and every offer in offers {
      not loses_less(source, offer, offers[choice.index()], mixing)
    }
  }

  // A lossless layout is chosen whenever one is offered, and nothing else is called lossless.
  claim if any offer in offers { keeps_everything(source, offer) } { result is some(:lossless(_)) }
  claim if result is some(:lossless(index)) { keeps_everything(source, offers[index]) }
  claim if result is some(:lossy(index, loss)) { loss == between(source, offers[index], mixing) }

  index = try offers.find_min_by(offer => rank(source, offer, mixing).key())
  loss = between(source, offers[index], mixing)
  if loss.is_lossless() { :lossless(index) } else { :lossy(index, loss) }
}

// What offers are compared by, from what matters most to what matters least.
data Rank {
  dropped_speakers: Size,
  mixed_speakers: Size,
  // The channels that have a source. Without mixing it's left at 0, since offers that drop as many
  // speakers then have as many of those.
  fed_channels: Size,
  // The precision that samples are rounded to, or `unrounded`.
  precision: Int,
  // These two aren't losses. They break ties, in favor of the offer that's most like the source.
  channels: Size,
  changes: Int,
}

// An offer that rounds nothing beats one that rounds to any format, even the most precise.
const unrounded = Format.int32.precision + 1

// The best offer has the lowest key, so the numbers that should be high are negated.
fn Rank.key(self) -> (Int, Int, Int, Int, Int, Int) {
  (@dropped_speakers, @mixed_speakers, -@fed_channels, -@precision, @channels, @changes)
}

fn rank(source: Layout, offer: Layout, mixing: Mixing) -> Rank {
  spec mixed = mixes(source, offer, mixing)
  spec has_every_speaker = result.dropped_speakers == 0 and result.mixed_speakers == 0

  claim result.dropped_speakers
    == source.speakers.count(speaker => is_dropped(speaker, offer, mixing))

  claim result.mixed_speakers == mixed.size
  claim result.fed_channels
    == if mixing == :off {
      0
    } else {
      offer.speakers.count(speaker => is_fed(speaker, source, mixed))
    }

  claim result.precision
    == if rounds(source, offer, mixing) { offer.format.precision } else { unrounded }

  claim keeps_everything(source, offer) == (has_every_speaker and result.precision == unrounded)
  claim if has_every_speaker and mixing != :off { result.fed_channels == source.speakers.size } by {
    own_channels_are_fed(source, offer)
  }

  loss = between(source, offer, mixing)
  Rank {
    dropped_speakers: loss.dropped.size,
    mixed_speakers: loss.mixed.size,
    fed_channels: if mixing == :off { 0 } else { count_fed(source, offer, loss.mixed) },
    precision: if loss.rounding is none { unrounded } else { offer.format.precision },
    channels: offer.speakers.size,
    changes: Int(offer.format != source.format)
      + Int(offer.arrangement != source.arrangement)
      + Int(offer.speakers != source.speakers),
  }
}

// The number of the target's channels that have a source.
fn count_fed(source: Layout, target: Layout, mixed: [Mix]) -> Size {
  claim result == target.speakers.count(speaker => is_fed(speaker, source, mixed))

  own = Set.of(source.speakers)
  target.speakers.count(speaker => own.has(speaker) or mixed.any(mix => mix.into.has(speaker)))
}

// So the number of channels with a source never ranks a lossy offer above a lossless one.
proof fn own_channels_are_fed(source: Layout, target: Layout) {
  require every speaker in source.speakers { target.speakers.has(speaker) }

  claim target.speakers.count(speaker => source.speakers.has(speaker)) == source.speakers.size

  fed = target.speakers.filter(speaker => source.speakers.has(speaker))
  pigeonhole(fed, speaker => speaker, source.speakers)
  pigeonhole(source.speakers, speaker => speaker, fed)
}

// The claims above are written in these terms.

// Whether a loss has exactly the speakers that are dropped and mixed, any change to their level,
// and any rounding that the target needs.
pub spec fn describes(loss: Loss, source: Layout, target: Layout, mixing: Mixing) -> Bool {
  total = overload(source, loss.mixed)
  loss.dropped == source.speakers.filter(speaker => is_dropped(speaker, target, mixing))
    and loss.mixed == mixes(source, target, mixing)
    and loss.can_clip == (mixing == :full_level and total is not none and target.format != :float32)
    and match loss.lowering {
      some(lowering) => mixing == :safe_level and total == lowering.divisor
      none => mixing != :safe_level or total is none
    }
    and match loss.rounding {
      some(rounding) => rounding == Rounding { source: source.format, target: target.format }
        and rounds(source, target, mixing)
      none => not rounds(source, target, mixing)
    }
}

spec fn is_mixed(speaker: Speaker, target: Layout, mixing: Mixing) -> Bool {
  mixing != :off and mix_of(speaker, target) is not none
}

spec fn is_dropped(speaker: Speaker, target: Layout, mixing: Mixing) -> Bool {
  not target.speakers.has(speaker) and not is_mixed(speaker, target, mixing)
}

pub spec fn is_fed(speaker: Speaker, source: Layout, mixed: [Mix]) -> Bool {
  source.speakers.has(speaker) or any mix in mixed { mix.into.has(speaker) }
}

// Whether the target plays any of the source's speakers in a format that can't hold its samples, or
// as integers at a gain other than 1, after any lowering.
spec fn rounds(source: Layout, target: Layout, mixing: Mixing) -> Bool {
  total = overload(source, mixes(source, target, mixing))
  divisor: Total = if mixing == :safe_level { total else 1 } else { 1 }
  any speaker in source.speakers {
    gain: Total = mix_of(speaker, target)?.gain else 1
    not is_dropped(speaker, target, mixing)
      and (not target.format.holds(source.format) or target.format != :float32 and gain != divisor)
  }
}

pub spec fn keeps_everything(source: Layout, offer: Layout) -> Bool {
  offer.format.holds(source.format)
    and every speaker in source.speakers { offer.speakers.has(speaker) }
}

// Whether a drops fewer speakers than b, or else mixes fewer, or else with mixing has more channels
// with a source, or else keeps samples better.
pub spec fn loses_less(source: Layout, a: Layout, b: Layout, mixing: Mixing) -> Bool {
  dropped_by_a = source.speakers.count(speaker => is_dropped(speaker, a, mixing))
  dropped_by_b = source.speakers.count(speaker => is_dropped(speaker, b, mixing))
  if dropped_by_a != dropped_by_b { return dropped_by_a < dropped_by_b }

  (mixed_by_a, mixed_by_b) = (mixes(source, a, mixing), mixes(source, b, mixing))
  if mixed_by_a.size != mixed_by_b.size { return mixed_by_a.size < mixed_by_b.size }

  fed_by_a = a.speakers.count(speaker => is_fed(speaker, source, mixed_by_a))
  fed_by_b = b.speakers.count(speaker => is_fed(speaker, source, mixed_by_b))
  if mixing != :off and fed_by_a != fed_by_b { return fed_by_a > fed_by_b }

  if not rounds(source, b, mixing) { return false }
  not rounds(source, a, mixing) or a.format.precision > b.format.precision
}
