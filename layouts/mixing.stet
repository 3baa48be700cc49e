// Works out where the speakers that a device lacks are mixed, and how loud the mixes get.

import ./layout { Layout, Speaker, max_speakers }

// At safe level, all the sound is lowered until no mix can go beyond full scale. At full level it
// isn't, so loud mixes can.
pub type Mixing = off | safe_level | full_level

// Gains are decimals so that totals are exact, and so that a loss can be a key, as no float can.
pub type Total = Decimal(12)
pub type Gain = Total where 0.5 <= it <= 1

// Every gain, in every channel, is divided by this.
pub type Divisor = Total where it >= 1

// √½, at which two speakers together are as loud as one.
const half_power: Gain = 0.707106781187

// A speaker that the device lacks, and the one or two that play it instead, left first.
pub data Mix { speaker: Speaker, into: List<Speaker>, gain: Gain }

// Returns the mixes in the source's order.
pub fn mixes(source: Layout, target: Layout, mixing: Mixing) -> List<Mix> {
  claim never panics
  claim result.size <= max_speakers
  claim every mix in result { source.speakers.has(mix.speaker) }
  claim result
    == if mixing == :off {
      []
    } else {
      source.speakers.filter_map(speaker => mix_of(speaker, target))
    }

  if mixing == :off { return [] }
  source.speakers.filter_map(speaker => mix_of(speaker, target))
}

// Returns none if the target has the speaker, or has nowhere to mix it.
pub fn mix_of(speaker: Speaker, target: Layout) -> Mix? {
  claim never panics
  claim if result is some(mix) {
    mix.speaker == speaker
      and not target.speakers.has(speaker)
      and not mix.into.is_empty()
      and every other in mix.into { target.speakers.has(other) }
  }

  for (into, gain) in alternatives(speaker) {
    if into.all(other => target.speakers.has(other)) {
      return if target.speakers.has(speaker) { none } else { Mix { speaker, into, gain } }
    }
  }

  none
}

type Alternative = (List<Speaker>, Gain)

// The places where a speaker can be mixed, best first.
fn alternatives(speaker: Speaker) -> List<Alternative> {
  claim every alternative in result { not alternative.0.is_empty() }

  other = nearest(speaker) else return alternatives_at_ear_level(speaker)
  first: List<Alternative> = [([other], 1)]
  first + alternatives_at_ear_level(other)
}

// These speakers go to the one beneath or beside them, or else wherever that one would.
table nearest(speaker: Speaker) -> Speaker? {
  :top_front_left or :front_left_of_center   => :front_left
  :top_front_right or :front_right_of_center => :front_right
  :top_front_center or :top_center           => :front_center
  :top_back_left                             => :back_left
  :top_back_right                            => :back_right
  :top_back_center                           => :back_center
  else                                       => none
}

fn alternatives_at_ear_level(speaker: Speaker) -> List<Alternative> {
  match speaker {
    :front_center => [([:front_left, :front_right], half_power)]
    :front_left | :front_right => [([:front_center], half_power)]
    :side_left => [([:back_left], 1), ([:front_left], half_power), ([:front_center], 0.5)]
    :side_right => [([:back_right], 1), ([:front_right], half_power), ([:front_center], 0.5)]
    :back_left => [
      ([:side_left], 1),
      ([:back_center], half_power),
      ([:front_left], half_power),
      ([:front_center], 0.5),
    ]
    :back_right => [
      ([:side_right], 1),
      ([:back_center], half_power),
      ([:front_right], half_power),
      ([:front_center], 0.5),
    ]
    :back_center => [
      ([:back_left, :back_right], half_power),
      ([:side_left, :side_right], half_power),
      ([:front_left, :front_right], 0.5),
      ([:front_center], 0.5),
    ]
    else => []
  }
}

// Safe level lowers the sound by just enough that no total exceeds 1. Nothing else lowers it.
pub fn divisor_for(source: Layout, mixed: [Mix], mixing: Mixing) -> Divisor {
  require mixed.size <= max_speakers

  if mixing == :safe_level and overload(source, mixed) is some(total) { total } else { 1 }
}

// Returns the greatest total of the gains into any one speaker, or none if no total exceeds 1.
pub fn overload(source: Layout, mixed: [Mix]) -> Total? {
  require mixed.size <= max_speakers

  claim never panics
  claim every speaker: Speaker { total_of(speaker, source, mixed) <= (result else 1).units }
  claim if result is some(total) {
    total > 1 and any speaker: Speaker { total_of(speaker, source, mixed) == total.units }
  }

  var greatest: Total = 1
  for done, mix in mixed {
    invariant every earlier in mixed[..done] {
      every speaker in earlier.into { total_of(speaker, source, mixed) <= greatest.units }
    }

    spec before = greatest
    for speaker in mix.into {
      invariant greatest >= before

      greatest = max(greatest, total_into(speaker, source, mixed))
    }
  }

  if greatest > 1 { greatest } else { none }
}

fn total_into(speaker: Speaker, source: Layout, mixed: [Mix]) -> Total {
  require mixed.size <= max_speakers

  claim never panics
  claim result.units == total_of(speaker, source, mixed)

  var total: Total = if source.speakers.has(speaker) { 1 } else { 0 }
  for mix in mixed {
    if mix.into.has(speaker) { total += mix.gain }
  }

  total
}

// The gains into a speaker, in the units of their last decimal place.
pub spec fn total_of(speaker: Speaker, source: Layout, mixed: [Mix]) -> Int {
  own = if source.speakers.has(speaker) { Total(1).units } else { 0 }
  own + mixed.sum(mix => if mix.into.has(speaker) { mix.gain.units } else { 0 })
}
