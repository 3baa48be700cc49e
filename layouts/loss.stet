// Works out what a change of layout loses, and chooses the offer that loses the least.

import ./format { Format }
import ./layout { Layout, Speaker }

pub data Loss {
  // The source's speakers that have no channel in the target, in the source's order.
  dropped: List<Speaker>,
  // None if every sample that's played keeps its exact value.
  rounding: Rounding?,
}

// A change to a format that can't hold every sample.
pub data Rounding { source: Format, target: Format }

pub fn Loss.is_lossless(self) -> Bool { @dropped.is_empty() and @rounding is none }

pub Loss is Shown {
  fn text(self) -> Text {
    var parts = List<Text>()
    if not @dropped.is_empty() {
      parts.push("the device has no channel for {@dropped.map(speaker => "{speaker}").join(", ")}")
    }

    if @rounding is some(rounding) {
      parts.push("{rounding.source} samples are rounded to {rounding.target}")
      if rounding.source == :float32 { parts.push("any beyond full scale are clipped") }
    }

    if parts.is_empty() { "nothing is lost" } else { parts.join("; ") }
  }
}

pub fn between(source: Layout, target: Layout) -> Loss {
  claim describes(result, source, target)

  kept = Set.of(target.speakers)
  is_rounded =
    not target.format.holds(source.format) and source.speakers.any(speaker => kept.has(speaker))

  rounding = Rounding { source: source.format, target: target.format }
  Loss {
    dropped: source.speakers.filter(speaker => not kept.has(speaker)),
    rounding: if is_rounded { rounding } else { none },
  }
}

// The number is the offer's position in the list.
pub type Choice = lossless(Size) | lossy(Size, Loss)

pub fn Choice.index(self) -> Size {
  match self {
    :lossless(index) | :lossy(index, _) => index
  }
}

// Returns none only if there are no offers.
pub fn choose(source: Layout, offers: [Layout]) -> Choice? {
  claim (result is none) == offers.is_empty()
  claim if result is some(choice) {
    choice.index() < offers.size
      and every offer in offers { not loses_less(source, offer, offers[choice.index()]) }
  }

  // A lossless layout is chosen whenever one is offered, and nothing else is called lossless.
  claim if any offer in offers { keeps_everything(source, offer) } { result is some(:lossless(_)) }
  claim if result is some(:lossless(index)) { keeps_everything(source, offers[index]) }
  claim if result is some(:lossy(index, loss)) { loss == between(source, offers[index]) }

  index = try offers.find_min_by(offer => rank(source, offer))
  loss = between(source, offers[index])
  if loss.is_lossless() { :lossless(index) } else { :lossy(index, loss) }
}

// The best offer has the lowest rank. The first two numbers are its loss. The others break ties, in
// favor of the offer that's most like the source.
fn rank(source: Layout, offer: Layout) -> (Int, Int, Int, Int) {
  loss = between(source, offer)
  coarseness = if loss.rounding is none { 0 } else { 33 - offer.format.precision }
  changes = Int(offer.format != source.format)
    + Int(offer.arrangement != source.arrangement)
    + Int(offer.speakers != source.speakers)

  (loss.dropped.size, coarseness, offer.speakers.size, changes)
}

// The claims above are written in these terms.

// Whether a loss has exactly the speakers that the target lacks, and any rounding that it needs.
pub spec fn describes(loss: Loss, source: Layout, target: Layout) -> Bool {
  loss.dropped == source.speakers.filter(speaker => not target.speakers.has(speaker))
    and match loss.rounding {
      some(rounding) => rounding == Rounding { source: source.format, target: target.format }
        and rounds(source, target)
      none => not rounds(source, target)
    }
}

// Whether the target plays any of the source's speakers, in a format that can't hold its samples.
spec fn rounds(source: Layout, target: Layout) -> Bool {
  not target.format.holds(source.format)
    and any speaker in source.speakers { target.speakers.has(speaker) }
}

pub spec fn keeps_everything(source: Layout, offer: Layout) -> Bool {
  offer.format.holds(source.format)
    and every speaker in source.speakers { offer.speakers.has(speaker) }
}

// Whether a drops fewer speakers than b, or as many while it keeps samples better.
pub spec fn loses_less(source: Layout, a: Layout, b: Layout) -> Bool {
  dropped_by_a = source.speakers.count(speaker => not a.speakers.has(speaker))
  dropped_by_b = source.speakers.count(speaker => not b.speakers.has(speaker))
  if dropped_by_a != dropped_by_b { return dropped_by_a < dropped_by_b }
  if not rounds(source, b) { return false }
  not rounds(source, a) or a.format.precision > b.format.precision
}
