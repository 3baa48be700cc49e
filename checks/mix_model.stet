// A slow and plain version of mixing, for tests and scripts to compare with. It keeps the rules as
// words, and shares no table or arithmetic with the real code.

import random
import ../layouts/layout { Layout, Speaker }

pub const named_speakers: List<Speaker> = [
  :front_left,
  :front_right,
  :front_center,
  :low_frequency,
  :back_left,
  :back_right,
  :front_left_of_center,
  :front_right_of_center,
  :back_center,
  :side_left,
  :side_right,
  :top_center,
  :top_front_left,
  :top_front_center,
  :top_front_right,
  :top_back_left,
  :top_back_center,
  :top_back_right,
]

table written_rule(name: Str) -> Str {
  "front_center" => "front_left and front_right at h"
  "front_left"   => "front_center at h"
  "side_left"    => "back_left at 1; front_left at h; front_center at ½"
  "back_left"    => "side_left at 1; back_center at h; front_left at h; front_center at ½"
  else           => ""
}

fn rule(name: Str) -> Text {
  if name.contains("right") {
    return rule(name.replace("right", "left")).replace("left", "right")
  }

  if name == "top_center" { return rule("top_front_center") }
  if name == "front_left_of_center" { return rule("top_front_left") }
  if name.strip_prefix("top_") is some(beneath) { return "{beneath} at 1; {rule(beneath)}" }
  if name != "back_center" { return written_rule(name) }

  "back_left and back_right at h; side_left and side_right at h; "
    + "front_left and front_right at ½; front_center at ½"
}

// The device's speakers that play one of the source's, and their gain. There are none if it's
// dropped.
pub fn plain_places(speaker: Speaker, device: [Speaker]) -> (List<Speaker>, F64) {
  if device.has(speaker) { return ([speaker], 1.0) }

  rules = rule("{speaker}")
  for alternative in rules.split_text("; ") {
    (names, gain) = alternative.cut_text(" at ")
    wanted = names.split_text(" and ").list()
    places = wanted.filter_map(name => device.first_where(other => "{other}" == name))
    if places.size == wanted.size {
      return (places, if gain == "1" { 1.0 } else if gain == "h" { F64(0.5).sqrt() } else { 0.5 })
    }
  }

  ([], 0.0)
}

// For each of the target's channels, the gain from each of the source's, at full level.
pub fn plain_gains(source: Layout, target: Layout) -> List<List<F64>> {
  places = source.speakers.map(speaker => plain_places(speaker, target.speakers))
  target.speakers.map(speaker => places.map(((into, gain)) => if into.has(speaker) {
    gain
  } else {
    0.0
  }))
}

pub fn greatest_total(gains: [List<F64>]) -> F64 {
  gains.map(row => row.sum()).max() else panic("a layout has a speaker")
}

// Picks from the named speakers and two numbered ones, in any order. Half the time it picks from
// just the first few, which are the ones that others are mixed into.
pub fn any_named_speakers(edit rng: random.Rng) -> List<Speaker> {
  var speakers = named_speakers + [:aux(0), :aux(1)]
  if rng.below(2) == 0 { speakers.truncate(3 + rng.below(9)) }
  rng.shuffle(edit speakers)
  speakers.truncate(1 + rng.below(speakers.size))
  speakers
}
