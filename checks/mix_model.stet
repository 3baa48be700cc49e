// A slow and plain version of the gains of mixing, for tests and scripts to compare with. It keeps
// the rules as words, and shares no table or arithmetic with the real code.

import ../layouts/layout { Layout, Speaker }
import ../layouts/mixing { Mixing }

fn written_rule(name: Str) -> Text {
  match name {
    "front_center" => "front_left and front_right at h"
    "front_left" => "front_center at h"
    "side_left" => "back_left at 1; front_left at h; front_center at ½"
    "back_left" => "side_left at 1; back_center at h; front_left at h; front_center at ½"
    "back_center" => "back_left and back_right at h; side_left and side_right at h; "
      + "front_left and front_right at ½; front_center at ½"
    else => ""
  }
}

fn rule(name: Str) -> Text {
  if not name.contains("right") { return rule_on_left(name) }
  rule_on_left(name.replace("right", "left")).replace("left", "right")
}

fn rule_on_left(name: Str) -> Text {
  first = match name {
    "top_center" => "front_center"
    "front_left_of_center" => "front_left"
    else => name.strip_prefix("top_") else return written_rule(name)
  }

  "{first} at 1; {written_rule(first)}"
}

// The device's speakers that play one of the source's, and their gain. There are none if it's
// dropped.
pub fn plain_places(speaker: Speaker, device: [Speaker]) -> (List<Speaker>, F64) {
  if device.has(speaker) { return ([speaker], 1.0) }

  rules = rule("{speaker}")
  for alternative in rules.split_text("; ") {
    (names, gain) = alternative.cut_text(" at ")
    wanted = names.split_text(" and ").list()
    places = wanted.filter_map(name => device.first_where(other => "{other}" == name))
    if places.size == wanted.size {
      return (places, if gain == "1" { 1.0 } else if gain == "h" { F64(0.5).sqrt() } else { 0.5 })
    }
  }

  ([], 0.0)
}

// For each of the target's channels, the gain from each of the source's, at full level.
pub fn plain_gains(source: Layout, target: Layout) -> List<List<F64>> {
  places = source.speakers.map(speaker => plain_places(speaker, target.speakers))
  target.speakers.map(speaker => places.map(((into, gain)) => if into.has(speaker) {
    gain
  } else {
    0.0
  }))
}

fn unmixed_gains(source: Layout, target: Layout) -> List<List<F64>> {
  target.speakers.map(speaker => source.speakers.map(own => if own == speaker { 1.0 } else { 0.0 }))
}

// The same, for any mixing, and after any lowering.
pub fn final_gains(source: Layout, target: Layout, mixing: Mixing) -> List<List<F64>> {
  gains = if mixing == :off { unmixed_gains(source, target) } else { plain_gains(source, target) }
  divisor = if mixing == :safe_level { max(greatest_total(gains), 1.0) } else { 1.0 }
  gains.map(row => row.map(gain => gain / divisor))
}

// Whether the device has integers, and plays some speaker at a gain other than 1.
pub fn has_rounded_gain(source: Layout, target: Layout, mixing: Mixing) -> Bool {
  target.format != :float32
    and final_gains(source, target, mixing).any(row => row.any(gain => gain > 0.0 and gain != 1.0))
}

pub fn greatest_total(gains: [List<F64>]) -> F64 {
  gains.map(row => row.sum()).max() else panic("a layout has a speaker")
}
