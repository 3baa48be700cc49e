// A slow and plain version of mixing and dither, for tests and scripts to compare with. It keeps
// the rules as words, and shares no table or arithmetic with the real code. It does take the real
// noise, which has tests of its own.

import ../convert/dithering { Dither }
import ../convert/noise { Seed, noise_at }
import ../layouts/format { Format }
import ../layouts/layout { Layout, Speaker }
import ../layouts/mixing { Mixing }
import ./model { plain_samples, read_level, write_level }

fn written_rule(name: Str) -> Text {
  match name {
    "front_center" => "front_left and front_right at h"
    "front_left" => "front_center at h"
    "side_left" => "back_left at 1; front_left at h; front_center at ½"
    "back_left" => "side_left at 1; back_center at h; front_left at h; front_center at ½"
    "back_center" => "back_left and back_right at h; side_left and side_right at h; "
      + "front_left and front_right at ½; front_center at ½"
    else => ""
  }
}

fn rule(name: Str) -> Text {
  if not name.contains("right") { return rule_on_left(name) }
  rule_on_left(name.replace("right", "left")).replace("left", "right")
}

fn rule_on_left(name: Str) -> Text {
  first = match name {
    "top_center" => "front_center"
    "front_left_of_center" => "front_left"
    else => name.strip_prefix("top_") else return written_rule(name)
  }

  "{first} at 1; {written_rule(first)}"
}

// The device's speakers that play one of the source's, and their gain. There are none if it's
// dropped.
pub fn plain_places(speaker: Speaker, device: [Speaker]) -> (List<Speaker>, F64) {
  if device.has(speaker) { return ([speaker], 1.0) }

  rules = rule("{speaker}")
  for alternative in rules.split_text("; ") {
    (names, gain) = alternative.cut_text(" at ")
    wanted = names.split_text(" and ").list()
    places = wanted.filter_map(name => device.first_where(other => "{other}" == name))
    if places.size == wanted.size {
      return (places, if gain == "1" { 1.0 } else if gain == "h" { F64(0.5).sqrt() } else { 0.5 })
    }
  }

  ([], 0.0)
}

// For each of the target's channels, the gain from each of the source's, at full level.
pub fn plain_gains(source: Layout, target: Layout) -> List<List<F64>> {
  places = source.speakers.map(speaker => plain_places(speaker, target.speakers))
  target.speakers.map(speaker => places.map(((into, gain)) => if into.has(speaker) {
    gain
  } else {
    0.0
  }))
}

fn unmixed_gains(source: Layout, target: Layout) -> List<List<F64>> {
  target.speakers.map(speaker => source.speakers.map(own => if own == speaker { 1.0 } else { 0.0 }))
}

// The same, for any mixing, and after any lowering.
fn final_gains(source: Layout, target: Layout, mixing: Mixing) -> List<List<F64>> {
  gains = if mixing == :off { unmixed_gains(source, target) } else { plain_gains(source, target) }
  divisor = if mixing == :safe_level { max(greatest_total(gains), 1.0) } else { 1.0 }
  gains.map(row => row.map(gain => gain / divisor))
}

// Whether the device has integers, and plays some speaker at a gain other than 1.
pub fn has_rounded_gain(source: Layout, target: Layout, mixing: Mixing) -> Bool {
  target.format != :float32
    and final_gains(source, target, mixing).any(row => row.any(gain => gain > 0.0 and gain != 1.0))
}

// The size of the target's step, or none if dither doesn't apply.
table dithered_step(from: Format, to: Format, is_gain_rounded: Bool) -> F64? {
  :uint8 | _      | false => none
  _      | :uint8 | _     => 1.0 / 128.0
  :int16 | _      | false => none
  _      | :int16 | _     => 1.0 / 32_768.0
  _      | _      | _     => none
}

pub fn greatest_total(gains: [List<F64>]) -> F64 {
  gains.map(row => row.sum()).max() else panic("a layout has a speaker")
}

// Returns the first sample of the output that the rules don't allow, or none if they allow them
// all. The input has just whole frames.
pub fn find_mistake(
  input: [List<u8>],
  output: [List<u8>],
  source: Layout,
  target: Layout,
  mixing: Mixing,
  dither: Dither = :off,
) -> Text? {
  frames = input[0].size / source.bytes_per_frame()
  if output.map(buffer => buffer.size)
      != List.filled(target.buffer_count(), frames * target.bytes_per_frame()) {
    return "the sizes of the buffers"
  }

  step = if dither == :off {
    none
  } else {
    dithered_step(source.format, target.format, has_rounded_gain(source, target, mixing))
  }

  for channel, row in final_gains(source, target, mixing) {
    seed = Seed(target.speakers[channel])
    for frame in 0..frames {
      var terms = List<(F64, [u8])>()
      for from, gain in row {
        if gain > 0.0 { terms.push((gain, bytes_of(input, source, frame, from))) }
      }

      found = bytes_of(output, target, frame, channel)
      noise = step.map(size => size * F64(noise_at(u64(frame), seed)) / 32_768.0)
      if not is_allowed(found, terms, noise, source.format, target.format) {
        return "channel {channel} of frame {frame} is {read_level(found, target.format)}"
      }
    }
  }

  none
}

fn bytes_of(buffers: [List<u8>], layout: Layout, frame: Int, channel: Int) -> [u8] {
  size = layout.format.size
  if layout.arrangement == :separate { return buffers[channel][frame * size..][..size] }
  buffers[0][(frame * layout.speakers.size + channel) * size..][..size]
}

// Each term is a gain and a sample.
fn is_allowed(found: [u8], terms: [(F64, [u8])], noise: F64?, from: Format, to: Format) -> Bool {
  if terms is [(gain, bytes)] and gain == 1.0 {
    added = noise else return found == plain_samples(bytes, from, to)
    level = read_level(bytes, from)

    // A sample that the target holds exactly may have been widened, so it's kept.
    if rounded(level, to) == level { return found == plain_samples(bytes, from, to) }
    return is_rounded_from(found, level + added, dither_slack, to)
  }

  var sum = 0.0, slack = 0.0
  for (gain, bytes) in terms {
    raw = read_level(bytes, from)
    level = if raw.is_nan() { 0.0 } else if raw.is_finite() { raw } else { raw.sign() }
    sum += gain * level
    slack += gain * level.abs() * if level.abs() < 1e-30 { 1.0 } else { 2e-6 }
  }

  if noise is some(added) and not terms.is_empty() {
    return is_rounded_from(found, sum + added, slack + dither_slack, to)
  }

  is_rounded_from(found, sum, slack, to)
}

// Dither works to a 32,768th of int16's step.
const dither_slack = 1e-9

fn is_rounded_from(found: [u8], level: F64, slack: F64, to: Format) -> Bool {
  heard = read_level(found, to)
  rounded(level - slack, to) <= heard <= rounded(level + slack, to) and found == written(heard, to)
}

// The nearest level that a format has.
fn rounded(level: F64, format: Format) -> F64 {
  largest = F64(F32.max_value())
  read_level(written(level.clamp(-largest, largest), format), format)
}

fn written(level: F64, format: Format) -> List<u8> {
  var bytes = List<u8>()
  write_level(edit bytes, level, format)
  bytes
}
