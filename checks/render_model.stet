// Judges a converter's output, with any mixing and dither, by slow and plain arithmetic of its own.
// It does take the real noise, which has tests of its own.

import ../convert/dithering { Dither }
import ../convert/noise { Seed, noise_at }
import ../layouts/format { Format }
import ../layouts/layout { Layout }
import ../layouts/mixing { Mixing }
import ./mix_model { final_gains, has_rounded_gain }
import ./model { plain_samples, read_level, write_level }

// The size of the target's step, or none if dither doesn't apply.
table dithered_step(from: Format, to: Format, is_gain_rounded: Bool) -> F64? {
  :uint8 | _      | false => none
  _      | :uint8 | _     => 1.0 / 128.0
  :int16 | _      | false => none
  _      | :int16 | _     => 1.0 / 32_768.0
  _      | _      | _     => none
}

// Returns the first sample of the output that the rules don't allow, or none if they allow them
// all. The input has just whole frames.
pub fn find_mistake(
  input: [List<u8>],
  output: [List<u8>],
  source: Layout,
  target: Layout,
  mixing: Mixing,
  dither: Dither = :off,
) -> Text? {
  frames = input[0].size / source.bytes_per_frame()
  if output.map(buffer => buffer.size)
      != List.filled(target.buffer_count(), frames * target.bytes_per_frame()) {
    return "the sizes of the buffers"
  }

  step = if dither == :off {
    none
  } else {
    dithered_step(source.format, target.format, has_rounded_gain(source, target, mixing))
  }

  for channel, row in final_gains(source, target, mixing) {
    seed = Seed(target.speakers[channel])
    for frame in 0..frames {
      var terms = List<(F64, [u8])>()
      for from, gain in row {
        if gain > 0.0 { terms.push((gain, bytes_of(input, source, frame, from))) }
      }

      found = bytes_of(output, target, frame, channel)
      noise = step.map(size => size * F64(noise_at(u64(frame), seed)) / 32_768.0)
      if not is_allowed(found, terms, noise, source.format, target.format) {
        return "channel {channel} of frame {frame} is {read_level(found, target.format)}"
      }
    }
  }

  none
}

fn bytes_of(buffers: [List<u8>], layout: Layout, frame: Int, channel: Int) -> [u8] {
  size = layout.format.size
  if layout.arrangement == :separate { return buffers[channel][frame * size..][..size] }
  buffers[0][(frame * layout.speakers.size + channel) * size..][..size]
}

// Each term is a gain and a sample.
fn is_allowed(found: [u8], terms: [(F64, [u8])], noise: F64?, from: Format, to: Format) -> Bool {
  if terms is [(gain, bytes)] and gain == 1.0 {
    added = noise else return found == plain_samples(bytes, from, to)
    level = read_level(bytes, from)

    // A sample that the target holds exactly may have been widened, so it's kept.
    if rounded(level, to) == level { return found == plain_samples(bytes, from, to) }
    return is_rounded_from(found, level + added, dither_slack, to)
  }

  var sum = 0.0, slack = 0.0
  for (gain, bytes) in terms {
    raw = read_level(bytes, from)
    level = if raw.is_nan() { 0.0 } else if raw.is_finite() { raw } else { raw.sign() }
    sum += gain * level
    slack += gain * level.abs() * if level.abs() < 1e-30 { 1.0 } else { 2e-6 }
  }

  if noise is some(added) and not terms.is_empty() {
    return is_rounded_from(found, sum + added, slack + dither_slack, to)
  }

  is_rounded_from(found, sum, slack, to)
}

// Dither works to a 32,768th of int16's step.
const dither_slack = 1e-9

fn is_rounded_from(found: [u8], level: F64, slack: F64, to: Format) -> Bool {
  heard = read_level(found, to)
  rounded(level - slack, to) <= heard <= rounded(level + slack, to) and found == written(heard, to)
}

// The nearest level that a format has.
pub fn rounded(level: F64, format: Format) -> F64 {
  largest = F64(F32.max_value())
  read_level(written(level.clamp(-largest, largest), format), format)
}

fn written(level: F64, format: Format) -> List<u8> {
  var bytes = List<u8>()
  write_level(edit bytes, level, format)
  bytes
}
