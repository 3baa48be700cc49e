// Makes random layouts and sound, for tests and scripts.

import random
import ../layouts/format { Format }
import ../layouts/layout { Arrangement, Layout, Speaker }
import ./helpers { named_speakers, numbered }

// Picks some of the first few aux speakers, in any order.
pub fn any_speakers(edit rng: random.Rng, count: Int, among: Int) -> List<Speaker> {
  var speakers = numbered(among)
  rng.shuffle(edit speakers)
  speakers.truncate(count)
  speakers
}

// Picks from the named speakers and two numbered ones, in any order. Half the time it picks from
// just the first few, which are the ones that others are mixed into.
pub fn any_named_speakers(edit rng: random.Rng) -> List<Speaker> {
  var speakers = named_speakers + numbered(2)
  if rng.below(2) == 0 { speakers.truncate(3 + rng.below(9)) }
  rng.shuffle(edit speakers)
  speakers.truncate(1 + rng.below(speakers.size))
  speakers
}

// Picks either arrangement, and speakers as `any_named_speakers` does.
pub fn any_layout(edit rng: random.Rng, format: Format) -> Layout {
  Layout(format, Arrangement.all[rng.below(2)], any_named_speakers(edit rng))
}

// Makes samples of which many are extremes, ties, or for floats, not numbers at all.
pub fn any_samples(edit rng: random.Rng, format: Format, count: Int) -> List<u8> {
  var bytes = List<u8>()
  for _ in 0..count {
    if format == :float32 and rng.below(4) > 0 {
      level = F32(rng.below(1 << 18) - (1 << 17)) / F32(1 << (16 + rng.below(17)))
      bytes.put_le32(level.bits())
      continue
    }

    edges = [u8(0), 0x7f, 0x80, 0xff]
    is_edgy = rng.below(3) == 0
    for _ in 0..format.size {
      bytes.push(if is_edgy { edges[rng.below(4)] } else { u8(rng.below(256)) })
    }
  }

  bytes
}

// Fills each of a layout's buffers with this many frames of such samples.
pub fn any_sound(edit rng: random.Rng, layout: Layout, frames: Int) -> List<List<u8>> {
  count = frames * layout.speakers.size / layout.buffer_count()
  List.filled_by(layout.buffer_count(), _ => any_samples(edit rng, layout.format, count))
}
