// A slow and plain version of the conversions, for tests to compare with. It shares no arithmetic
// with the real code.

import random
import ../layouts/format { Format }
import ../layouts/layout { Layout, Speaker }

// The number of bytes that a sample takes, and the number of those that hold its value.
table sizes(format: Format) -> (Int, Int) {
  :uint8             => (1, 1)
  :int16             => (2, 2)
  :int24             => (3, 3)
  :int24_in_32       => (4, 3)
  :int32 or :float32 => (4, 4)
}

// An F64 holds a sample of any format exactly.
fn read_level(bytes: [u8], format: Format) -> F64 {
  (_, used) = sizes(format)
  var number = 0
  for byte in reverse bytes[..used] { number = number * 256 + byte }
  if format == :float32 { return F64(F32.from_bits(u32(number))) }

  half = 256.pow(used) / 2
  signed = if format == :uint8 {
    number - half
  } else if number < half {
    number
  } else {
    number - 2 * half
  }

  F64(signed) / F64(half)
}

fn write_level(level: F64, format: Format) -> List<u8> {
  if format == :float32 { return copy F32(level).bits().le_bytes()[..] }

  (size, used) = sizes(format)
  half = 256.pow(used) / 2
  signed = if level.is_nan() {
    0
  } else {
    (level * F64(half)).round_half_even().to_int_clamped(-half, half - 1)
  }

  number = if format == :uint8 { signed + half } else { signed }
  List.filled_by(size, i => u8.wrap(number >> (8 * i)))
}

pub fn plain_samples(input: [u8], source: Format, target: Format) -> List<u8> {
  if source == target { return copy input }

  var output = List<u8>()
  for bytes in input.chunks(sizes(source).0) {
    output.append(write_level(read_level(bytes, source), target))
  }

  output
}

// Converts the whole frames of a whole stream.
pub fn plain_stream(input: [List<u8>], source: Layout, target: Layout) -> List<List<u8>> {
  size = sizes(source.format).0
  is_interleaved = source.arrangement == :interleaved
  step = if is_interleaved { size * source.speakers.size } else { size }
  frames = input.map(buffer => buffer.size / step).min() else panic("a layout has a buffer")

  buffers = if target.arrangement == :interleaved { 1 } else { target.speakers.size }
  var output = List.filled(buffers, List<u8>())
  for frame in 0..frames {
    for position, speaker in target.speakers {
      output[position % buffers].append(match source.speakers.find(speaker) {
        some(channel) => {
          rest = if is_interleaved { input[0][channel * size..] } else { input[channel][..] }
          plain_samples(rest[frame * step..][..size], source.format, target.format)
        }
        none => write_level(0.0, target.format)
      })
    }
  }

  output
}

// Makes samples of which many are extremes, ties, or for floats, not numbers at all.
pub fn noise(edit rng: random.Rng, format: Format, count: Int) -> List<u8> {
  var bytes = List<u8>()
  for _ in 0..count {
    if format == :float32 and rng.below(4) > 0 {
      level = F32(rng.below(1 << 18) - (1 << 17)) / F32(1 << (16 + rng.below(17)))
      bytes.put_le32(level.bits())
      continue
    }

    edges = [u8(0), 0x7f, 0x80, 0xff]
    is_edgy = rng.below(3) == 0
    for _ in 0..sizes(format).0 {
      bytes.push(if is_edgy { edges[rng.below(4)] } else { u8(rng.below(256)) })
    }
  }

  bytes
}

// Picks some of the first few aux speakers, in any order.
pub fn any_speakers(edit rng: random.Rng, count: Int, among: Int) -> List<Speaker> {
  var speakers = List.filled_by(among, number => Speaker.aux(u16(number)))
  rng.shuffle(edit speakers)
  speakers.truncate(count)
  speakers
}
