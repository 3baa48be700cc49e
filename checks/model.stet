// A slow and plain version of the conversions, for tests and scripts to compare with. It shares no
// arithmetic with the real code.

import ../layouts/format { Format }
import ../layouts/layout { Layout }

// The number of bytes that a sample takes, and the number of values that it can have.
table sizes(format: Format) -> (Int, Int) {
  :uint8             => (1, 0x100)
  :int16             => (2, 0x1_0000)
  :int24             => (3, 0x100_0000)
  :int24_in_32       => (4, 0x100_0000)
  :int32 or :float32 => (4, 0x1_0000_0000)
}

// An F64 holds a sample of any format exactly.
pub fn read_level(bytes: [u8], format: Format) -> F64 {
  var number = 0
  for byte in reverse bytes { number = number * 256 + byte }
  if format == :float32 { return F64(F32.from_bits(u32(number))) }

  (_, values) = sizes(format)
  (unpadded, half) = (number & (values - 1), values / 2)
  signed = if format == :uint8 {
    unpadded - half
  } else if unpadded < half {
    unpadded
  } else {
    unpadded - values
  }

  F64(signed) / F64(half)
}

pub fn write_level(edit output: List<u8>, level: F64, format: Format) {
  if format == :float32 { return output.put_le32(F32(level).bits()) }

  (size, values) = sizes(format)
  half = values / 2
  signed = if level.is_nan() {
    0
  } else {
    (level * F64(half)).round_half_even().to_int_clamped(-half, half - 1)
  }

  number = if format == :uint8 { signed + half } else { signed }
  for i in 0..size { output.push(u8.wrap(number >> (8 * i))) }
}

pub fn plain_samples(input: [u8], source: Format, target: Format) -> List<u8> {
  if source == target { return copy input }

  var output = List<u8>()
  for bytes in input.chunks(sizes(source).0) {
    write_level(edit output, read_level(bytes, source), target)
  }

  output
}

// Converts the whole frames of a whole stream.
pub fn plain_stream(input: [List<u8>], source: Layout, target: Layout) -> List<List<u8>> {
  size = sizes(source.format).0
  is_interleaved = source.arrangement == :interleaved
  step = if is_interleaved { size * source.speakers.size } else { size }
  frames = input.map(buffer => buffer.size / step).min() else panic("a layout has a buffer")

  buffers = if target.arrangement == :interleaved { 1 } else { target.speakers.size }
  var output = List.filled(buffers, List<u8>())
  for frame in 0..frames {
    for position, speaker in target.speakers {
      edit buffer = output[position % buffers]
      match source.speakers.find(speaker) {
        some(channel) => {
          rest = if is_interleaved { input[0][channel * size..] } else { input[channel][..] }
          buffer.append(plain_samples(rest[frame * step..][..size], source.format, target.format))
        }
        none => write_level(edit buffer, 0.0, target.format)
      }
    }
  }

  output
}
