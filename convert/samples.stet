// Converts runs of samples with vector instructions.

import cpu/simd512
import ../layouts/format { Format }
import ./grid { byte_at, cell }
import ./sample

// A shorter run would leave too much over for the scalar end of a loop with AVX-512's vectors.
const min_wide_count = 32

pub inline fn convert(input: [u8], source: Format, edit output: [u8], target: Format, count: Size) {
  require input.size == count * source.size, output.size == count * target.size

  claim is_converted(input, source, output, target, count)

  if count < min_wide_count {
    convert_short(input, source, edit output, target, count)
  } else {
    convert_long(input, source, edit output, target, count)
  }
}

simd fn convert_short(input: [u8], source: Format, edit output: [u8], target: Format, count: Size) {
  require input.size == count * source.size, output.size == count * target.size

  claim is_converted(input, source, output, target, count)

  convert_any(input, source, edit output, target, count)
}

simd fn convert_long(input: [u8], source: Format, edit output: [u8], target: Format, count: Size) {
  require input.size == count * source.size, output.size == count * target.size

  claim is_converted(input, source, output, target, count)

  simd512.enable()
  convert_any(input, source, edit output, target, count)
}

// Each pair of formats gets a loop of its own, since the formats have to be constants for the
// compiler to vectorize it.
inline fn convert_any(input: [u8], source: Format, edit output: [u8], target: Format, count: Size) {
  require input.size == count * source.size, output.size == count * target.size

  claim is_converted(input, source, output, target, count)

  match source {
    :uint8 => convert_from(input, :uint8, edit output, target, count)
    :int16 => convert_from(input, :int16, edit output, target, count)
    :int24 => convert_from(input, :int24, edit output, target, count)
    :int24_in_32 => convert_from(input, :int24_in_32, edit output, target, count)
    :int32 => convert_from(input, :int32, edit output, target, count)
    :float32 => convert_from(input, :float32, edit output, target, count)
  }
}

inline fn convert_from(
  input: [u8],
  source: Format,
  edit output: [u8],
  target: Format,
  count: Size,
) {
  require input.size == count * source.size, output.size == count * target.size

  claim is_converted(input, source, output, target, count)

  match target {
    :uint8 => convert_pair(input, source, edit output, :uint8, count)
    :int16 => convert_pair(input, source, edit output, :int16, count)
    :int24 => convert_pair(input, source, edit output, :int24, count)
    :int24_in_32 => convert_pair(input, source, edit output, :int24_in_32, count)
    :int32 => convert_pair(input, source, edit output, :int32, count)
    :float32 => convert_pair(input, source, edit output, :float32, count)
  }
}

inline fn convert_pair(
  input: [u8],
  source: Format,
  edit output: [u8],
  target: Format,
  count: Size,
) {
  require input.size == count * source.size, output.size == count * target.size

  claim is_converted(input, source, output, target, count)

  if source == target {
    output.copy_from(input)
    return
  }

  for i in 0..count {
    invariant every k in 0..i {
      word_at(output, k * target.size, target)
        == sample.convert(word_at(input, k * source.size, source), source, target)
    }

    word = sample.convert(load(input, i * source.size, source), source, target)
    store(edit output, i * target.size, target, word)
  }
}

pub inline fn load(bytes: [u8], at: Size, format: Format) -> u32 {
  require at + format.size <= bytes.size

  claim result == word_at(bytes, at, format)

  match format {
    :uint8 => u32(bytes[at])
    :int16 => u32(bytes.load_le16(at))
    :int24 => u32(bytes[at]) | u32(bytes[at + 1]) << 8 | u32(bytes[at + 2]) << 16
    :int24_in_32 | :int32 | :float32 => bytes.load_le32(at)
  }
}

pub inline fn store(edit bytes: [u8], at: Size, format: Format, word: u32) {
  require at + format.size <= bytes.size

  claim if sample.fits(word, format) { word_at(bytes, at, format) == word }
  claim every i in 0..bytes.size { at <= i < at + format.size or bytes[i] == (old bytes)[i] }

  match format {
    :uint8 => bytes[at] = u8.wrap(word)
    :int16 => bytes.store_le16(at, u16.wrap(word))
    :int24 => {
      bytes[at] = u8.wrap(word)
      bytes[at + 1] = u8.wrap(word >> 8)
      bytes[at + 2] = u8.wrap(word >> 16)
    }
    :int24_in_32 | :int32 | :float32 => bytes.store_le32(at, word)
  }
}

pub fn silence(edit output: [u8], format: Format) {
  claim every i in 0..output.size / format.size {
    word_at(output, i * format.size, format) == sample.silent_word(format)
  }

  output.fill(if format == :uint8 { 128 } else { 0 })
}

pub spec fn word_of(a: u8, b: u8, c: u8, d: u8, format: Format) -> u32 {
  u32(
    Int(a)
      + (if format.size > 1 { Int(b) * 0x100 } else { 0 })
      + (if format.size > 2 { Int(c) * 0x1_0000 } else { 0 })
      + (if format.size > 3 { Int(d) * 0x100_0000 } else { 0 })
  )
}

// The sample that starts at this byte.
pub spec fn word_at(bytes: [u8], at: Int, format: Format) -> u32 {
  word_of(
    byte_at(bytes, at),
    byte_at(bytes, at + 1),
    byte_at(bytes, at + 2),
    byte_at(bytes, at + 3),
    format,
  )
}

// The sample that starts at this byte of a frame.
pub spec fn word_in(frames: [u8], stride: Int, frame: Int, at: Int, format: Format) -> u32 {
  word_of(
    cell(frames, stride, frame, at),
    cell(frames, stride, frame, at + 1),
    cell(frames, stride, frame, at + 2),
    cell(frames, stride, frame, at + 3),
    format,
  )
}

// What a route makes of one of these frames: its channel's sample in the new format, or silence.
pub spec fn routed_word(
  frames: [u8],
  stride: Int,
  frame: Int,
  route: Size?,
  from: Format,
  to: Format,
) -> u32 {
  match route {
    some(channel) =>
      sample.convert(word_in(frames, stride, frame, channel * from.size, from), from, to)
    none => sample.silent_word(to)
  }
}

pub proof fn word_in_frame(frames: [u8], stride: Int, frame: Int, at: Int, format: Format) {
  claim word_in(frames, stride, frame, at, format) == word_at(frames, frame * stride + at, format)
}

pub spec fn is_converted(
  input: [u8],
  source: Format,
  output: [u8],
  target: Format,
  count: Int,
) -> Bool {
  every i in 0..count {
    word_at(output, i * target.size, target)
      == sample.convert(word_at(input, i * source.size, source), source, target)
  }
}
