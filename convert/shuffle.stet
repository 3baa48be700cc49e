// Converts between interleaved layouts by moving bytes alone, a vector of frames at a time. That's
// enough to reorder, drop and add speakers, and to widen most integers.

import cpu/simd512
import ../layouts/format { Format }
import ../layouts/layout { Layout }

const vector_size = 64
const prefetch_distance = 1024

type Span = Int where 1 <= it <= vector_size

// One step turns `input_step` bytes of whole frames into `output_step` bytes.
pub type Shuffle {
  input_step: Span,
  output_step: Span,
  // Byte k of a step's output is `(input[picks[k]] & kept_bits[k]) ^ flipped_bits[k]`.
  picks: [u8; 64],
  kept_bits: [u8; 64],
  flipped_bits: [u8; 64],
}

pub fn can_convert(source: Layout, target: Layout) -> Bool {
  // Floats need arithmetic, and so does the padding of int24_in_32, which repeats the sign.
  only_adds_zeros =
    target.format.holds(source.format) and target.format is not (:float32 | :int24_in_32)
  (source.format == target.format or only_adds_zeros)
    and fits_vector(source)
    and fits_vector(target)
}

fn fits_vector(layout: Layout) -> Bool {
  layout.buffer_count() == 1 and layout.bytes_per_frame() <= vector_size
}

pub fn Shuffle.new(source: Layout, target: Layout) -> Shuffle {
  require can_convert(source, target)

  (from, to) = (source.format, target.format)
  frames = vector_size / max(source.bytes_per_frame(), target.bytes_per_frame())
  moved = if from == to { from.size } else { from.precision / 8 }
  var picks = [u8(0); 64], kept_bits = [u8(0); 64], flipped_bits = [u8(0); 64]
  for channel, route in source.routes_to(target) {
    for frame in 0..frames {
      // A sample's bytes go to the top of the wider one.
      end = frame * target.bytes_per_frame() + (channel + 1) * to.size
      flipped_bits[end - 1] = bias(to)
      index = route else continue
      flipped_bits[end - 1] ^= bias(from)
      for byte in 0..moved {
        picks[end - moved + byte] = u8(frame * source.bytes_per_frame() + index * from.size + byte)
        kept_bits[end - moved + byte] = 0xff
      }
    }
  }

  Shuffle {
    input_step: frames * source.bytes_per_frame(),
    output_step: frames * target.bytes_per_frame(),
    picks,
    kept_bits,
    flipped_bits,
  }
}

// The top byte of a silent sample.
fn bias(format: Format) -> u8 {
  if format == :uint8 { 0x80 } else { 0 }
}

// The input and the output have to hold the same number of whole frames.
pub simd fn Shuffle.convert(self, input: [u8], edit output: [u8]) {
  simd512.enable()

  // Picking from fewer bytes is much faster without AVX-512.
  if @input_step <= 16 {
    @convert_by<16>(input, edit output)
  } else if @input_step <= 32 {
    @convert_by<32>(input, edit output)
  } else {
    @convert_by<64>(input, edit output)
  }
}

// Each step reads n bytes and writes 64. The next step overwrites any that it had no use for.
inline fn Shuffle.convert_by<n>(self, input: [u8], edit output: [u8]) {
  // A copy stays in registers.
  tables = copy self
  var at: Size = 0, to: Size = 0
  while at <= input.size - n and to <= output.size - 64 {
    output.prefetch(to + prefetch_distance)
    bytes = tables.step<n>(input[at..at + n], 0)
    for k in 0..64 { output[to + k] = bytes[k] }
    (at, to) = (at + @input_step, to + @output_step)
  }

  // The last steps would run off an end, so they read from further back and write less.
  var padded = [u8(0); n]
  if input.size < n { padded[..input.size].copy_from(input) }
  readable = if input.size < n { padded[..] } else { input }
  while to < output.size {
    from = min(at, readable.size - n)
    bytes = tables.step<n>(readable[from..from + n], u8(at - from))
    if to <= output.size - 64 {
      for k in 0..64 { output[to + k] = bytes[k] }
    } else {
      rest = output.size - to
      output[to..].copy_from(bytes[..rest])
    }

    (at, to) = (at + @input_step, to + @output_step)
  }
}

// Converts the frames that start `skipped` bytes into the window.
inline fn Shuffle.step<n>(self, window: [u8], skipped: u8) -> [u8; 64] {
  require window.size == n

  var loaded = [u8(0); n], bytes = [u8(0); 64]
  for k in 0..n { loaded[k] = window[k] }

  // A pick only wraps around for a frame that's past the end, which isn't written.
  for k in 0..64 {
    bytes[k] = (loaded[(@picks[k] +% skipped) & u8(n - 1)] & @kept_bits[k]) ^ @flipped_bits[k]
  }

  bytes
}
