// Converts between interleaved layouts by moving bytes alone, a vector of frames at a time. That's
// enough to reorder, drop and add speakers, and to widen most integers.

part proofs/shuffle

import cpu/simd512
import ../layouts/format { Format }
import ../layouts/layout { Layout }
import ./grid { byte_at, cell }
import ./samples { word_in }

const vector_size = 64
const prefetch_distance = 1024

type Span = Int where 1 <= it <= vector_size

// One step turns `input_step` bytes of whole frames into `output_step` bytes.
pub type Shuffle {
  input_step: Span,
  output_step: Span,
  // Byte k of a step's output is `(input[picks[k]] & kept_bits[k]) ^ flipped_bits[k]`.
  picks: [u8; 64],
  kept_bits: [u8; 64],
  flipped_bits: [u8; 64],
}
  claim every k in 0..64 { @picks[k] < @input_step }

pub fn can_convert(source: Layout, target: Layout) -> Bool {
  only_moves_bytes(source.format, target.format) and fits_vector(source) and fits_vector(target)
}

// Floats need arithmetic, and so does the padding of int24_in_32, which repeats the sign.
fn only_moves_bytes(from: Format, to: Format) -> Bool {
  from == to or (to.holds(from) and to is not (:float32 | :int24_in_32))
}

fn fits_vector(layout: Layout) -> Bool {
  layout.buffer_count() == 1 and layout.bytes_per_frame() <= vector_size
}

pub fn Shuffle.new(source: Layout, target: Layout) -> Shuffle {
  require can_convert(source, target)

  claim never panics
  claim result.suits(source, target)

  routes = source.routes_to(target)
  (input_size, output_size) = (source.bytes_per_frame(), target.bytes_per_frame())
  frames = vector_size / max(input_size, output_size)
  var picks = [u8(0); 64], kept_bits = [u8(0); 64], flipped_bits = [u8(0); 64]
  for k in 0..frames * output_size {
    (frame, column) = (k / output_size, k % output_size)
    (route, byte) = (routes[column / target.format.size], column % target.format.size)
    column_read = origin(route, byte, source.format, target.format)
    proof origin_is_in_frame(source, target, frames, frame, column)
    picks[k] = if column_read is some(at) { u8(frame * input_size + at) } else { 0 }
    kept_bits[k] = if column_read is none { 0 } else { 0xff }
    flipped_bits[k] = flips(route, byte, source.format, target.format)
  }

  Shuffle {
    input_step: frames * input_size,
    output_step: frames * output_size,
    picks,
    kept_bits,
    flipped_bits,
  }
}

// Says which byte of the source's frame becomes this byte of a sample, if any does. A sample's
// bytes go to the top of the wider one.
fn origin(route: Size?, byte: Size, from: Format, to: Format) -> Int? {
  index = try route
  zeros = if from == to { 0 } else { to.size - from.precision / 8 }
  if byte < zeros { none } else { index * from.size + byte - zeros }
}

fn flips(route: Size?, byte: Int, from: Format, to: Format) -> u8 {
  if byte < to.size - 1 { return 0 }
  if route is none { bias(to) } else { bias(to) ^ bias(from) }
}

// The top byte of a silent sample.
fn bias(format: Format) -> u8 {
  if format == :uint8 { 0x80 } else { 0 }
}

// The input and the output have to hold the same number of whole frames.
pub simd fn Shuffle.convert(self, input: [u8], edit output: [u8]) {
  require input.size * @output_step == output.size * @input_step

  claim @has_shuffled(input, output, output.size)

  simd512.enable()

  // Picking from fewer bytes is much faster without AVX-512.
  if @input_step <= 16 {
    @convert_by<16>(input, edit output)
  } else if @input_step <= 32 {
    @convert_by<32>(input, edit output)
  } else {
    @convert_by<64>(input, edit output)
  }
}

// Each step reads n bytes and writes 64. The next step overwrites any that it had no use for.
inline fn Shuffle.convert_by<n>(self, input: [u8], edit output: [u8]) {
  proved require @input_step <= n

  claim @has_shuffled(input, output, output.size)

  // A copy stays in registers.
  tables = copy self
  var at: Size = 0, to: Size = 0
  spec var steps = 0
  while at <= input.size - n and to <= output.size - 64 {
    // Both sides have taken the same number of steps.
    invariant steps >= 0 and at == steps * @input_step and to == steps * @output_step

    // The output is right up to `to`.
    invariant @has_shuffled(input, output, to)

    output.prefetch(to + prefetch_distance)
    bytes = tables.step<n>(input[at..at + n], 0)
    for k in 0..64 { output[to + k] = bytes[k] }
    spec steps += 1
    (at, to) = (at + @input_step, to + @output_step)
  }

  // The last steps would run off an end, so they read from further back and write less.
  var padded = [u8(0); n]
  if input.size < n { padded[..input.size].copy_from(input) }
  readable = if input.size < n { padded[..] } else { input }
  while to < output.size {
    invariant steps >= 0 and at == steps * @input_step and to == steps * @output_step

    // As in the loop above, the spare bytes that a step writes are past those that are done.
    invariant @has_shuffled(input, output, to)

    from = min(at, readable.size - n)
    bytes = tables.step<n>(readable[from..from + n], u8(at - from))
    if to <= output.size - 64 {
      for k in 0..64 { output[to + k] = bytes[k] }
    } else {
      rest = output.size - to
      output[to..].copy_from(bytes[..rest])
    }

    spec steps += 1
    (at, to) = (at + @input_step, to + @output_step)
  }
}

// Converts the frames that start `skipped` bytes into the window.
inline fn Shuffle.step<n>(self, window: [u8], skipped: u8) -> [u8; 64] {
  require window.size == n

  claim every k in 0..64 { result[k] == @masked(k, window[(@picks[k] + skipped) % n]) }

  var loaded = [u8(0); n], bytes = [u8(0); 64]
  for k in 0..n { loaded[k] = window[k] }

  // A pick only wraps around for a frame that's past the end, which isn't written.
  for k in 0..64 {
    bytes[k] = (loaded[(@picks[k] +% skipped) & u8(n - 1)] & @kept_bits[k]) ^ @flipped_bits[k]
  }

  bytes
}

spec fn Shuffle.masked(self, k: Int, byte: u8) -> u8 {
  require 0 <= k < 64

  (byte & @kept_bits[k]) ^ @flipped_bits[k]
}

// Whether this is what a step makes of the input from byte `at` on, unless its pick is past the
// end.
spec fn Shuffle.gives(self, input: [u8], at: Int, k: Int, byte: u8) -> Bool {
  require 0 <= k < 64

  (at + @picks[k] >= input.size and @kept_bits[k] != 0)
    or byte == @masked(k, byte_at(input, at + @picks[k]))
}

// Whether the output follows the tables, up to this byte.
pub spec fn Shuffle.has_shuffled(self, input: [u8], output: [u8], end: Int) -> Bool {
  every i in 0..min(end, output.size) {
    @gives(input, i / @output_step * @input_step, i % @output_step, output[i])
  }
}

// Whether the tables are the ones for these layouts.
pub spec fn Shuffle.suits(self, source: Layout, target: Layout) -> Bool {
  opaque

  (input_size, output_size) = (source.bytes_per_frame(), target.bytes_per_frame())
  frames = vector_size / max(input_size, output_size)
  can_convert(source, target)
    and @input_step == frames * input_size
    and @output_step == frames * output_size
    and every k in 0..@output_step {
      is_entry(
        @picks[k],
        @kept_bits[k],
        @flipped_bits[k],
        source,
        target,
        k / output_size,
        k % output_size,
      )
    }
}

spec fn route_at(source: Layout, target: Layout, column: Int) -> Size? {
  source.channel_of(try target.speakers.get(column / target.format.size))
}

spec fn is_entry(
  pick: u8,
  kept: u8,
  flipped: u8,
  source: Layout,
  target: Layout,
  frame: Int,
  column: Int,
) -> Bool {
  (route, byte) = (route_at(source, target, column), column % target.format.size)
  flipped == flips(route, byte, source.format, target.format)
    and match origin(route, byte, source.format, target.format) {
      some(at) => pick == frame * source.bytes_per_frame() + at and kept == 0xff
      none => kept == 0
    }
}
