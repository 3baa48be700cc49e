// Converts a block between any two layouts, by way of a row for each of the source's channels.
//
// Channels are rearranged in a working format of 2 or 4 bytes, with a change of format before that,
// after it or both.

part proofs/rows

import ../layouts/format { Format }
import ../layouts/layout { Layout, is_separate }
import ./grid { is_same }
import ./outputs { keeps_start }
import ./sample
import ./samples { word_at }
import ./sound { are_routes, buffer_of, has_block, has_channel, has_frames, has_room, is_block }
import ./sound { played, sample_in }
import ./transpose

// A block of about this size stays in the cache from one step to the next.
pub const block_bytes = 12_288

pub type Rows {
  // The most frames that `convert` takes at once.
  pub readonly block_frames: Size,
  // The plan lends these to each call, since copies would make a converter slower to build.
  source: ProofOnly<Layout>,
  target: ProofOnly<Layout>,
  routes: ProofOnly<List<Size?>>,
  working: Format,
  row_size: Size,
  // The rows, end to end. The first stays silent, so that a channel with no source has a row to be
  // read from like any other, and the source's channels follow it.
  bytes: List<u8>,
  // Where the row for each of the target's channels begins.
  starts: List<Size>,
  // Scratch space for a block of interleaved frames, in the working format.
  frames: List<u8>,
} where block_frames > 0
  claim are_routes(@routes, @source, @target)
  claim is_working_format(@working, @source.format, @target.format)
  claim @block_frames <= block_bytes and @row_size == @block_frames * @working.size
  claim @starts.size == @target.speakers.size
  claim @bytes.size == (1 + @source.speakers.size) * @row_size
  claim @frames.size == max(@source.speakers.size, @target.speakers.size) * @row_size

  // The silent row stays silent.
  claim every i in 0..min(@row_size, @bytes.size) { @bytes[i] == 0 }

pub fn Rows.new(source: Layout, target: Layout, routes: [Size?], block_frames: Size) -> Rows {
  proved require are_routes(routes, source, target), 0 < block_frames <= block_bytes

  claim never panics
  claim result.is_for(source, target) and result.block_frames == block_frames

  working = working_format(source, target)
  row_size = block_frames * working.size
  Rows {
    block_frames,
    source: proof_only(source),
    target: proof_only(target),
    routes: proof_only(routes),
    working,
    row_size,
    bytes: List.filled((1 + source.speakers.size) * row_size, u8(0)),
    starts: List.filled(target.speakers.size, 0),
    frames: List.filled(max(source.speakers.size, target.speakers.size) * row_size, u8(0)),
  }
}

// The separate side is copied in any case, and can change its format on the way, so it saves a pass
// to work in the format of the interleaved side.
pub fn working_format(source: Layout, target: Layout) -> Format {
  // Passing through it never rounds a sample twice, or more than the target does.
  claim result == target.format or result.holds(source.format)
  claim is_working_format(result, source.format, target.format)

  prefers_target =
    is_separate(source) or (not is_separate(target) and target.format.size < source.format.size)

  (first, second) = if prefers_target {
    (target.format, source.format)
  } else {
    (source.format, target.format)
  }

  if first.size % 2 == 0 { return first }
  if second.size % 2 == 0 { return second }
  if source.format == :uint8 { :int16 } else { :int32 }
}

// Converts `count` frames, and writes them to the output from byte `start` of each buffer on.
pub inline fn Rows.convert(
  edit self,
  source: Layout,
  target: Layout,
  routes: [Size?],
  input: fn(Size) -> [u8],
  block: ProofOnly<[[u8]]>,
  edit output: [List<u8>],
  start: Size,
  count: Size,
) {
  proved require @is_for(source, target), are_routes(routes, source, target)
  proved require count <= @block_frames, is_block(block, source, count)
  proved require every index in 0..source.buffer_count() { is_same(input(index), block[index]) }
  proved require has_room(output, target, start, count)

  claim keeps_start(old output, output, start)
  claim has_block(output, block, source, target, start, count)

  if is_separate(source) {
    @copy_to_rows(source, routes, input, block, count)
  } else {
    @separate_to_rows(source, input(0), block, count)
  }

  if is_separate(target) {
    @copy_from_rows(target, routes, block, edit output, start, count)
  } else {
    end = start + count * target.bytes_per_frame()
    @interleave_rows(target, routes, block, edit output[0][start..end], count)
  }
}

fn Rows.copy_to_rows(
  edit self,
  source: Layout,
  routes: [Size?],
  input: fn(Size) -> [u8],
  block: ProofOnly<[[u8]]>,
  count: Size,
) {
  proved require source == @source, routes == @routes
  proved require is_separate(source), is_block(block, source, count)
  proved require every index in 0..source.buffer_count() { is_same(input(index), block[index]) }

  claim @has_rows(block, count)

  size = count * @working.size
  for route in routes {
    index = route else continue
    spec before = @bytes
    edit row = @bytes[@row_size + index * size..][..size]
    samples.convert(input(index), source.format, edit row, @working, count)
    proof row_is_copied(before, @bytes, @row_size, block, source, @working, count, index)
  }
}

fn Rows.separate_to_rows(
  edit self,
  source: Layout,
  input: [u8],
  block: ProofOnly<[[u8]]>,
  count: Size,
) {
  proved require source == @source
  proved require not is_separate(source), is_block(block, source, count)
  proved require input == block[0]

  claim @has_rows(block, count)

  channels = source.speakers.size
  size = count * channels * @working.size
  if source.format != @working {
    samples.convert(input, source.format, edit @frames[..size], @working, count * channels)
  }

  frames = if source.format == @working { input } else { @frames[..size] }
  transpose.separate(frames, edit @bytes[@row_size..][..size], channels, @working.size, count)
  proof rows_are_separated(@bytes, @row_size, frames, block, source, @working, count)
}

fn Rows.copy_from_rows(
  self,
  target: Layout,
  routes: [Size?],
  block: ProofOnly<[[u8]]>,
  edit output: [List<u8>],
  start: Size,
  count: Size,
) {
  proved require target == @target, routes == @routes
  proved require is_separate(target), count <= @block_frames
  proved require @has_rows(block, count), has_room(output, target, start, count)

  claim keeps_start(old output, output, start)
  claim has_block(output, block, @source, target, start, count)

  spec end = start + count * target.format.size
  size = count * @working.size
  for channel, route in routes {
    row = @bytes[@row_start(route, size)..][..size]
    edit buffer = output[channel][start..][..count * target.format.size]
    samples.convert(row, @working, edit buffer, target.format, count)
    proof row_is_played(self, output[channel][start..end], block, count, channel)
  }
}

fn Rows.interleave_rows(
  edit self,
  target: Layout,
  routes: [Size?],
  block: ProofOnly<[[u8]]>,
  edit output: [u8],
  count: Size,
) {
  proved require target == @target, routes == @routes
  proved require not is_separate(target), count <= @block_frames
  proved require @has_rows(block, count)

  claim has_frames(output, block, @source, target, count)

  width = @working.size
  for channel in 0..@starts.size {
    invariant @starts.size == routes.size

    @starts[channel] = @row_start(routes[channel], count * width)
  }

  if target.format == @working {
    transpose.interleave(@bytes, @starts, edit output, width, count)
    proof rows_are_played(self, output, output, block, count)
    return
  }

  total = count * routes.size
  edit frames = @frames[..total * width]
  transpose.interleave(@bytes, @starts, edit frames, width, count)
  samples.convert(frames, @working, edit output, target.format, total)
  proof rows_are_played(self, @frames[..total * width], output, block, count)
}

// Where the row for a route begins, when each of the source's rows has `size` bytes.
fn Rows.row_start(self, route: Size?, size: Size) -> Size {
  claim result + size <= @bytes.size
  claim result == row_at(route, @row_size, size)

  start = if route is some(index) { @row_size + index * size } else { 0 }
  if start + size > @bytes.size { panic("there's room for a block of every channel") }
  start
}

pub spec fn Rows.is_for(self, source: Layout, target: Layout) -> Bool {
  @source == source and @target == target
}
