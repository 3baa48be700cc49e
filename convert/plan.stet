// Converts a block of whole frames from one layout to another.
//
// Common pairs of layouts take a single pass. For the others, channels are rearranged in a working
// format of 2 or 4 bytes, with a change of format before that, after it or both. Blocks are small
// enough that what passes between those steps stays in the cache.

part proofs/plan

import ../layouts/format { Format }
import ../layouts/layout { Layout }
import ./floats { group_size }
import ./grid { is_same }
import ./outputs { keeps_start }
import ./sample
import ./samples { word_at }
import ./shuffle { Shuffle }
import ./sound {
  buffer_of, has_block, has_channel, has_frames, has_room, is_block, played, sample_in,
}
import ./stereo
import ./transpose

const block_bytes = 12_288
const cache_line = 64

pub type Plan {
  pub readonly source: Layout,
  pub readonly target: Layout,
  // The most frames that `convert` takes at once.
  pub readonly block_frames: Size,
  method: Method,
  // The source's channel for each of the target's.
  routes: List<Size?>,
  // For `to_floats`, the target's channel for each of the source's, and those that have no source.
  destinations: List<u32>,
  silent_channels: List<Size>,
  working: Format,
  // Scratch space for a block in the working format, as frames and as rows. The first `row_size`
  // bytes of `rows` stay silent, and the source's channels follow end to end.
  frames: List<u8>,
  rows: List<u8>,
  row_size: Size,
  row_starts: List<Size>,
} where block_frames > 0
  claim are_routes(@routes, @source, @target)
  claim suits(@method, @source, @target)
  claim is_working_format(@working, @source.format, @target.format)
  claim @block_frames <= block_bytes and @row_size == @block_frames * @working.size
  claim @row_starts.size == @target.speakers.size
  claim if @method is :from_floats | :to_floats { @block_frames < 1 << 10 }
  claim if @method is :to_floats { are_destinations(@destinations, @source, @target) }
  claim if @method is :to_floats { are_silent_channels(@silent_channels, @routes) }
  claim if @method is :from_floats { @rows.size == @row_size }
  claim if @method is :through_rows {
    @rows.size == (1 + @source.speakers.size) * @row_size
      and @frames.size == max(@source.speakers.size, @target.speakers.size) * @row_size
  }

  // The silent row stays silent.
  claim every i in 0..min(@row_size, @rows.size) { @rows[i] == 0 }

type Method =
  | by_channel                   // Both sides have a buffer for each channel.
  | in_order                     // Both are interleaved, with the same speakers in the same order.
  | shuffled(Shuffle)            // Both are interleaved, and bytes only have to move.
  | from_two_floats(Size, Size)  // These two separate channels of floats are interleaved.
  | from_floats                  // Separate floats are interleaved a group at a time.
  | to_floats                    // Frames are separated into floats a group at a time.
  | through_rows

pub fn Plan.new(take source: Layout, take target: Layout) -> Plan {
  claim never panics
  claim result.source == source and result.target == target

  working = working_format(source, target)
  routes = source.routes_to(target)
  method = choose_method(source, target, routes)

  // Buffers that go straight across need no scratch space, so their blocks needn't shrink.
  channels = max(source.speakers.size, target.speakers.size)
  frame_size = match method {
    :by_channel => working.size
    :shuffled(_) => source.bytes_per_frame()
    else => channels * working.size
  }

  // Groups look up their channels again for each block, so theirs are a little longer.
  min_frames = if method is :from_floats { 96 } else { 64 }
  block_frames = max(block_bytes / frame_size, min_frames).round_down(16)
  row_size = block_frames * working.size
  (frames_size, rows_size) = match method {
    :through_rows => (channels * row_size, (1 + source.speakers.size) * row_size)
    :from_floats => (0, row_size)
    else => (0, 0)
  }

  var destinations = List<u32>(), silent_channels = List<Size>()
  if method == :to_floats {
    destinations = target.routes_to(source).map(route => u32(route else routes.size))
    for channel, route in routes {
      if route is none { silent_channels.push(channel) }
    }
  }

  Plan {
    block_frames,
    method,
    routes,
    destinations,
    silent_channels,
    working,
    frames: List.filled(frames_size, u8(0)),
    rows: List.filled(rows_size, u8(0)),
    row_size,
    row_starts: List.filled(target.speakers.size, 0),
    source,
    target,
  }
}

fn choose_method(source: Layout, target: Layout, routes: [Size?]) -> Method {
  proved require are_routes(routes, source, target)

  claim suits(result, source, target)

  if is_separate(source) and is_separate(target) { return :by_channel }
  if is_separate(source) and source.format == :float32 and routes is [some(left), some(right)] {
    return :from_two_floats(left, right)
  }

  if suits_groups(source, target) { return :from_floats }
  if suits_groups(target, source) { return :to_floats }
  is_interleaved = not is_separate(source) and not is_separate(target)
  if is_interleaved and source.speakers == target.speakers { return :in_order }
  if shuffle.can_convert(source, target) {
    :shuffled(Shuffle(source, target))
  } else {
    :through_rows
  }
}

// Groups move every sample of a frame as 4 bytes, and convert even those that aren't played. So
// rows are faster for narrow formats, and where the separate side has far fewer channels.
fn suits_groups(separate: Layout, interleaved: Layout) -> Bool {
  is_separate(separate)
    and separate.format == :float32
    and interleaved.format.size >= 3
    and group_size <= interleaved.speakers.size < 2 * separate.speakers.size
}

// A single channel is the same in either arrangement.
fn is_separate(layout: Layout) -> Bool { layout.buffer_count() == layout.speakers.size }

// The separate side is copied in any case, and can change its format on the way, so it saves a pass
// to work in the format of the interleaved side.
fn working_format(source: Layout, target: Layout) -> Format {
  // Passing through it never rounds a sample twice, or more than the target does.
  claim result == target.format or result.holds(source.format)
  claim is_working_format(result, source.format, target.format)

  prefers_target =
    is_separate(source) or (not is_separate(target) and target.format.size < source.format.size)

  (first, second) = if prefers_target {
    (target.format, source.format)
  } else {
    (source.format, target.format)
  }

  if first.size % 2 == 0 { return first }
  if second.size % 2 == 0 { return second }
  if source.format == :uint8 { :int16 } else { :int32 }
}

// Converts `count` frames, and writes them to the output from frame number `first` on. `input`
// gives just those frames of one of the source's buffers, and `block` lists them all for proofs.
pub fn Plan.convert(
  edit self,
  input: fn(Size) -> [u8],
  block: ProofOnly<[[u8]]>,
  edit output: [List<u8>],
  first: Size,
  count: Size,
) {
  require count <= @block_frames
  proved require is_block(block, @source, count),
    every index in 0..@source.buffer_count() { is_same(input(index), block[index]) }
  proved require has_room(output, @target, first * @target.bytes_per_frame(), count)

  spec from = first * (old @target).bytes_per_frame()

  claim keeps_start(old output, output, from)
  claim has_block(output, block, @source, @target, from, count)

  start = first * @target.bytes_per_frame()
  end = start + count * @target.bytes_per_frame()
  match @method {
    :by_channel => @convert_channels(input, block, edit output, start, count)
    :in_order => {
      total = count * @routes.size
      samples.convert(input(0), @source.format, edit output[0][start..end], @target.format, total)
      proof order_is_kept(output[0][start..end], block, @source, @target, count)
    }
    :shuffled(tables) => {
      tables.convert(input(0), edit output[0][start..end])
      proof bytes_are_shuffled(tables, output[0][start..end], block, @source, @target, count)
    }
    :from_two_floats(left, right) => {
      stereo.interleave(
        input(left),
        input(right),
        edit output[0][start..end],
        @target.format,
        count,
      )
      proof pair_is_interleaved(left, right, output[0][start..end], block, @source, @target, count)
    }
    :from_floats => @interleave_floats(input, block, edit output[0][start..end], count)
    :to_floats => @separate_floats(input(0), block, edit output, start, count)
    :through_rows => {
      if is_separate(@source) {
        @copy_to_rows(input, block, count)
      } else {
        @separate_to_rows(input(0), block, count)
      }

      if is_separate(@target) {
        @copy_from_rows(block, edit output, start, count)
      } else {
        @interleave_rows(block, edit output[0][start..end], count)
      }
    }
  }
}

inline fn Plan.convert_channels(
  self,
  input: fn(Size) -> [u8],
  block: ProofOnly<[[u8]]>,
  edit output: [List<u8>],
  start: Size,
  count: Size,
) {
  proved require @method is :by_channel,
    is_block(block, @source, count),
    every index in 0..@source.buffer_count() { is_same(input(index), block[index]) }
  proved require has_room(output, @target, start, count)

  claim keeps_start(old output, output, start)
  claim has_block(output, block, @source, @target, start, count)

  end = start + count * @target.format.size
  for channel, route in @routes {
    invariant every done in 0..channel {
      has_channel(output[done][start..end], block, @source, @target, count, done)
    }

    edit buffer = output[channel][start..end]
    match route {
      some(index) =>
        samples.convert(input(index), @source.format, edit buffer, @target.format, count)
      none => samples.silence(edit buffer, @target.format)
    }

    prove has_channel(buffer, block, @source, @target, count, channel) by {
      channel_is_converted(buffer, block, @source, @target, count, channel)
    }
  }
}

inline fn Plan.separate_floats(
  self,
  input: [u8],
  block: ProofOnly<[[u8]]>,
  edit output: [List<u8>],
  start: Size,
  count: Size,
) {
  proved require @method is :to_floats, is_block(block, @source, count), input == block[0]
  proved require has_room(output, @target, start, count)

  claim keeps_start(old output, output, start)
  claim has_block(output, block, @source, @target, start, count)

  end = start + 4 * count
  floats.separate(input, @source.format, @destinations, edit output, start, count)
  proof floats_are_separated(self, output, block, start, count)
  for done, channel in @silent_channels {
    invariant every other, route in @routes {
      if route is not none or @silent_channels[..done].has(other) {
        has_channel(output[other][start..end], block, @source, @target, count, other)
      }
    }

    samples.silence(edit output[channel][start..end], :float32)
    proof channel_is_silent(output[channel][start..end], block, @source, @target, count, channel)
  }
}

fn Plan.interleave_floats(
  self,
  input: fn(Size) -> [u8],
  block: ProofOnly<[[u8]]>,
  edit output: [u8],
  count: Size,
) {
  proved require @method is :from_floats,
    is_block(block, @source, count),
    every index in 0..@source.buffer_count() { is_same(input(index), block[index]) }
  proved require count <= @block_frames, @routes.size >= group_size

  claim has_frames(output, block, @source, @target, count)

  silence = @rows[..4 * count]
  stride = @target.bytes_per_frame()
  for next in 0..@routes.size by group_size {
    // A group doesn't disturb the channels before it.
    invariant every channel in 0..min(next, @routes.size) {
      has_channel(output, block, @source, @target, count, channel)
    }

    // The last group overlaps the one before it.
    first = min(next, @routes.size - group_size)
    routes = @routes[first..first + group_size]
    var rows = [silence; group_size]
    for j in 0..group_size {
      rows[j] = if routes[j] is some(index) { input(index) } else { silence }
    }

    at = first * @target.format.size

    // Two groups share a cache line, so one prefetches for the even frames and one for the odd.
    ahead = prefetch_distance(at, stride, count) + next / group_size % 2 * stride

    spec before = output

    // allow(slow-guard): the loop only compares eight sizes.
    floats.interleave(rows, edit output, at, @target.format, stride, count, ahead)
    proof group_is_interleaved(self, rows, before, output, block, first, count)
  }
}

// The processor can't foresee the order in which groups visit long frames. So a group that starts
// `at` bytes into them fetches their next cache line, or after the last, the next block's first.
fn prefetch_distance(at: Size, stride: floats.Stride, count: floats.Count) -> Size {
  if stride <= cache_line { return 16 * cache_line }
  if at + cache_line < stride { cache_line } else { count * stride - at }
}

fn Plan.copy_to_rows(edit self, input: fn(Size) -> [u8], block: ProofOnly<[[u8]]>, count: Size) {
  proved require @method is :through_rows, is_separate(@source), is_block(block, @source, count)
  proved require every index in 0..@source.buffer_count() { is_same(input(index), block[index]) }

  claim @has_rows(block, count)

  size = count * @working.size
  for route in @routes {
    index = route else continue
    spec before = @rows
    edit row = @rows[@row_size + index * size..][..size]
    samples.convert(input(index), @source.format, edit row, @working, count)
    proof row_is_copied(before, @rows, @row_size, block, @source, @working, count, index)
  }
}

fn Plan.separate_to_rows(edit self, input: [u8], block: ProofOnly<[[u8]]>, count: Size) {
  proved require @method is :through_rows, not is_separate(@source), is_block(block, @source, count)
  proved require input == block[0]

  claim @has_rows(block, count)

  channels = @source.speakers.size
  size = count * channels * @working.size
  if @source.format != @working {
    samples.convert(input, @source.format, edit @frames[..size], @working, count * channels)
  }

  frames = if @source.format == @working { input } else { @frames[..size] }
  transpose.separate(frames, edit @rows[@row_size..][..size], channels, @working.size, count)
  proof rows_are_separated(@rows, @row_size, frames, block, @source, @working, count)
}

fn Plan.copy_from_rows(
  self,
  block: ProofOnly<[[u8]]>,
  edit output: [List<u8>],
  start: Size,
  count: Size,
) {
  proved require @method is :through_rows, is_separate(@target), count <= @block_frames
  proved require @has_rows(block, count), has_room(output, @target, start, count)

  claim keeps_start(old output, output, start)
  claim has_block(output, block, @source, @target, start, count)

  spec end = start + count * @target.format.size
  size = count * @working.size
  for channel, route in @routes {
    row = @rows[@row_start(route, size)..][..size]
    edit buffer = output[channel][start..][..count * @target.format.size]
    samples.convert(row, @working, edit buffer, @target.format, count)
    proof row_is_played(self, output[channel][start..end], block, count, channel)
  }
}

fn Plan.interleave_rows(edit self, block: ProofOnly<[[u8]]>, edit output: [u8], count: Size) {
  proved require @method is :through_rows, not is_separate(@target), count <= @block_frames
  proved require @has_rows(block, count)

  claim has_frames(output, block, @source, @target, count)

  width = @working.size
  for channel in 0..@row_starts.size {
    invariant @row_starts.size == @routes.size
    invariant every done in 0..channel {
      @row_starts[done] == row_at(@routes[done], @row_size, count * width)
    }

    @row_starts[channel] = @row_start(@routes[channel], count * width)
  }

  if @target.format == @working {
    transpose.interleave(@rows, @row_starts, edit output, width, count)
    proof rows_are_played(self, output, output, block, count)
    return
  }

  total = count * @routes.size
  edit frames = @frames[..total * width]
  transpose.interleave(@rows, @row_starts, edit frames, width, count)
  samples.convert(frames, @working, edit output, @target.format, total)
  proof rows_are_played(self, @frames[..total * width], output, block, count)
}

// Where the row for a route begins, when each of the source's rows has `size` bytes.
fn Plan.row_start(self, route: Size?, size: Size) -> Size {
  claim result + size <= @rows.size
  claim result == row_at(route, @row_size, size)

  start = if route is some(index) { @row_size + index * size } else { 0 }
  if start + size > @rows.size { panic("there's room for a block of every channel") }
  start
}
