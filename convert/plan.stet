// Converts a block of whole frames from one layout to another.
//
// Common pairs of layouts take a single pass, and the others go through rows. Blocks are small
// enough that what passes between two steps stays in the cache.

part proofs/plan

import ../layouts/layout { Layout, is_separate }
import ./floats { group_size }
import ./grid { is_same }
import ./outputs { keeps_start }
import ./rows { Rows, block_bytes, working_format }
import ./sample
import ./samples { word_at }
import ./shuffle { Shuffle }
import ./sound { are_routes, has_block, has_channel, has_frames, has_room, is_block }
import ./sound { played, sample_in }
import ./stereo

const cache_line = 64

// A frame that suits groups has at least a group of floats.
const max_group_frames = block_bytes / (4 * group_size)

// A row for the channels of a group that have no source, as long as any block of groups.
const silent_floats = [u8(0); 4 * max_group_frames]

pub type Plan {
  pub readonly source: Layout,
  pub readonly target: Layout,
  // The most frames that `convert` takes at once.
  pub readonly block_frames: Size,
  method: Method,
  // The source's channel for each of the target's.
  routes: List<Size?>,
} where block_frames > 0
  claim are_routes(@routes, @source, @target)
  claim suits(@method, @source, @target)
  claim @block_frames <= block_bytes
  claim if @method is :from_floats | :to_floats(_) { @block_frames <= max_group_frames }
  claim if @method is :through_rows(rows) { @block_frames == rows.block_frames }

type Method =
  | by_channel                   // Both sides have a buffer for each channel.
  | in_order                     // Both are interleaved, with the same speakers in the same order.
  | shuffled(Shuffle)            // Both are interleaved, and bytes only have to move.
  | from_two_floats(Size, Size)  // These two separate channels of floats are interleaved.
  | from_floats                  // Separate floats are interleaved a group at a time.
  | to_floats(Scatter)           // Frames are separated into floats a group at a time.
  | through_rows(Rows)

type Scatter {
  // The target's channel for each of the source's, or one past the last if it's dropped.
  destinations: List<u32>,
  // The target's channels that have no source.
  silent_channels: List<Size>,
}

pub fn Plan.new(take source: Layout, take target: Layout) -> Plan {
  claim never panics
  claim result.source == source and result.target == target

  routes = source.routes_to(target)
  method = choose_method(source, target, routes)
  block_frames = match method {
    // Buffers that go straight across need no scratch space, so their blocks needn't shrink.
    :by_channel => frames_per_block(working_format(source, target).size)
    :shuffled(_) => frames_per_block(source.bytes_per_frame())
    // Groups look up their channels again for each block, so theirs are a little longer.
    :from_floats => frames_per_block(working_frame_size(source, target), min_frames: 96)
    :in_order | :from_two_floats(_, _) | :to_floats(_) =>
      frames_per_block(working_frame_size(source, target))
    :through_rows(rows) => rows.block_frames
  }

  Plan { block_frames, method, routes, source, target }
}

fn frames_per_block(frame_size: Size, min_frames: Size = 64) -> Size {
  max(block_bytes / frame_size, min_frames).round_down(16)
}

// The bytes that a frame of the side with more channels takes on its way across.
fn working_frame_size(source: Layout, target: Layout) -> Size {
  max(source.speakers.size, target.speakers.size) * working_format(source, target).size
}

fn choose_method(source: Layout, target: Layout, routes: [Size?]) -> Method {
  proved require are_routes(routes, source, target)

  claim suits(result, source, target)

  if is_separate(source) and is_separate(target) { return :by_channel }
  if is_separate(source) and source.format == :float32 and routes is [some(left), some(right)] {
    return :from_two_floats(left, right)
  }

  if suits_groups(source, target) { return :from_floats }
  if suits_groups(target, source) { return :to_floats(Scatter(source, target, routes)) }
  is_interleaved = not is_separate(source) and not is_separate(target)
  if is_interleaved and source.speakers == target.speakers { return :in_order }
  if shuffle.can_convert(source, target) { return :shuffled(Shuffle(source, target)) }
  :through_rows(Rows(source, target, routes, frames_per_block(working_frame_size(source, target))))
}

fn Scatter.new(source: Layout, target: Layout, routes: [Size?]) -> Scatter {
  proved require are_routes(routes, source, target)

  claim are_destinations(result.destinations, source, target)
  claim are_silent_channels(result.silent_channels, source, target)

  destinations = target.routes_to(source).map(route => u32(route else routes.size))
  var silent_channels = List<Size>()
  for channel, route in routes {
    if route is none { silent_channels.push(channel) }
  }

  Scatter { destinations, silent_channels }
}

// Groups move every sample of a frame as 4 bytes, and convert even those that aren't played. So
// rows are faster for narrow formats, and where the separate side has far fewer channels.
fn suits_groups(separate: Layout, interleaved: Layout) -> Bool {
  is_separate(separate)
    and separate.format == :float32
    and interleaved.format.size >= 3
    and group_size <= interleaved.speakers.size < 2 * separate.speakers.size
}

// Converts `count` frames, and writes them to the output from frame number `first` on. `input`
// gives just those frames of one of the source's buffers, and `block` lists them all for proofs.
pub fn Plan.convert(
  edit self,
  input: fn(Size) -> [u8],
  block: ProofOnly<[[u8]]>,
  edit output: [List<u8>],
  first: Size,
  count: Size,
) {
  require count <= @block_frames
  proved require is_block(block, @source, count),
    every index in 0..@source.buffer_count() { is_same(input(index), block[index]) }
  proved require has_room(output, @target, first * @target.bytes_per_frame(), count)

  spec from = first * (old @target).bytes_per_frame()

  claim keeps_start(old output, output, from)
  claim has_block(output, block, @source, @target, from, count)

  start = first * @target.bytes_per_frame()
  end = start + count * @target.bytes_per_frame()
  match edit @method {
    :by_channel => @convert_channels(input, block, edit output, start, count)
    :in_order => {
      total = count * @routes.size
      samples.convert(input(0), @source.format, edit output[0][start..end], @target.format, total)
      proof order_is_kept(output[0][start..end], block, @source, @target, count)
    }
    :shuffled(tables) => {
      tables.convert(input(0), edit output[0][start..end])
      proof bytes_are_shuffled(tables, output[0][start..end], block, @source, @target, count)
    }
    :from_two_floats(left, right) => {
      stereo.interleave(
        input(left),
        input(right),
        edit output[0][start..end],
        @target.format,
        count,
      )
      proof pair_is_interleaved(left, right, output[0][start..end], block, @source, @target, count)
    }
    :from_floats => @interleave_floats(input, block, edit output[0][start..end], count)
    :to_floats(scatter) =>
      scatter.convert(@source, @target, input(0), block, edit output, start, count)
    :through_rows(rows) =>
      rows.convert(@source, @target, @routes, input, block, edit output, start, count)
  }
}

inline fn Plan.convert_channels(
  self,
  input: fn(Size) -> [u8],
  block: ProofOnly<[[u8]]>,
  edit output: [List<u8>],
  start: Size,
  count: Size,
) {
  proved require @method is :by_channel,
    is_block(block, @source, count),
    every index in 0..@source.buffer_count() { is_same(input(index), block[index]) }
  proved require has_room(output, @target, start, count)

  claim keeps_start(old output, output, start)
  claim has_block(output, block, @source, @target, start, count)

  end = start + count * @target.format.size
  for channel, route in @routes {
    invariant every done in 0..channel {
      has_channel(output[done][start..end], block, @source, @target, count, done)
    }

    edit buffer = output[channel][start..end]
    match route {
      some(index) =>
        samples.convert(input(index), @source.format, edit buffer, @target.format, count)
      none => samples.silence(edit buffer, @target.format)
    }

    prove has_channel(buffer, block, @source, @target, count, channel) by {
      channel_is_converted(buffer, block, @source, @target, count, channel)
    }
  }
}

inline fn Scatter.convert(
  self,
  source: Layout,
  target: Layout,
  input: [u8],
  block: ProofOnly<[[u8]]>,
  edit output: [List<u8>],
  start: Size,
  count: Size,
) {
  proved require suits(:to_floats(self), source, target), count <= max_group_frames
  proved require is_block(block, source, count), input == block[0]
  proved require has_room(output, target, start, count)

  claim keeps_start(old output, output, start)
  claim has_block(output, block, source, target, start, count)

  end = start + 4 * count
  floats.separate(input, source.format, @destinations, edit output, start, count)
  proof floats_are_separated(self, source, target, output, block, start, count)
  for done, channel in @silent_channels {
    invariant every other, speaker in target.speakers {
      if source.channel_of(speaker) is not none or @silent_channels[..done].has(other) {
        has_channel(output[other][start..end], block, source, target, count, other)
      }
    }

    samples.silence(edit output[channel][start..end], :float32)
    proof channel_is_silent(output[channel][start..end], block, source, target, count, channel)
  }
}

fn Plan.interleave_floats(
  self,
  input: fn(Size) -> [u8],
  block: ProofOnly<[[u8]]>,
  edit output: [u8],
  count: Size,
) {
  proved require @method is :from_floats,
    is_block(block, @source, count),
    every index in 0..@source.buffer_count() { is_same(input(index), block[index]) }
  proved require count <= @block_frames, @routes.size >= group_size

  claim has_frames(output, block, @source, @target, count)

  silence = silent_floats[..4 * count]
  stride = @target.bytes_per_frame()
  for next in 0..@routes.size by group_size {
    // A group doesn't disturb the channels before it.
    invariant every channel in 0..min(next, @routes.size) {
      has_channel(output, block, @source, @target, count, channel)
    }

    // The last group overlaps the one before it.
    first = min(next, @routes.size - group_size)
    routes = @routes[first..first + group_size]
    var rows = [silence; group_size]
    for j in 0..group_size {
      rows[j] = if routes[j] is some(index) { input(index) } else { silence }
    }

    at = first * @target.format.size

    // Two groups share a cache line, so one prefetches for the even frames and one for the odd.
    ahead = prefetch_distance(at, stride, count) + next / group_size % 2 * stride

    spec before = output

    // allow(slow-guard): the loop only compares eight sizes.
    floats.interleave(rows, edit output, at, @target.format, stride, count, ahead)
    proof group_is_interleaved(self, rows, before, output, block, first, count)
  }
}

// The processor can't foresee the order in which groups visit long frames. So a group that starts
// `at` bytes into them fetches their next cache line, or after the last, the next block's first.
fn prefetch_distance(at: Size, stride: floats.Stride, count: floats.Count) -> Size {
  if stride <= cache_line { return 16 * cache_line }
  if at + cache_line < stride { cache_line } else { count * stride - at }
}
