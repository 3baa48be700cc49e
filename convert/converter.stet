// Converts a stream whose buffers may be cut anywhere.

part proofs/converter

import ../layouts/layout { Layout }
import ../layouts/mixing { Mixing }
import ./backlog { Backlog, block_is_on_one_side, frames_are_in_block, is_in_block }
import ./dithering { Dither, Dithering, initial_dithering }
import ./feeds
import ./grid { is_same }
import ./noise { Position }
import ./outputs { keeps_start }
import ./pipeline { Pipeline }
import ./rendered_sound { heard, is_rendered, sent }
import ./sound { buffer_of, sample_in }

pub type Converter {
  pipeline: Pipeline,
  backlogs: List<Backlog>,
  // Saves looking at every backlog to learn that they're all empty.
  is_caught_up: Bool = true,
} where backlogs.size > 0
  claim @backlogs.size == @pipeline.source.buffer_count()
  claim if @is_caught_up {
    every backlog in @backlogs { backlog.waiting().is_empty() }
  }

pub fn Converter.new(
  take source: Layout,
  take target: Layout,
  mixing: Mixing = :off,
  dither: Dither = :off,
) -> Converter {
  claim never panics
  claim result.source() == source and result.target() == target and result.mixing() == mixing
  claim result.is_empty()
  claim dithering_of(result) == initial_dithering(source, target, mixing, dither)

  backlogs = List.filled(source.buffer_count(), Backlog())
  Converter { pipeline: Pipeline(source, target, mixing, dither), backlogs }
}

// Converts every frame that's now whole, and returns how many there were. The other bytes wait for
// the next call.
//
// The input is one buffer if the source is interleaved, and otherwise one for each channel. They
// can have any sizes. The output is replaced by the target's buffers, and its memory is reused.
pub fn Converter.convert(edit self, input: [[u8]], edit output: List<List<u8>>) -> Size {
  require input.size == @buffer_count()

  claim @has_converted(old self, input, output, result)

  @convert_buffers(index => input[index], proof_only(input), edit output)
}

// The same as `convert`, for a list of lists, which would take an allocation to turn into slices.
pub fn Converter.convert_lists(edit self, input: [List<u8>], edit output: List<List<u8>>) -> Size {
  require input.size == @buffer_count()

  claim @has_converted(old self, input.map(list => list[..]), output, result)

  @convert_buffers(index => input[index][..], proof_only(input.map(list => list[..])), edit output)
}

fn Converter.convert_buffers(
  edit self,
  input: fn(Size) -> [u8],
  buffers: ProofOnly<[[u8]]>,
  edit output: List<List<u8>>,
) -> Size {
  proved require buffers.size == @backlogs.size
  proved require every index in 0..@backlogs.size { input(index) == buffers[index] }

  claim @has_converted(old self, buffers, output, result)

  spec streams = @streams(buffers)
  frame_size = @pipeline.source.bytes_per_frame()

  // Most callers only ever pass whole frames, which needn't touch the backlogs.
  size = input(0).size
  if @is_caught_up and size % frame_size == 0 and all_have_size(input, @backlogs.size, size) {
    convert_frames(
      edit @pipeline,
      (index, at, length) => input(index)[at..at + length],
      proof_only(streams),
      edit output,
      size / frame_size,
    )
    return size / frame_size
  }

  block_size = @pipeline.block_frames * frame_size
  frames = begin_each(edit @backlogs, input, proof_only(streams), block_size) / frame_size

  // No block lies partly in a backlog and partly in the input, so each can be read in one piece.
  proof blocks_can_be_read(@backlogs, input, streams, block_size)
  convert_frames(
    edit @pipeline,
    (index, at, length) => @backlogs[index].block(input(index), at, length),
    proof_only(streams),
    edit output,
    frames,
  )
  @is_caught_up = end_each(edit @backlogs, input, proof_only(streams), frames * frame_size)
  frames
}

// Returns the size of the shortest stream.
inline fn begin_each(
  edit backlogs: [Backlog],
  input: fn(Size) -> [u8],
  streams: ProofOnly<[[u8]]>,
  block_size: Size,
) -> Size {
  proved require streams.size == backlogs.size > 0, block_size > 0
  proved require every i in 0..backlogs.size { backlogs[i].waiting() + input(i) == streams[i] }

  claim every i in 0..backlogs.size {
    backlogs[i].stream(input(i)) == streams[i] and backlogs[i].is_aligned(input(i), block_size)
  }

  claim every stream in streams { result <= stream.size }
  claim any stream in streams { result == stream.size }

  var available = Int.max_value()
  for index, edit backlog in backlogs {
    invariant if index == 0 {
      available == Int.max_value()
    } else {
      any i in 0..index { available == streams[i].size }
    }

    available = min(available, backlog.waiting().size + input(index).size)
    backlog.begin(input(index), block_size)
  }

  available
}

// Returns whether no bytes are left waiting.
inline fn end_each(
  edit backlogs: [Backlog],
  input: fn(Size) -> [u8],
  streams: ProofOnly<[[u8]]>,
  used: Size,
) -> Bool {
  proved require streams.size == backlogs.size, every stream in streams { used <= stream.size }
  proved require every i in 0..backlogs.size { backlogs[i].stream(input(i)) == streams[i] }

  claim every i in 0..backlogs.size { backlogs[i].waiting() == streams[i][used..] }
  claim if result {
    every backlog in backlogs { backlog.waiting().is_empty() }
  }

  var is_caught_up = true
  for index, edit backlog in backlogs {
    // The backlogs that are done hold just the unused ends of their streams.
    invariant every i in 0..index { backlogs[i].waiting() == streams[i][used..] }

    // The flag is only still set if none of them holds anything.
    invariant if is_caught_up {
      every i in 0..index { backlogs[i].waiting().is_empty() }
    }

    backlog.end(input(index), used)
    if not backlog.waiting().is_empty() { is_caught_up = false }
  }

  is_caught_up
}

fn all_have_size(input: fn(Size) -> [u8], buffers: Size, size: Size) -> Bool {
  claim if result {
    every index in 0..buffers { input(index).size == size }
  }

  for index in 0..buffers {
    if input(index).size != size { return false }
  }

  true
}

// Replaces the output with the streams' frames, a block at a time. Given a buffer's index, a
// position and a size, `read_block` returns that piece of its stream. It's only asked for blocks.
fn convert_frames(
  edit pipeline: Pipeline,
  read_block: fn(Size, Size, Size) -> [u8],
  streams: ProofOnly<[[u8]]>,
  edit output: List<List<u8>>,
  frames: Size,
) {
  spec block_size = (old pipeline).block_frames * (old pipeline).source.bytes_per_frame()

  proved require hold_frames(streams, pipeline.source, frames)
  proved require reads_blocks(read_block, streams, block_size)

  claim pipeline.has_settings_of(old pipeline) and pipeline.has_sizes(output, frames)
  claim pipeline.has_rendered(output, streams, (old pipeline).dithering(), frames)

  spec dithering = pipeline.dithering()
  outputs.resize(
    edit output,
    pipeline.target.buffer_count(),
    frames * pipeline.target.bytes_per_frame(),
  )
  for first in 0..frames by pipeline.block_frames {
    // Each block adds its frames to those that are done, and leaves them alone.
    invariant pipeline.has_settings_of(old pipeline) and pipeline.has_sizes(output, frames)
    invariant pipeline.has_rendered(output, streams, dithering, min(first, frames))

    (count, at, size) = find_block(pipeline, first, frames)
    proof frames_are_in_block(
      first,
      count,
      pipeline.source.bytes_per_frame(),
      pipeline.block_frames,
    )
    spec block = streams.map(stream => stream[at..at + size])
    convert_block(
      edit pipeline,
      index => read_block(index, at, size),
      proof_only(block),
      streams,
      edit output,
      first,
      count,
      proof_only(frames),
      proof_only(dithering),
    )
  }
}

// Returns the number of frames in the block that starts with this one, and the block's position and
// size in each of the source's buffers.
inline fn find_block(pipeline: Pipeline, first: Size, frames: Size) -> (Size, Size, Size) {
  proved require first < frames

  spec step = pipeline.source.bytes_per_frame()

  claim result.0 == min(pipeline.block_frames, frames - first)
  claim result.1 == first * step
    and result.2 == result.0 * step
    and result.1 + result.2 <= frames * step

  frame_size = pipeline.source.bytes_per_frame()
  count = min(pipeline.block_frames, frames - first)
  (count, first * frame_size, count * frame_size)
}

inline fn convert_block(
  edit pipeline: Pipeline,
  input: fn(Size) -> [u8],
  block: ProofOnly<[[u8]]>,
  streams: ProofOnly<[[u8]]>,
  edit output: [List<u8>],
  first: Size,
  count: Size,
  frames: ProofOnly<Size>,
  dithering: ProofOnly<Dithering>,
) {
  spec at = first * (old pipeline).source.bytes_per_frame()
  spec size = count * (old pipeline).source.bytes_per_frame()

  proved require first + count <= frames, pipeline.has_sizes(output, frames)
  proved require streams.size == pipeline.source.buffer_count(), at >= 0, size >= 0
  proved require every stream in streams { at + size <= stream.size }
  proved require block.size == streams.size,
    every index, stream in streams { block[index] == stream[at..at + size] }
  proved require every index in 0..pipeline.source.buffer_count() {
    is_same(input(index), block[index])
  }

  proved require pipeline.has_rendered(output, streams, dithering, first)

  claim pipeline.has_settings_of(old pipeline) and pipeline.has_sizes(output, frames)
  claim pipeline.has_rendered(output, streams, dithering, first + count)

  pipeline.convert(input, block, edit output, first, count)
  proof block_is_added(pipeline, old output, output, streams, block, dithering, first, count)
}

// The number of buffers that `convert` takes.
pub fn Converter.buffer_count(self) -> Size {
  claim result == @source().buffer_count()

  @backlogs.size
}

// The number of input bytes that are waiting for the rest of their frame. If it isn't 0 when the
// stream ends, the stream was cut short.
pub fn Converter.waiting_bytes(self) -> Size {
  claim result == @waiting().sum(bytes => bytes.size)

  @backlogs.sum(backlog => backlog.waiting().size)
}

// Forgets the waiting bytes, as after a seek, and starts any dither's noise again.
pub fn Converter.reset(edit self) {
  claim @is_empty()
  claim @source() == (old self).source() and @target() == (old self).target()
  claim @mixing() == (old self).mixing()
  claim dithering_of(self) == dithering_of(old self).rewound()

  for edit backlog in @backlogs { backlog.clear() }
  @is_caught_up = true
  @pipeline.rewind()
}

// The claims above are written in these terms.

pub spec fn Converter.source(self) -> Layout { @pipeline.source }
pub spec fn Converter.target(self) -> Layout { @pipeline.target }
pub spec fn Converter.mixing(self) -> Mixing { @pipeline.mixing }

// As a method, this would make its type a part of what callers see.
pub spec fn dithering_of(converter: Converter) -> Dithering { converter.pipeline.dithering() }

// For callers' own claims, the number of frames that it has dithered since it was made or reset.
pub spec fn Converter.position(self) -> Position? {
  if dithering_of(self) is :at(position) { position } else { none }
}

// The bytes of each of the source's buffers that are waiting for the rest of their frame.
pub spec fn Converter.waiting(self) -> [[u8]] { @backlogs.map(backlog => backlog.waiting()) }

pub spec fn Converter.is_empty(self) -> Bool {
  every bytes in @waiting() { bytes.is_empty() }
}

// All that one call does, given the converter as it was before the call.
pub spec fn Converter.has_converted(
  self,
  before: Converter,
  input: [[u8]],
  output: [List<u8>],
  frames: Int,
) -> Bool {
  (source, target, mixing) = (before.source(), before.target(), before.mixing())
  streams = before.streams(input)
  used = frames * source.bytes_per_frame()
  @source() == source
    and @target() == target
    and @mixing() == mixing
    and dithering_of(self) == dithering_of(before).after(frames)
    // The output has just these frames, where each speaker plays what feeds it, or is silent.
    and is_rendered(output, streams, source, target, mixing, dithering_of(before), frames)
    and (every buffer in output { buffer.size == frames * target.bytes_per_frame() })
    // Just their bytes are used up, and no whole frame is held back.
    and (every index, stream in streams {
      0 <= used <= stream.size and @waiting()[index] == stream[used..]
    })
    and any stream in streams { stream.size - used < source.bytes_per_frame() }
}

// The bytes that a call can convert: for each buffer, those that are waiting and then the new ones.
pub spec fn Converter.streams(self, input: [[u8]]) -> [[u8]] {
  opaque

  claim result.size == @backlogs.size
  claim every index in 0..@backlogs.size {
    result[index] == @waiting()[index] + (input.get(index) else [])
  }

  range_list(0, @backlogs.size)
    .map(index => @backlogs[index].waiting() + (input.get(index) else []))
}

// Whether each of a layout's buffers has at least this many frames.
spec fn hold_frames(streams: [[u8]], source: Layout, frames: Int) -> Bool {
  streams.size == source.buffer_count()
    and every stream in streams { frames * source.bytes_per_frame() <= stream.size }
}
