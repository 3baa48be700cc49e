// Converts a stream whose buffers may be cut anywhere.

import ../layouts/layout { Layout }
import ./backlog { Backlog }
import ./outputs
import ./plan { Plan }

pub type Converter {
  plan: Plan,
  backlogs: List<Backlog>,
  // Saves looking at every backlog to learn that they're all empty.
  is_caught_up: Bool = true,
} where backlogs.size > 0
  claim if @is_caught_up {
    every backlog in @backlogs { backlog.waiting().is_empty() }
  }

pub fn Converter.new(take source: Layout, take target: Layout) -> Converter {
  claim never panics

  backlogs = List.filled(source.buffer_count(), Backlog())
  Converter { plan: Plan(source, target), backlogs }
}

// Converts every frame that's now whole, and returns how many there were. The other bytes wait for
// the next call.
//
// The input is one buffer if the source is interleaved, and otherwise one for each channel. They
// can have any sizes. The output is replaced by the target's buffers, and its memory is reused.
pub fn Converter.convert(edit self, input: [[u8]], edit output: List<List<u8>>) -> Size {
  require input.size == @buffer_count()

  @convert_buffers(index => input[index], edit output)
}

// The same as `convert`, for a list of lists, which would take an allocation to turn into slices.
pub fn Converter.convert_lists(edit self, input: [List<u8>], edit output: List<List<u8>>) -> Size {
  require input.size == @buffer_count()

  @convert_buffers(index => input[index][..], edit output)
}

fn Converter.convert_buffers(
  edit self,
  input: fn(Size) -> [u8],
  edit output: List<List<u8>>,
) -> Size {
  spec before = old @backlogs
  spec step = (old @plan).source.bytes_per_frame()

  // Just the converted frames' bytes are used up, and no whole frame is held back.
  claim every index, backlog in @backlogs {
    backlog.waiting() == (before[index].waiting() + input(index))[result * step..]
  }

  claim any backlog in @backlogs { backlog.waiting().size < step }

  frame_size = @plan.source.bytes_per_frame()

  // Most callers only ever pass whole frames, which needn't touch the backlogs.
  size = input(0).size
  if @is_caught_up and size % frame_size == 0 and all_have_size(input, @backlogs.size, size) {
    convert_frames(
      edit @plan,
      (index, at, n) => input(index)[at..at + n],
      edit output,
      size / frame_size,
    )
    return size / frame_size
  }

  block_frames = @plan.block_frames
  var available = Int.max_value()
  for index, edit backlog in @backlogs {
    invariant @backlogs.size == before.size
    invariant every i in index..before.size { @backlogs[i].waiting() == before[i].waiting() }
    invariant every i in 0..index {
      @backlogs[i].stream(input(i)) == before[i].waiting() + input(i)
    }

    invariant available >= 0
    invariant if index == 0 {
      available == Int.max_value()
    } else {
      any i in 0..index { available == before[i].waiting().size + input(i).size }
    }

    available = min(available, backlog.waiting().size + input(index).size)
    backlog.begin(input(index), block_frames * frame_size)
  }

  frames = available / frame_size
  convert_frames(
    edit @plan,
    (index, at, n) => @backlogs[index].block(input(index), at, n),
    edit output,
    frames,
  )

  @is_caught_up = true
  for index, edit backlog in @backlogs {
    invariant @backlogs.size == before.size
    invariant every i in index..before.size {
      @backlogs[i].stream(input(i)) == before[i].waiting() + input(i)
    }

    invariant every i in 0..index {
      @backlogs[i].waiting() == (before[i].waiting() + input(i))[frames * frame_size..]
    }

    invariant if @is_caught_up {
      every i in 0..index { @backlogs[i].waiting().is_empty() }
    }

    backlog.end(input(index), frames * frame_size)
    if not backlog.waiting().is_empty() { @is_caught_up = false }
  }

  frames
}

fn all_have_size(input: fn(Size) -> [u8], buffers: Size, size: Size) -> Bool {
  claim if result {
    every index in 0..buffers { input(index).size == size }
  }

  for index in 0..buffers {
    if input(index).size != size { return false }
  }

  true
}

// Replaces the output, a block at a time. `input` takes a buffer's index, a position and a size.
fn convert_frames(
  edit plan: Plan,
  input: fn(Size, Size, Size) -> [u8],
  edit output: List<List<u8>>,
  frames: Size,
) {
  outputs.resize(edit output, plan.target.buffer_count(), frames * plan.target.bytes_per_frame())
  frame_size = plan.source.bytes_per_frame()
  block_frames = plan.block_frames
  for first in 0..frames by block_frames {
    count = min(block_frames, frames - first)
    at: Size = first * frame_size
    size: Size = count * frame_size
    plan.convert(index => input(index, at, size), edit output, first, count)
  }
}

// The number of buffers that `convert` takes.
pub fn Converter.buffer_count(self) -> Size { @backlogs.size }

// The number of input bytes that are waiting for the rest of their frame. If it isn't 0 when the
// stream ends, the stream was cut short.
pub fn Converter.waiting_bytes(self) -> Size { @backlogs.sum(backlog => backlog.waiting().size) }

// Forgets the waiting bytes, as after a seek.
pub fn Converter.reset(edit self) {
  for edit backlog in @backlogs { backlog.clear() }
  @is_caught_up = true
}
