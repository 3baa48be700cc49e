// Shows that moving bytes by a shuffle's tables is the same as converting each sample.

part of shuffle

proof fn origin_is_in_frame(source: Layout, target: Layout, frames: Int, frame: Int, column: Int) {
  require can_convert(source, target), 0 <= frame < frames, 0 <= column < target.bytes_per_frame()

  spec route = route_at(source, target, column)

  claim column / target.format.size < target.speakers.size
  claim if origin(route, column % target.format.size, source.format, target.format) is some(at) {
    0 <= at < source.bytes_per_frame()
      and frame * source.bytes_per_frame() + at < frames * source.bytes_per_frame()
  }
}

// What the tables make of one byte of a frame.
spec fn moved_byte(
  input: [u8],
  stride: Int,
  frame: Int,
  route: Size?,
  byte: Int,
  from: Format,
  to: Format,
) -> u8 {
  require 0 <= byte < 4

  read = if origin(route, byte, from, to) is some(at) {
    cell(input, stride, frame, at)
  } else {
    u8(0)
  }

  read ^ flips(route, byte, from, to)
}

proof fn byte_is_moved(
  tables: Shuffle,
  source: Layout,
  target: Layout,
  input: [u8],
  output: [u8],
  count: Int,
  frame: Int,
  channel: Int,
  byte: Int,
) {
  spec input_size = source.bytes_per_frame()
  spec output_size = target.bytes_per_frame()

  require tables.suits(source, target), tables.has_shuffled(input, output, output.size)
  require input.size == count * input_size, output.size == count * output_size
  require 0 <= frame < count, 0 <= channel < target.speakers.size, 0 <= byte < target.format.size

  spec route = source.channel_of(target.speakers[channel])
  spec column = channel * target.format.size + byte

  claim cell(output, output_size, frame, column)
    == moved_byte(input, input_size, frame, route, byte, source.format, target.format)

  frames = vector_size / max(input_size, output_size)
  (step, within) = (frame / frames, frame % frames)
  k = within * output_size + column
  i = frame * output_size + column
  grid.locate(target.format.size, channel, byte)
  mul_monotonic(within + 1, frames, output_size)
  mul_monotonic(frame + 1, count, input_size)
  prove i / tables.output_step == step and i % tables.output_step == k
  prove tables.gives(input, step * tables.input_step, k, output[i])
  prove is_entry(
    tables.picks[k],
    tables.kept_bits[k],
    tables.flipped_bits[k],
    source,
    target,
    within,
    column,
  )
  origin_is_in_frame(source, target, frames, within, column)
  prove route_at(source, target, column) == route
  if origin(route, byte, source.format, target.format) is some(at) {
    prove step * tables.input_step + tables.picks[k] == frame * input_size + at
  }
}

proof fn moved_bytes_are_converted(
  input: [u8],
  stride: Int,
  frame: Int,
  route: Size?,
  from: Format,
  to: Format,
) {
  require only_moves_bytes(from, to)

  claim samples.word_of(
    moved_byte(input, stride, frame, route, 0, from, to),
    moved_byte(input, stride, frame, route, 1, from, to),
    moved_byte(input, stride, frame, route, 2, from, to),
    moved_byte(input, stride, frame, route, 3, from, to),
    to,
  ) == samples.routed_word(input, stride, frame, route, from, to)
}

// Each of the target's channels has the converted samples of its speaker, or silence.
pub proof fn samples_are_converted(
  tables: Shuffle,
  source: Layout,
  target: Layout,
  input: [u8],
  output: [u8],
  count: Int,
) {
  spec input_size = source.bytes_per_frame()
  spec output_size = target.bytes_per_frame()

  require tables.suits(source, target), tables.has_shuffled(input, output, output.size)
  require input.size == count * input_size, output.size == count * output_size

  claim every channel, speaker in target.speakers {
    every frame in 0..count {
      word_in(output, output_size, frame, channel * target.format.size, target.format)
        == samples.routed_word(
          input,
          input_size,
          frame,
          source.channel_of(speaker),
          source.format,
          target.format,
        )
    }
  } by {
    byte_is_moved(tables, source, target, input, output, count, frame, channel, 0)
    if target.format.size > 1 {
      byte_is_moved(tables, source, target, input, output, count, frame, channel, 1)
    }

    if target.format.size > 2 {
      byte_is_moved(tables, source, target, input, output, count, frame, channel, 2)
    }

    if target.format.size > 3 {
      byte_is_moved(tables, source, target, input, output, count, frame, channel, 3)
    }

    moved_bytes_are_converted(
      input,
      input_size,
      frame,
      source.channel_of(speaker),
      source.format,
      target.format,
    )
  }
}
