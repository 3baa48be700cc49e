import audio_channels { stereo }
import random
import ../layouts/format { Format }
import ../layouts/layout { Arrangement }
import ../checks/helpers { numbered }
import ../checks/inputs { any_samples, any_sound, any_speakers }
import ../checks/model { plain_stream }

test "a partial frame waits for the next call" {
  var converter = Converter(Layout(:int16, :interleaved, stereo), Layout(:int16, :separate, stereo))
  var output = List<List<u8>>()
  expect converter.convert([[1, 2, 3, 4, 5, 6, 7]], edit output) == 1
  expect output == [[1, 2], [3, 4]] and converter.waiting_bytes() == 3
  expect converter.convert([[]], edit output) == 0 and output == [[], []]
  expect converter.convert([[8]], edit output) == 1
  expect output == [[5, 6], [7, 8]] and converter.waiting_bytes() == 0
}

test "a channel that's ahead waits for the others, even ones that are dropped" {
  source = Layout(:uint8, :separate, stereo)
  var converter = Converter(source, Layout(:uint8, :interleaved, [:front_center, :front_left]))
  var output = List<List<u8>>()
  expect converter.convert([[1, 2, 3], [9]], edit output) == 1 and output == [[128, 1]]
  expect converter.convert([[], [9, 9, 9]], edit output) == 2 and output == [[128, 2, 128, 3]]
  expect converter.waiting_bytes() == 1
}

test "whole frames queue behind the bytes that are waiting, until those are used up" {
  source = Layout(:uint8, :separate, stereo)
  var converter = Converter(source, Layout(:uint8, :interleaved, stereo)), output = List<List<u8>>()
  expect converter.convert([[1], [2]], edit output) == 1 and output == [[1, 2]]
  expect converter.convert([[], [4]], edit output) == 0 and output == [[]]
  expect converter.convert([[3], [6]], edit output) == 1 and output == [[3, 4]]
  expect converter.convert([[5], []], edit output) == 1 and output == [[5, 6]]
  expect converter.is_caught_up
  expect converter.convert([[7], [8]], edit output) == 1 and output == [[7, 8]]
}

test "a reset forgets a partial frame, and the output's old contents are replaced" {
  layout = Layout(:int16, :interleaved, stereo)
  var converter = Converter(layout, layout), output: List<List<u8>> = [[7, 7, 7, 7, 7], [7]]
  expect converter.convert([[9, 9, 9]], edit output) == 0
  converter.reset()
  expect converter.convert([[1, 2, 3, 4]], edit output) == 1 and output == [[1, 2, 3, 4]]
}

test "a reset forgets what every channel had waiting" {
  source = Layout(:uint8, :separate, stereo)
  var converter = Converter(source, Layout(:uint8, :interleaved, stereo)), output = List<List<u8>>()
  expect converter.convert(each([[], [9]], [[9], []]), edit output) == 0
  converter.reset()
  expect converter.waiting_bytes() == 0

  // These are out of step, so they go through the backlogs.
  expect converter.convert([[1, 3], [2]], edit output) == 1 and output == [[1, 2]]
}

test "every speaker with no source is silent, though the output held sound" {
  speakers = numbered(10)
  source = Layout(:int24, :interleaved, speakers[..8])
  var converter = Converter(source, Layout(:float32, :separate, speakers))
  var output = List.filled(10, List.filled(4, u8(0x3e)))
  expect converter.convert([List.filled(24, u8(0x40))], edit output) == 1
  expect output[8..] == [[0, 0, 0, 0], [0, 0, 0, 0]]
}

// Leaves sound in the output, so that a byte which the next call doesn't write is noticed, even if
// it should be silent. The buffers are long enough that the call has none to add.
fn spoil(edit output: List<List<u8>>, target: Layout, frames: Int) {
  buffer = List.filled(frames * target.bytes_per_frame(), u8(0x3e))
  output = List.filled(target.buffer_count(), buffer)
}

// Feeds a random stream to a converter, with each buffer cut at its own places, and compares what
// comes out with the plain version.
fn expect_plain_result(edit rng: random.Rng, source: Layout, target: Layout, frames: Int) {
  stream = any_sound(edit rng, source, frames)
  var converter = Converter(source, target), output = List<List<u8>>()
  var sent = List.filled(stream.size, 0), received = List.filled(target.buffer_count(), List<u8>())
  var total = 0
  while total < frames {
    var pieces = List<[u8]>()
    for index, buffer in stream {
      size = rng.below(if rng.below(3) == 0 { 8 } else { buffer.size + 1 })
      piece = buffer[sent[index]..].first_items(size)
      sent[index] += piece.size
      pieces.push(piece)
    }

    if rng.below(4) > 0 { spoil(edit output, target, frames) }
    total += converter.convert(pieces, edit output)
    for index, buffer in output { received[index].extend(buffer) }
    expect sent.min() is some(least) and total == least / source.bytes_per_frame()
    expect converter.waiting_bytes()
      == sent.sum() - total * source.speakers.size * source.format.size
  }

  expect received == plain_stream(stream, source, target)

  // The same converter gives the same again, from the stream in one piece.
  spoil(edit output, target, frames)
  expect converter.convert_lists(stream, edit output) == frames and output == received
}

type Channels = Int where 1 <= it <= 20
data Side { format: Format, arrangement: Arrangement, channels: Channels }

test "any stream agrees with the plain version" (a: Side, b: Side, frames: u8, seed: u16) {
  var rng = random.new(seed)
  among = max(a.channels, b.channels) + rng.below(min(a.channels, b.channels) + 1)
  source = Layout(a.format, a.arrangement, any_speakers(edit rng, a.channels, among))
  target = Layout(b.format, b.arrangement, any_speakers(edit rng, b.channels, among))
  expect_plain_result(edit rng, source, target, frames)
}

// Between them, these take every method, and every choice of the working format.
test "every pair of formats and arrangements agrees with the plain version" {
  var rng = random.new(3)
  (source_format, target_format) = (each(Format.all), each(Format.all))
  for source_arrangement in Arrangement.all {
    for target_arrangement in Arrangement.all {
      for (sources, targets) in [(1, 2), (2, 1), (2, 2), (6, 8), (18, 17)] {
        source = Layout(source_format, source_arrangement, any_speakers(edit rng, sources, sources))
        target = Layout(target_format, target_arrangement, any_speakers(edit rng, targets, targets))
        expect_plain_result(edit rng, source, target, 40)
        expect_plain_result(
          edit rng,
          source,
          Layout(target_format, target_arrangement, source.speakers),
          20,
        )
      }
    }
  }
}

test "a stream of several blocks agrees with the plain version" {
  var rng = random.new(4)
  channels = each(2, 6, 70)
  source = Layout(:int24, each(Arrangement.all), any_speakers(edit rng, channels, channels))
  speakers = each(source.speakers, any_speakers(edit rng, channels, channels + 1))
  target = Layout(:float32, each(Arrangement.all), speakers)
  frames = if channels == 70 {
    300
  } else {
    3 * Converter(source, target).pipeline.block_frames + 5
  }

  expect_plain_result(edit rng, source, target, frames)
}

// The counts are on both sides of the edges of a group, a tile and a block.
test "groups of separate floats agree with the plain version" {
  var rng = random.new(5)
  (channels, frames) =
    each((8, 8), (8, 9), (10, 15), (8, 33), (9, 16), (15, 17), (16, 32), (33, 113))
  floats = Layout(:float32, :separate, any_speakers(edit rng, channels, channels + 1))
  format: Format = each(:int24, :int24_in_32, :int32, :float32)
  device = Layout(format, :interleaved, any_speakers(edit rng, channels, channels + 1))
  expect_plain_result(edit rng, floats, device, frames)
  expect_plain_result(edit rng, device, floats, frames)
}

test "any two separate channels of floats agree with the plain version" {
  var rng = random.new(7)
  floats = Layout(:float32, :separate, any_speakers(edit rng, 3, 3))
  device = Layout(each(Format.all), :interleaved, any_speakers(edit rng, 2, 3))
  expect_plain_result(edit rng, floats, device, each(1, 71, 1100))
}

// Every method has limits on its channels or on its frame's bytes, and this crosses them all.
test "every number of channels up to 70 can be reversed" {
  var rng = random.new(8)
  format = each(Format.all)
  for channels in 1..=70 {
    speakers = any_speakers(edit rng, channels, channels)
    source = Layout(format, :interleaved, speakers)
    expect_plain_result(edit rng, source, Layout(format, :interleaved, speakers.reversed()), 3)
  }
}

test "a frame on either side of a vector's size can be widened, padded and thinned" {
  var rng = random.new(9)
  (from, to) = (each(Format.all), each(Format.all))
  for extra in 0..=1 {
    (most_sources, most_targets) = (64 / from.size + extra, 64 / to.size + extra)
    for (sources, targets) in [(most_sources, 2), (2, most_targets), (most_targets, most_targets)] {
      among = max(sources, targets)
      source = Layout(from, :interleaved, any_speakers(edit rng, sources, among))
      target = Layout(to, :interleaved, any_speakers(edit rng, targets, among))
      expect_plain_result(edit rng, source, target, 3)
    }
  }
}

// The sizes are on both sides of the limits for groups, with several speakers silent or dropped.
test "separate floats agree with the plain version, whichever side has more channels" {
  var rng = random.new(10)
  (separate, interleaved) = (each(4, 5, 8, 12), each(7, 8, 9, 10, 15, 16))
  among = max(separate, interleaved) + 2
  floats = Layout(:float32, :separate, any_speakers(edit rng, separate, among))
  device = Layout(:int24, :interleaved, any_speakers(edit rng, interleaved, among))
  expect_plain_result(edit rng, floats, device, 20)
  expect_plain_result(edit rng, device, floats, 20)
}

type Step = send(u8, u8, u8) | send_frames(u8) | reset

test "calls and resets in any order agree with plain lists of what's waiting" (
  steps: List<Step>,
  arrangement: Arrangement,
  seed: u16,
) {
  var rng = random.new(seed)
  source = Layout(:int16, arrangement, any_speakers(edit rng, 3, 4))
  target = Layout(:int24, :interleaved, any_speakers(edit rng, 3, 4))
  frame_size = source.bytes_per_frame()
  var converter = Converter(source, target), output = List<List<u8>>()
  var waiting = List.filled(source.buffer_count(), List<u8>())
  for step in steps {
    sizes = match step {
      :send(a, b, c) => [a % 8, b % 8, c % 8].map(size => Int(size))
      :send_frames(frames) => List.filled(3, frames % 4 * frame_size)
      :reset => {
        converter.reset()
        for edit bytes in waiting { bytes.clear() }
        expect converter.waiting_bytes() == 0
        continue
      }
    }

    input = sizes[..waiting.size].map(size => any_samples(edit rng, :uint8, size))
    for index, edit bytes in waiting { bytes.extend(input[index]) }
    frames = converter.convert_lists(input, edit output)
    expect output == plain_stream(waiting, source, target)
    expect frames * target.bytes_per_frame() == output[0].size
    for edit bytes in waiting { bytes.remove_range(0, frames * frame_size) }
    expect converter.waiting_bytes() == waiting.sum(bytes => bytes.size)
  }
}
