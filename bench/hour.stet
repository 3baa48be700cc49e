// Times an hour of 48 kHz sound from each of six streams, which arrives in four kinds of buffer.
//
// The arguments are the minutes of sound, and the frames in the clip that each stream plays over
// and over. With a clip of 0, every buffer is at the same address, as when it has just been filled.

import audio_channels { Arrangement, Converter, Format, Layout, Speaker }
import audio_channels as audio
import random
import ../checks/helpers { numbered }

const frames_per_minute = 60 * 48_000
const alsa_5_1: List<Speaker> = audio.quad + [:front_center, :low_frequency]
const alsa_7_1: List<Speaker> = alsa_5_1 + [:side_left, :side_right]

data Stream { name: Text, source: Layout, device: Layout }
data NotANumber {}

fn streams() -> List<Stream> {
  [
    Stream {
      name: "stereo",
      source: Layout(:float32, :separate, audio.stereo),
      device: Layout(:int16, :interleaved, audio.stereo),
    },
    Stream {
      name: "stereo to 7.1",
      source: Layout(:int16, :interleaved, audio.stereo),
      device: Layout(:int32, :interleaved, audio.surround_7_1),
    },
    Stream {
      name: "5.1",
      source: Layout(:int24, :interleaved, audio.surround_5_1),
      device: Layout(:int24, :interleaved, alsa_5_1),
    },
    Stream {
      name: "7.1",
      source: Layout(:float32, :separate, audio.surround_7_1),
      device: Layout(:int24_in_32, :interleaved, alsa_7_1),
    },
    Stream {
      name: "32 channels",
      source: Layout(:int24, :interleaved, numbered(32)),
      device: Layout(:float32, :separate, numbered(32)),
    },
    Stream {
      name: "64 channels",
      source: Layout(:float32, :separate, numbered(64)),
      device: Layout(:int32, :interleaved, numbered(64)),
    },
  ]
}

// The device's layout, among 23 others that each lack one of the source's speakers.
fn offers(stream: Stream) -> List<Layout> {
  var layouts = List<Layout>()
  for number in 0..23 {
    var speakers = copy stream.source.speakers
    speakers[number % speakers.size] = :top_center
    layouts.push(Layout(Format.all[number % 6], Arrangement.all[number / 6 % 2], speakers))
  }

  layouts.insert(17, stream.device)
  layouts
}

// The sizes of each call's buffers, from 1,000 to 4,000 bytes. Every buffer ends inside a sample,
// channels get up to 4,000 bytes out of step, and they're back in step after the last call.
fn uneven_calls(edit rng: random.Rng, source: Layout) -> List<List<Size>> {
  var calls = List<List<Size>>(), sent = List.filled(source.buffer_count(), 0), pace = 0
  while calls.size < 251 or sent.min() != sent.max() {
    pace += 1010 + rng.below(2980)
    spread = if calls.size < 251 and sent.size > 1 { 3990 } else { 1 }
    var sizes = List<Size>()
    for edit total in sent {
      var size = (pace + rng.below(spread) - total).clamp(1000, 3999)
      if (total + size) % source.format.size == 0 { size += 1 }
      total += size
      sizes.push(size)
    }

    calls.push(sizes)
  }

  calls
}

fn any_bytes(edit rng: random.Rng, format: Format, size: Size) -> List<u8> {
  if format != :float32 { return List.filled_by(size, _ => u8(rng.below(256))) }

  var bytes = List.filled(size, u8(0))
  for at in 0..size by 4 { bytes.store_le32(at, F32(2.1 * rng.float() - 1.05).bits()) }
  bytes
}

// Prints the time for each kind of buffer, and returns a checksum of some of the output.
fn play(stream: Stream, frames: Int, clip_frames: Int) -> u32 {
  source = stream.source
  layouts = offers(stream)
  choice = audio.choose(source, layouts) else panic("there are offers")
  var converter = Converter(source, layouts[choice.index()]), output = List<List<u8>>()

  var rng = random.new(1)
  step = source.bytes_per_frame()
  clip_size = max(clip_frames, 4096) * step
  clip = List.filled_by(source.buffer_count(), _ => any_bytes(edit rng, source.format, clip_size))
  var quarters = List<List<List<Size>>>()
  for count in [64, 480, 4096] { quarters.push([List.filled(clip.size, count * step)]) }
  quarters.push(uneven_calls(edit rng, source))

  var input = clip.map(buffer => buffer[..0]), checksum = u32(0), line = stream.name.pad_end(14)
  for calls in quarters {
    start = Clock.monotonic()
    var positions = List.filled(clip.size, 0), played = 0, call = 0
    while played < frames / 4 {
      for index, size in calls[call] {
        // Going back by whole floats keeps them ordinary numbers.
        next = positions[index]
        at = if next + size <= clip_frames * step { next } else { next % 4 }
        input[index] = clip[index][at..at + size]
        positions[index] = at + size
      }

      played += converter.convert(input, edit output)
      checksum = checksum *% 31 +% u32(output[0].last() else 0)
      call = if call + 1 < calls.size { call + 1 } else { 0 }
    }

    line.add((1000.0 * (Clock.monotonic() - start).float_seconds()).to_fixed(1).pad_start(8))
    for buffer in output {
      for byte in buffer { checksum = checksum *% 31 +% u32(byte) }
    }
  }

  Console.print(line)
  checksum
}

fn argument(position: Size, default: Int) -> Int {
  text = Env.args().get(position) else return default
  text.to_int() else fail NotANumber {}
}

fn main() {
  (minutes, clip_frames) = (argument(0, 60), argument(1, 0))
  Console.print("milliseconds        64     480    4096  uneven")
  start = Clock.monotonic()
  checksums = streams().map(stream => play(stream, minutes * frames_per_minute, clip_frames))
  Console.print("in all {(Clock.monotonic() - start).ms()}")
  Console.print("checksums {checksums}")
}
