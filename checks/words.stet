// Compares the arithmetic of each vector loop with the plain version, on words in great numbers.
//
// With no arguments it tries every pair of formats, on every sample of up to three bytes and on
// some of the wider ones. Given two formats, it tries every word that the first can hold.

import audio_channels { Arrangement, Format, Layout }
import ./helpers { converted, numbered }
import ./model { plain_samples }

data Mismatch { what: Text }
data UnknownFormat { name: Text }

const batch_size = 1 << 14

// Between them, these take every method of a plan.
data Shape { channels: Int, from: Arrangement, to: Arrangement, is_reversed: Bool = false }

const shapes: List<Shape> = [
  Shape { channels: 1, from: :separate, to: :separate },
  Shape { channels: 2, from: :separate, to: :interleaved },
  Shape { channels: 2, from: :interleaved, to: :interleaved, is_reversed: true },
  Shape { channels: 8, from: :separate, to: :interleaved },
  Shape { channels: 8, from: :interleaved, to: :separate },
]

// Lays out a batch of samples, of which the first share goes to speaker 0, the next to 1 and so on.
fn arrange(samples: [u8], layout: Layout) -> List<List<u8>> {
  share = samples.size / layout.speakers.size
  rows = layout.speakers.map(speaker => match speaker {
    :aux(number) => copy samples[number * share..][..share]
    else => panic("the speakers are numbered")
  })

  if layout.arrangement == :separate { return rows }

  var frames = List.filled(samples.size, u8(0))
  size = layout.format.size
  for channel, row in rows {
    for byte in 0..size {
      for frame in 0..share / size {
        frames[(frame * rows.size + channel) * size + byte] = row[frame * size + byte]
      }
    }
  }

  [frames]
}

fn check_batch(words: [u32], from: Format, to: Format) {
  var input = List<u8>()
  for word in words {
    for byte in 0..from.size { input.push(u8.wrap(word >> (8 * byte))) }
  }

  expected = plain_samples(input, from, to)
  for shape in shapes {
    speakers = numbered(shape.channels)
    source = Layout(from, shape.from, speakers)
    target = Layout(to, shape.to, if shape.is_reversed { speakers.reversed() } else { speakers })
    if converted(arrange(input, source), source, target) != arrange(expected, target) {
      fail Mismatch { what: "{from} to {to}, as {shape}, in the batch from 0x{words[0].hex(8)}" }
    }
  }
}

// Tries at least `count` words.
fn check_words(from: Format, to: Format, count: Int, word_at: fn(Int) -> Int) {
  for first in 0..count by batch_size {
    check_batch(List.filled_by(batch_size, i => u32.wrap(word_at(first + i))), from, to)
  }
}

fn check_every_word(from: Format, to: Format) {
  check_words(from, to, 1 << (8 * from.size), i => i)
}

fn check_some_words(from: Format, to: Format) {
  // An odd step meets every pattern of low bits, and so many ties.
  check_words(from, to, (1 << 32) / 1021, i => i * 1021)

  // Full scale, zero, infinity and every other power of two are at these words, or next to them.
  check_words(from, to, 4 << 16, i => i / 4 * 0x1_0000 + i % 4 - 2)
}

fn format_named(name: Str) -> Format { Format.from_name(name) else fail UnknownFormat { name } }

fn main() {
  if Env.args() is [from, to] {
    return check_every_word(format_named(from.utf8_lossy()), format_named(to.utf8_lossy()))
  }

  for from in Format.all {
    for to in Format.all {
      if from.size < 4 { check_every_word(from, to) } else { check_some_words(from, to) }
    }
  }
}
