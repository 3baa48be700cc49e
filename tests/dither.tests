// Dither, as a caller sees it.

import audio_channels { Converter, Dither, Format, Layout, Mixing, Speaker }
import audio_channels { loss_between, mono, stereo, surround_5_1, surround_7_1 }
import math { tau }
import random
import ../checks/helpers { converted, floats, integers, interleaved, named_speakers, values }
import ../checks/inputs { any_layout, any_named_speakers, any_sound }
import ../checks/render_model { find_mistake }

const frames = 96_000

// Converts mono sound to int16.
fn played(bytes: List<u8>, format: Format, dither: Dither) -> List<Int> {
  values(converted([bytes], interleaved(mono, format), interleaved(mono), dither: dither)[0])
}

fn dithered_int24(value: Int) -> List<Int> {
  played(integers([value], :int24).repeat(frames), :int24, :triangular)
}

fn is_share(count: Int, share: F64) -> Bool { (F64(count) / F64(frames)).is_near(share, 0.01) }

// Expects only the values from `lowest` up, in these shares.
fn expect_shares(samples: [Int], lowest: Int, shares: [F64]) {
  expect samples.size == frames
  expect samples.min() == lowest and samples.max() == lowest + shares.size - 1
  for above, share in shares {
    expect is_share(samples.count(value => value == lowest + above), share)
  }
}

const quarter_step_shares: List<F64> = [1.0 / 32.0, 22.0 / 32.0, 9.0 / 32.0]

test "a level between two steps is kept on average, but only if that's asked for" {
  input = integers([25_664], :int24).repeat(frames)
  samples = played(input, :int24, :triangular)
  expect_shares(samples, 99, quarter_step_shares)
  expect (F64(samples.sum()) / F64(frames)).is_near(100.25, 0.01)
  expect_shares(played(input, :int24, :off), 100, [1.0])

  var converter = Converter(interleaved(mono, :int24), interleaved(mono)), output = List<List<u8>>()
  _ = converter.convert([input], edit output)
  expect_shares(values(output[0]), 100, [1.0])
}

test "a sample that the device holds exactly gets no noise, but the next one up does" {
  expect_shares(dithered_int24(25_600), 100, [1.0])
  expect_shares(dithered_int24(25_601), 99, [0.123, 0.75, 0.127])
}

fn phase(frame: Int) -> F64 { tau * (F64(frame) + 0.5) / 48.0 }

test "a tone at -100 dB is heard, with no harmonics" {
  input = floats(List.filled_by(48, i => F32(0.00001 * phase(i).sin()))).repeat(10_000)
  expect played(input, :float32, :off) == List.filled(480_000, 0)
  samples = played(input, :float32, :triangular)
  expect samples.size == 480_000 and samples.min() == -1 and samples.max() == 1

  // Every harmonic repeats after 48 frames, so the cycles can be added up first.
  var cycle = List.filled(48, 0)
  for i, value in samples { cycle[i % 48] += value }
  for kilohertz in 1..=23 {
    var sines = 0.0, cosines = 0.0
    for i, total in cycle {
      sines += F64(total) * (F64(kilohertz) * phase(i)).sin()
      cosines += F64(total) * (F64(kilohertz) * phase(i)).cos()
    }

    amplitude = 2.0 * sines.hypot(cosines) / 480_000.0
    expect amplitude.is_near(if kilohertz == 1 { 0.328 } else { 0.0 }, 0.01)
  }
}

test "the noise has no pattern from frame to frame, or between channels" {
  input = integers([128]).repeat(2 * frames)
  (source, target) = (interleaved(stereo), interleaved(stereo, :uint8))
  bytes = converted([input], source, target, dither: :triangular)[0]
  channels = [0, 1].map(channel => List.filled_by(frames, i => Int(bytes[2 * i + channel])))
  expect is_share(differences(channels[0], channels[1]), 0.5)
  for samples in channels {
    expect_shares(samples, 128, [0.5, 0.5])
    expect is_share(differences(samples[1..], samples), 0.5)
  }
}

fn differences(a: [Int], b: [Int]) -> Int {
  var count = 0
  for i, value in a { count += Int(value != b[i]) }
  count
}

// Dithers half a step in every channel, so that each of the device's samples is a coin toss.
fn tosses(speakers: [Speaker], device: [Speaker], length: Int = frames) -> List<List<Int>> {
  input = integers([128]).repeat(speakers.size * length)
  (source, target) = (interleaved(speakers), Layout(:uint8, :separate, device))
  output = converted([input], source, target, dither: :triangular)
  output.map(bytes => bytes.map(byte => Int(byte)))
}

test "a speaker has its own noise, whichever converter and channel play it" {
  pair: List<Speaker> = each(stereo, [:front_left, :aux(0)], [:aux(0), :aux(65_535)])
  alone = pair.map(speaker => tosses([speaker], [speaker])[0])
  expect is_share(differences(alone[0], alone[1]), 0.5)
  expect tosses(pair, pair) == alone
  expect tosses(pair, pair.reversed()) == alone.reversed()
}

// For unrelated speakers, the share's standard deviation is 0.005.
test "no two speakers' noise is alike, when each has a converter of its own" {
  speakers = named_speakers + [u16(0), 1, 2, 17, 18, 256, 65_518, 65_535].map(n => Speaker.aux(n))
  runs = speakers.map(speaker => tosses([speaker], [speaker], 10_000)[0])
  for index, run in runs {
    for other in runs[..index] {
      expect (F64(differences(run, other)) / 10_000.0).is_near(0.5, 0.025)
    }
  }
}

test "floats beyond full scale stay clipped, and NaN stays silent" {
  (level, value) =
    each((F32(1.5), 32_767), (F32.infinity(), 32_767), (F32(-1.5), -32_768), (F32.nan(), 0))
  expect_shares(played(floats([level]).repeat(frames), :float32, :triangular), value, [1.0])
}

test "the loudest integers don't wrap around" {
  expect_shares(dithered_int24(8_388_607), 32_767, [1.0])
  expect_shares(dithered_int24(-8_388_607), -32_768, [0.873, 0.127])
}

test "a mix is dithered once, after it's summed and lowered" {
  (source, target) = (Layout(:float32, :separate, stereo), interleaved(mono))
  input = [F32(100.25), 200.25].map(steps => floats([steps / 32_768.0]).repeat(frames))
  output = converted(input, source, target, :safe_level, :triangular)
  expect_shares(values(output[0]), 149, quarter_step_shares)
  expect "{loss_between(source, target, :safe_level)}"
    == "front_left is mixed into front_center; front_right is mixed into front_center; "
      + "the level is lowered by 3.0 dB; "
      + "float32 samples are rounded to int16; any beyond full scale are clipped"
}

test "there's no dither for a fine format, or where no rounding is reported" {
  (wide, fine) = (interleaved(mono, :int32), interleaved(mono, :int24))
  expect converted([integers([384], :int32).repeat(frames)], wide, fine, dither: :triangular)
    == [integers([2], :int24).repeat(frames)]

  // Every gain here is 1.
  (source, target) = (interleaved(surround_7_1), interleaved(surround_5_1))
  expect "{loss_between(source, target, :full_level)}"
    == "side_left is mixed into back_left; side_right is mixed into back_right; "
      + "loud mixes are clipped"

  frame: List<Int> = [200, 400, 600, 800, 1000, 1200, 3000, -1200]
  expect mixed(frame, source, target, :full_level, :triangular)
    == [200, 400, 600, 800, 4000, 0].map(value => List.filled(frames, value))
}

// Repeats a frame of interleaved int16, and returns the samples of each of the target's channels.
fn mixed(
  frame: [Int],
  source: Layout,
  target: Layout,
  mixing: Mixing,
  dither: Dither,
) -> List<List<Int>> {
  input = integers(frame).repeat(frames)
  samples = values(converted([input], source, target, mixing, dither)[0])
  count = target.speakers.size
  List.filled_by(count, channel => List.filled_by(frames, i => samples[i * count + channel]))
}

test "a faint mix from int16 to int16 is heard with dither, and silent without" {
  (source, target) = (interleaved(surround_5_1), interleaved(stereo))
  for samples in mixed([1, 1, 0, 0, 0, 0], source, target, :safe_level, :triangular) {
    expect_shares(samples, -1, [0.004, 0.578, 0.418])
  }

  for samples in mixed([1, 1, 0, 0, 0, 0], source, target, :safe_level, :off) {
    expect_shares(samples, 0, [1.0])
  }
}

test "mono that's mixed to stereo is dithered, at either level" {
  mixing: Mixing = each(:safe_level, :full_level)
  for samples in mixed([10_000], interleaved(mono), interleaved(stereo), mixing, :triangular) {
    expect_shares(samples, 7070, [0.093, 0.745, 0.161])
  }
}

test "beside a dithered mix, the channels that aren't sums stay exact" {
  source = interleaved(surround_5_1)
  target = interleaved(stereo + [:front_center, :low_frequency, :aux(0)])
  expect "{loss_between(source, target, :full_level)}"
    == "back_left is mixed into front_left; back_right is mixed into front_right; "
      + "loud mixes are clipped; mixes are rounded to int16"

  channels = mixed([0, 0, 123, -45, 1, 0], source, target, :full_level, :triangular)
  expect_shares(channels[0], 0, [0.314, 0.664, 0.021])
  expect channels[2..] == [123, -45, 0].map(value => List.filled(frames, value))
}

test "new and reset converters give the same bytes" {
  (source, target) = (interleaved(mono, :int24), interleaved(mono))
  input = [integers([25_664], :int24).repeat(frames)]
  first = converted(input, source, target, dither: :triangular)

  var converter = Converter(source, target, dither: :triangular), output = List<List<u8>>()
  expect converter.convert_lists(input, edit output) == frames and output == first
  expect converter.convert_lists(input, edit output) == frames and output != first
  converter.reset()
  expect converter.convert_lists(input, edit output) == frames and output == first
}

// The exact output for twelve frames of 25,664 in int24, with front_right before aux(65535).
const known_speakers: List<Speaker> = [:front_right, :aux(65_535)]
const known_right: List<Int> = [100, 100, 100, 100, 100, 100, 100, 100, 100, 100, 101, 100]
const known_aux: List<Int> = [100, 100, 100, 101, 100, 101, 100, 101, 101, 101, 100, 100]

fn known_frames(first: Int, end: Int) -> List<u8> {
  var samples = List<Int>()
  for frame in first..end { samples.extend([known_right[frame], known_aux[frame]]) }
  integers(samples)
}

test "dither gives the very bytes that it always has" {
  (source, target) = (interleaved(known_speakers, :int24), interleaved(known_speakers))
  expect converted([integers([25_664], :int24).repeat(24)], source, target, dither: :triangular)
    == [known_frames(0, 12)]
}

test "a copy keeps its waiting bytes and its place in the noise, when the original is reset" {
  (source, target) = (interleaved(known_speakers, :int24), interleaved(known_speakers))
  input = integers([25_664], :int24).repeat(24)
  var original = Converter(source, target, dither: :triangular), output = List<List<u8>>()
  expect original.convert([input[..32]], edit output) == 5 and output == [known_frames(0, 5)]
  expect original.waiting_bytes() == 2

  var copied = copy original
  original.reset()
  expect copied.waiting_bytes() == 2
  expect copied.convert([input[32..]], edit output) == 7 and output == [known_frames(5, 12)]
  expect original.convert([input], edit output) == 12 and output == [known_frames(0, 12)]
}

test "if every speaker is dropped, nothing is rounded and there's no noise" {
  (source, target) = (interleaved([:low_frequency], :float32), interleaved(stereo))
  expect "{loss_between(source, target, :safe_level)}"
    == "the device has no channel for low_frequency"

  expect converted([floats([0.3]).repeat(1000)], source, target, :safe_level, :triangular)
    == [integers([0, 0]).repeat(1000)]
}

test "a sum is dithered even if it's silent, but other silence isn't" {
  source = Layout(:float32, :separate, [:front_center, :aux(0)])
  target = Layout(:int16, :separate, [:aux(0), :aux(1)] + stereo)
  input = [floats([F32.nan()]).repeat(frames), floats([0.0]).repeat(frames)]
  output = converted(input, source, target, :full_level, :triangular)
  for channel in [0, 1] { expect_shares(values(output[channel]), 0, [1.0]) }
  for channel in [2, 3] {
    expect_shares(values(output[channel]), -1, [0.125, 0.75, 0.125])
  }
}

test "dither agrees with the plain version" (from: Format, mixing: Mixing, seed: u16) {
  var rng = random.new(seed)
  (source, target) = (any_layout(edit rng, from), any_layout(edit rng, each(:uint8, :int16)))
  input = any_sound(edit rng, source, rng.below(40))
  output = converted(input, source, target, mixing, :triangular)
  expect find_mistake(input, output, source, target, mixing, :triangular) is none
}

// Plays sound that's so faint, at any gain, that only the noise comes out.
fn hiss(source: Layout, device: [Speaker], mixing: Mixing) -> List<List<u8>> {
  buffer = floats([1e-20]).repeat(50 * source.speakers.size / source.buffer_count())
  input = List.filled(source.buffer_count(), buffer)
  converted(input, source, Layout(:int16, :separate, device), mixing, :triangular)
}

test "a speaker's noise is the same whatever the layouts and the mixing" (
  mixing: Mixing,
  seed: u16,
) {
  var rng = random.new(seed)
  (source, device) = (any_layout(edit rng, :float32), any_named_speakers(edit rng))
  loss = loss_between(source, interleaved(device), mixing)
  for channel, buffer in hiss(source, device, mixing) {
    speaker = device[channel]
    if source.speakers.has(speaker) or loss.mixed.any(mix => mix.into.has(speaker)) {
      expect [buffer] == hiss(interleaved([speaker], :float32), [speaker], :off)
    }
  }
}

test "where dither doesn't apply, asking changes no byte" (from: Format, to: Format, seed: u16) {
  var rng = random.new(seed)
  (source, target, mixing) =
    (any_layout(edit rng, from), any_layout(edit rng, to), each(Mixing.all))
  input = any_sound(edit rng, source, 20)
  if loss_between(source, target, mixing).rounding is none or to is not :uint8 | :int16 {
    expect converted(input, source, target, mixing, :triangular)
      == converted(input, source, target, mixing, :off)
  }
}

test "widened samples come back exactly, even with dither" {
  (format, wide, mixing) = (each(Format.uint8, :int16), each(Format.all), each(Mixing.all))
  if not wide.holds(format) { return }

  (source, target) = (interleaved(stereo, format), Layout(wide, :separate, stereo))
  input = [integers(List.filled_by(1 << format.precision, value => value), format)]
  widened = converted(input, source, target, mixing, :triangular)
  expect converted(widened, target, source, mixing, :triangular) == input
}
