// Mixing, as a caller sees it.

import audio_channels {
  Arrangement, Converter, Format, Layout, Mixing, Rounding, Speaker, choose, loss_between,
}
import audio_channels { mono, quad, stereo, surround_5_1, surround_7_1 }
import random
import ../checks/helpers { converted, floats, integers, interleaved, named_speakers, values }
import ../checks/inputs { any_layout, any_named_speakers, any_sound }
import ../checks/mix_model
import ../checks/render_model { find_mistake }

const side_5_1: List<Speaker> = stereo + [:front_center, :low_frequency, :side_left, :side_right]
const sides_to_backs = "side_left is mixed into back_left; side_right is mixed into back_right"

const surround_to_stereo = "the device has no channel for low_frequency; "
  + "front_center is mixed into front_left and front_right; "
  + "back_left is mixed into front_left; back_right is mixed into front_right"

fn either_level() -> Mixing { each(:safe_level, :full_level) }

// Converts interleaved int16 samples.
fn played(samples: [Int], source: Layout, target: Layout, mixing: Mixing) -> List<Int> {
  values(converted([integers(samples)], source, target, mixing)[0])
}

test "mono is mixed to stereo, but only if that's asked for" {
  (source, target, mixing) = (interleaved(mono), interleaved(stereo), either_level())
  expect "{loss_between(source, target, mixing)}"
    == "front_center is mixed into front_left and front_right; mixes are rounded to int16"

  expect "{loss_between(source, target)}" == "the device has no channel for front_center"
  expect played([10_000], source, target, mixing) == [7071, 7071]
  expect played([10_000], source, target, :off) == [0, 0]
}

test "5.1 is lowered to fit stereo at safe level" {
  (source, target) = (interleaved(surround_5_1), interleaved(stereo))
  expect "{loss_between(source, target, :safe_level)}"
    == "{surround_to_stereo}; the level is lowered by 7.7 dB; mixes are rounded to int16"

  samples =
    [1000, -2000, 10_000, 30_000, 4000, 100] + List.filled(6, 32_767) + List.filled(6, -32_768)
  expected = [4515, 2130, 32_767, 32_767, -32_768, -32_768]
  expect played(samples, source, target, :safe_level) == expected

  var converter = Converter(source, target, :safe_level), output = List<List<u8>>()
  for index, byte in integers(samples) {
    frames = converter.convert([[byte]], edit output)
    expect frames == Int(index % 12 == 11)
    expect values(output[0]) == expected[index / 12 * 2..][..2 * frames]
  }
}

test "7.1 with four top speakers is lowered to fit stereo at safe level" {
  tops: List<Speaker> = [:top_front_left, :top_front_right, :top_back_left, :top_back_right]
  (source, target) = (interleaved(surround_7_1 + tops), interleaved(stereo))
  expect "{loss_between(source, target, :safe_level)}".ends_with(
    "; the level is lowered by 13.7 dB; mixes are rounded to int16"
  )

  center = source.speakers.map(speaker => if speaker == :front_center { 10_000 } else { 0 })
  expect played(center, source, target, :safe_level) == [1464, 1464]
  expect played(List.filled(12, 32_767), source, target, :safe_level) == [32_767, 32_767]
}

test "uint8 is mixed around its silence of 128" {
  source = interleaved(stereo, :uint8)
  target = interleaved([:front_center, :low_frequency], :uint8)
  expect converted([[255, 255, 0, 0, 200, 100]], source, target, :safe_level)
    == [[255, 128, 0, 128, 150, 128]]
}

test "at full level, only the whole sum is clipped" {
  (source, target) = (interleaved(surround_5_1), interleaved(stereo))
  expect "{loss_between(source, target, :full_level)}"
    == "{surround_to_stereo}; loud mixes are clipped; mixes are rounded to int16"

  expect played(List.filled(6, 32_767), source, target, :full_level) == [32_767, 32_767]
  expect played([30_000, 0, 30_000, 0, -30_000, 0], source, target, :full_level) == [30_000, 21_213]
}

test "side speakers stand in for back ones exactly" {
  (source, target) = (interleaved(side_5_1, :int32), interleaved(surround_5_1, :int32))
  mixing = either_level()
  expect "{loss_between(source, target, mixing)}" == sides_to_backs

  var frame = List<u8>()
  frame.put_le32s([1, 2, 3, 4, 2_147_483_647, -2_147_483_647], value => u32.wrap(value))
  expect converted([frame], source, target, mixing) == [frame]
}

test "an int32 sum at a gain of 1 loses its lowest bits, and only the mix is reported" {
  source = interleaved([:back_left, :side_left], :int32)
  target = interleaved([:back_left], :int32)
  expect "{loss_between(source, target, :full_level)}"
    == "side_left is mixed into back_left; loud mixes are clipped"

  expect converted([integers([1 << 30, 1], :int32)], source, target, :full_level)
    == [integers([1 << 30], :int32)]
}

test "safe level lowers every channel" {
  (source, target) = (interleaved(surround_7_1), interleaved(surround_5_1 + [:aux(0)]))
  expect "{loss_between(source, target, :safe_level)}"
    == "{sides_to_backs}; the level is lowered by 6.0 dB; mixes are rounded to int16"

  expect played([200, 400, 600, 800, 1000, 1200, 3000, -1200], source, target, :safe_level)
    == [100, 200, 300, 400, 2000, 0, 0]
}

test "in a sum, NaN is silence and infinity is full scale" {
  (source, target) = (Layout(:float32, :separate, stereo), interleaved(mono))
  expect "{loss_between(source, target, :safe_level)}"
    == "front_left is mixed into front_center; front_right is mixed into front_center; "
      + "the level is lowered by 3.0 dB; "
      + "float32 samples are rounded to int16; any beyond full scale are clipped"

  input = [floats([F32.nan(), F32.infinity(), 1.5]), floats([0.5, -F32.infinity(), -1.0])]
  expect values(converted(input, source, target, :safe_level)[0]) == [8192, 0, 8192]
}

test "a top speaker goes wherever the one beneath it would" {
  (source, target) = (interleaved([:top_back_left, :back_center, :aux(0)]), interleaved(stereo))
  expect "{loss_between(source, target, :full_level)}"
    == "the device has no channel for aux(0); top_back_left is mixed into front_left; "
      + "back_center is mixed into front_left and front_right; loud mixes are clipped; "
      + "mixes are rounded to int16"

  expect played([10_000, 2000, 30_000], source, target, :full_level) == [8071, 1000]
}

// Returns what the loss says of mono on a stereo device, after the mix itself.
fn after_mono_mix(from: Format, to: Format) -> Text {
  loss = loss_between(interleaved(mono, from), interleaved(stereo, to), either_level())
  "{loss}".trim_prefix("front_center is mixed into front_left and front_right")
}

test after_mono_mix {
  :int32, :int32   => "; mixes are rounded to int32"
  :uint8, :int16   => "; mixes are rounded to int16"
  :int24, :int16   => "; int24 samples are rounded to int16"
  :int32, :float32 => "; int32 samples are rounded to float32"
  :int16, :float32 => ""
}

test "a gain of a half counts as rounding, even where it comes out exact" {
  (source, target) = (interleaved([:back_center]), interleaved(mono, :int32))
  expect loss_between(source, target, either_level()).rounding
    == Rounding { source: :int16, target: :int32 }
}

test "a mix goes to an offer that doesn't round it, or else to the most precise" {
  source = interleaved(surround_5_1)
  offers = [Format.int16, :int24, :float32].map(format => interleaved(stereo, format))
  lowered = "{surround_to_stereo}; the level is lowered by 7.7 dB"
  expect choose(source, offers, :safe_level) is some(:lossy(2, loss)) and "{loss}" == lowered
  expect choose(source, offers[..2], :safe_level) is some(:lossy(1, loss))
    and "{loss}" == "{lowered}; mixes are rounded to int24"

  expect choose(source, offers) is some(:lossy(0, _))

  coarse = [interleaved(stereo, :uint8), interleaved(stereo)]
  expect choose(interleaved(surround_5_1, :uint8), coarse, :safe_level) is some(:lossy(1, _))
}

test "gains of 1 leave the choice to the tie, until safe level lowers them" {
  source = interleaved(surround_7_1)
  offers = [interleaved(surround_5_1, :int32), interleaved(surround_5_1)]
  expect choose(source, offers, :full_level) is some(:lossy(1, loss))
    and "{loss}" == "{sides_to_backs}; loud mixes are clipped"

  expect choose(source, offers, :safe_level) is some(:lossy(0, loss))
    and "{loss}" == "{sides_to_backs}; the level is lowered by 6.0 dB; mixes are rounded to int32"
}

test "where every offer rounds, int32 beats float32, which beats int24" {
  (source, mixing) = (interleaved(mono, :int32), either_level())
  offers = [Format.int24, :float32, :int32].map(format => interleaved(stereo, format))
  expect choose(source, offers, mixing) is some(:lossy(2, loss))
    and "{loss}".ends_with("; mixes are rounded to int32")

  expect choose(source, offers[..2], mixing) is some(:lossy(1, loss))
    and "{loss}".ends_with("; int32 samples are rounded to float32")
}

test "a caller can read each mix, any lowering and any clipping from a loss" {
  (source, target) = (interleaved(surround_5_1), interleaved(stereo))
  safe = loss_between(source, target, :safe_level)
  expect safe.dropped == [:low_frequency] and not safe.can_clip
  expect safe.mixed.map(mix => mix.speaker) == [:front_center, :back_left, :back_right]
  expect safe.mixed.map(mix => mix.into) == [stereo, [:front_left], [:front_right]]
  expect safe.lowering is some(lowering) and lowering.decibels().is_near(7.6555, 1e-4)

  full = loss_between(source, target, :full_level)
  expect full.mixed == safe.mixed and full.lowering is none and full.can_clip
  expect not loss_between(source, interleaved(stereo, :float32), :full_level).can_clip

  // Callers could use a loss as a key before it had a lowering.
  expect Set.of([safe, full, safe]).size == 2
}

test "a loss agrees with the plain version" (from: Format, to: Format, seed: u16) {
  var rng = random.new(seed)
  source = interleaved(any_named_speakers(edit rng), from)
  target = interleaved(any_named_speakers(edit rng), to)
  mixing = either_level()
  loss = loss_between(source, target, mixing)

  var dropped = List<Speaker>(), mixed = List<(Speaker, List<Speaker>)>()
  for speaker in source.speakers {
    (into, _) = mix_model.plain_places(speaker, target.speakers)
    if into.is_empty() {
      dropped.push(speaker)
    } else if into != [speaker] {
      mixed.push((speaker, into))
    }
  }

  expect loss.dropped == dropped and loss.mixed.map(mix => (mix.speaker, mix.into)) == mixed
  is_rounded = not to.holds(from) and dropped != source.speakers
    or mix_model.has_rounded_gain(source, target, mixing)

  expect loss.rounding == if is_rounded { Rounding { source: from, target: to } } else { none }
  expect loss.is_lossless() == (to.holds(from) and dropped.is_empty() and mixed.is_empty())

  total = mix_model.greatest_total(mix_model.plain_gains(source, target))
  expect loss.can_clip == (total > 1.0 and mixing == :full_level and to != :float32)
  expect (loss.lowering is not none) == (total > 1.0 and mixing == :safe_level)
}

test "with mixing, an offer that has more channels to play in beats a more precise one" {
  source = interleaved(side_5_1, :int24)
  var offers: List<Layout> = [
    interleaved(stereo, :int24),
    interleaved(stereo + [:front_center, :low_frequency], :int24),
    interleaved(surround_5_1),
  ]

  expect choose(source, offers) is some(:lossy(1, _))
  expect choose(source, offers, either_level()) is some(:lossy(2, loss))
    and "{loss}" == "{sides_to_backs}; int24 samples are rounded to int16"

  offers.push(interleaved(surround_7_1, :int32))
  expect choose(source, offers, each(Mixing.all)) == :lossless(3)
}

// Returns the position of the offer that's chosen for int24 sound.
fn chosen(speakers: [Speaker], offers: [Layout]) -> Size? {
  choose(interleaved(speakers, :int24), offers, either_level())?.index()
}

test "dropping fewer beats mixing fewer, which beats more channels, which beats precision" {
  expect chosen(surround_5_1, [interleaved(quad + mono), interleaved(mono + [:low_frequency])]) == 1
  expect chosen(mono, [interleaved(stereo, :int24), interleaved(mono, :uint8)]) == 1
  expect chosen([:back_center], [interleaved(mono, :int24), interleaved(stereo, :uint8)]) == 1

  // Channels with no source don't count, so precision decides, and then the fewest channels.
  expect chosen(mono, [interleaved(stereo), interleaved(quad, :int24)]) == 1
  expect chosen(mono, [interleaved(quad), interleaved(stereo)]) == 1
}

test "any mix agrees with the plain version" (from: Format, to: Format, seed: u16) {
  var rng = random.new(seed)
  (source, target, mixing) = (any_layout(edit rng, from), any_layout(edit rng, to), either_level())
  input = any_sound(edit rng, source, rng.below(40))
  output = converted(input, source, target, mixing)
  expect find_mistake(input, output, source, target, mixing) is none
}

test "beside a sum, a channel with one source at a gain of 1 keeps every bit" {
  format: Format = each(:float32, :int24_in_32, :int32)
  source = Layout(format, :separate, [:front_left, :front_center, :side_left, :aux(0)])
  target = Layout(format, :separate, stereo + [:back_left, :aux(0)])
  var row = List<u8>()
  for word in [u32(0x7f80_0001), 0xff80_0000, 0x8000_0000, 1, 0x1234_5679] { row.put_le32(word) }
  expect converted(List.filled(4, row), source, target, :full_level)[2..] == [row, row]
}

// Gains are positive, so no sound within full scale is louder than this.
test "at safe level, full scale in every channel stays within full scale" (seed: u16) {
  var rng = random.new(seed)
  speakers = if seed % 4 == 0 { named_speakers } else { any_named_speakers(edit rng) }
  source = Layout(:float32, :separate, speakers)
  target = interleaved(any_named_speakers(edit rng), :float32)
  output = converted(speakers.map(_ => floats([1.0, -1.0])), source, target, :safe_level)
  expect output[0].load_le32s(word => F32.from_bits(word)).all(level => level.abs() <= 1.0)
}

test "a speaker is heard just where the loss says that it is" (seed: u16) {
  var rng = random.new(seed)
  source = interleaved(any_named_speakers(edit rng))
  (target, mixing) = (interleaved(any_named_speakers(edit rng)), either_level())
  loss = loss_between(source, target, mixing)
  for speaker in source.speakers {
    solo = source.speakers.map(other => if other == speaker { 10_000 } else { 0 })
    into = loss.mixed.first_where(mix => mix.speaker == speaker)?.into else [speaker]
    expect played(solo, source, target, mixing).map(value => value != 0)
      == target.speakers.map(other => into.has(other))
  }
}

// Any gain but 1 would leave the faintest sample between two steps.
test "a loss reports rounding just when a speaker's faintest sound doesn't survive" (seed: u16) {
  var rng = random.new(seed)
  source = interleaved(any_named_speakers(edit rng))
  (target, mixing) = (interleaved(any_named_speakers(edit rng)), each(Mixing.all))
  solos = source.speakers.flat_map(speaker => source.speakers.map(other => Int(other == speaker)))
  unrounded = converted([integers(solos)], source, interleaved(target.speakers, :float32), mixing)
  is_exact = unrounded[0].load_le32s(word => F32.from_bits(word) * 32_768.0)
    == played(solos, source, target, mixing).map(value => F32(value))

  expect (loss_between(source, target, mixing).rounding is none) == is_exact
}

test "if the device has every speaker, mixing changes nothing" (
  from: Format,
  to: Format,
  seed: u16,
) {
  var rng = random.new(seed)
  (target, mixing) = (any_layout(edit rng, to), either_level())
  speakers = target.speakers[rng.below(target.speakers.size)..].reversed()
  source = Layout(from, each(Arrangement.all), speakers)
  input = any_sound(edit rng, source, 20)
  expect loss_between(source, target, mixing) == loss_between(source, target)
  expect converted(input, source, target, mixing) == converted(input, source, target, :off)
}
