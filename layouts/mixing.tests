import audio_channels { stereo }
import random
import ../checks/helpers { interleaved, named_speakers }
import ../checks/inputs { any_named_speakers }
import ../checks/mix_model

test "a missing speaker takes the first alternative whose speakers the device all has" {
  expect mix_of(:back_center, interleaved(stereo + [:back_left, :side_right, :side_left]))
    == Mix { speaker: :back_center, into: [:side_left, :side_right], gain: half_power }

  expect mix_of(:front_center, interleaved([:front_left])) is none
  expect mix_of(:front_center, interleaved(stereo + [:front_center])) is none
}

test "nothing is mixed unless it's asked for" {
  expect mixes(interleaved([:front_center]), interleaved(stereo), :off) == []
}

// No other speaker is anyone's alternative.
const destinations: List<Speaker> =
  stereo + [:front_center, :back_left, :back_right, :back_center, :side_left, :side_right]

test "every speaker goes where the written rules say, on every device" {
  speaker = (named_speakers + [:aux(0)])[each(0..=18)]
  for mask in 0..1 << destinations.size {
    var device: List<Speaker> = [:aux(1)]
    for bit, other in destinations {
      if (mask >> bit) % 2 == 1 { device.push(other) }
    }

    (into, gain) = mix_model.plain_places(speaker, device)
    match mix_of(speaker, interleaved(device)) {
      some(mix) => expect mix.into == into and F64(mix.gain).is_near(gain, 1e-12)
      none => expect into == if device.has(speaker) { [speaker] } else { [] }
    }
  }
}

test "a total of exactly 1 isn't an overload" {
  (source, target) = (interleaved([:side_left, :side_right]), interleaved([:front_center]))
  expect overload(source, mixes(source, target, :safe_level)) is none
}

test "an overload is the greatest of the plain version's totals" (seed: u16) {
  var rng = random.new(seed)
  source = interleaved(any_named_speakers(edit rng))
  target = interleaved(any_named_speakers(edit rng))
  expected = mix_model.greatest_total(mix_model.plain_gains(source, target))
  match overload(source, mixes(source, target, :safe_level)) {
    some(total) => expect expected > 1.0 and F64(total).is_near(expected, 1e-11)
    none => expect expected <= 1.0
  }
}
