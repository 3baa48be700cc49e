import audio_channels { stereo }
import ../checks/helpers { interleaved }

const three: List<Speaker> = stereo + [:front_center]

// Returns the format that's chosen, of offers that differ in nothing else.
fn chosen_format(source: Format, formats: [Format]) -> Format? {
  offers = formats.map(format => interleaved(stereo, format))
  formats[(try choose(interleaved(stereo, source), offers)).index()]
}

test chosen_format {
  :int16, []                             => none
  :int16, [:uint8, :int32]               => :int32
  :int16, [:int32, :int16]               => :int16
  :int24, [:int16, :float32]             => :float32
  :int32, [:int16, :int24, :float32]     => :float32
  :int32, [:float32, :int32]             => :int32
  :float32, [:int16, :int32, :int24]     => :int32
  :float32, [:int32, :float32]           => :float32
  :int16, [:int24_in_32, :int32, :int24] => :int24_in_32
}

test "a lossless offer wins, however unlike the source it is" {
  offers = [interleaved(stereo), Layout(:int32, :separate, [:aux(0), :front_right, :front_left])]

  expect choose(interleaved(stereo, :int24), offers) == :lossless(1)
}

test "a speaker is worth more than any precision" {
  offers = [interleaved(stereo, :int32), interleaved(three, :uint8)]
  expect choose(interleaved(three, :int32), offers)
    == :lossy(1, Loss { dropped: [], rounding: Rounding { source: :int32, target: :uint8 } })
}

test "a tie goes to the fewest channels, and then to the fewest changes" {
  source = interleaved(stereo)
  expect choose(source, [interleaved(three), interleaved(stereo, :int32)]) == :lossless(1)
  expect choose(source, [Layout(:int16, :separate, stereo), source, source]) == :lossless(1)
  expect choose(source, [interleaved(stereo.reversed()), source]) == :lossless(1)
}

test "an offer with none of the source's speakers drops them all" {
  expect choose(interleaved([:front_center]), [interleaved(stereo)])
    == :lossy(0, Loss { dropped: [:front_center], rounding: none })
}

test "no sample is rounded if every speaker is dropped" {
  source = interleaved([:front_center], :float32)
  offers = [interleaved(stereo + [:back_left, :back_right], :int32), interleaved(stereo)]
  expect "{between(source, offers[1])}" == "the device has no channel for front_center"

  // Both lose the same, so the one with fewer channels wins.
  expect choose(source, offers) == :lossy(1, Loss { dropped: [:front_center], rounding: none })
}

test "a loss explains itself" {
  source = interleaved(three + [:aux(7)], :int32)
  expect "{between(source, source)}" == "nothing is lost"
  expect "{between(source, interleaved(stereo, :float32))}"
    == "the device has no channel for front_center, aux(7); int32 samples are rounded to float32"

  expect "{between(interleaved(stereo, :float32), source)}"
    == "float32 samples are rounded to int32; any beyond full scale are clipped"
}
