import audio_channels { stereo }
import ../checks/helpers { interleaved }

test "a lone source is direct only if its final gain is 1" {
  source = interleaved([:aux(0), :side_left, :back_left, :side_right])
  target = interleaved([:back_left, :back_right, :aux(0), :aux(1)])
  both: List<Term> = [Term { channel: 2, gain: 1 }, Term { channel: 1, gain: 1 }]
  expect between(source, target, :off) == [:direct(2), :silent, :direct(0), :silent]
  expect between(source, target, :full_level) == [:sum(both, 1), :direct(3), :direct(0), :silent]
  expect between(source, target, :safe_level) == [
    :sum(both, 2),
    :sum([Term { channel: 3, gain: 1 }], 2),
    :sum([Term { channel: 0, gain: 1 }], 2),
    :silent,
  ]
}

test "a lone source at a lower gain is a sum" {
  expect between(interleaved([:back_center]), interleaved(stereo), :safe_level)
    == List.filled(2, Feed.sum([Term { channel: 0, gain: 0.5 }], 1))
}
