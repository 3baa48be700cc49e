test "a layout needs a speaker" {
  expect Layout(:int16, :interleaved, []) fails :no_speakers
  expect "{InvalidLayout.no_speakers}" == "a layout needs at least one speaker"
}

test "a speaker can't have two channels" {
  expect Layout(:int16, :separate, [:aux(1), :front_left, :aux(2), :aux(1)]) fails :repeated(
    :aux(1)
  )
  expect "{InvalidLayout.repeated(:front_left)}" == "front_left has more than one channel"
}

test "interleaved channels share a buffer, and separate ones don't" {
  interleaved = Layout(:int24, :interleaved, [:front_left, :front_right])
  expect interleaved.buffer_count() == 1 and interleaved.bytes_per_frame() == 6

  separate = Layout(:int24, :separate, [:front_left, :front_right])
  expect separate.buffer_count() == 2 and separate.bytes_per_frame() == 3
}

test "a route follows the speaker and not its position" {
  source = Layout(:int16, :interleaved, [:front_left, :front_right, :front_center])
  target = Layout(:int16, :interleaved, [:front_center, :back_left, :front_left])
  expect source.routes_to(target) == [2, none, 0]
}
