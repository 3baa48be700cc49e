// Shows that a layout can't have so many channels that its sizes overflow.

part of layout

spec fn number_of(speaker: Speaker) -> Int {
  match speaker {
    :front_left => 0
    :front_right => 1
    :front_center => 2
    :low_frequency => 3
    :back_left => 4
    :back_right => 5
    :front_left_of_center => 6
    :front_right_of_center => 7
    :back_center => 8
    :side_left => 9
    :side_right => 10
    :top_center => 11
    :top_front_left => 12
    :top_front_center => 13
    :top_front_right => 14
    :top_back_left => 15
    :top_back_center => 16
    :top_back_right => 17
    :aux(number) => 18 + number
  }
}

proof fn speakers_are_few(speakers: [Speaker]) {
  require every i in 0..speakers.size {
    every j in 0..i { speakers[i] != speakers[j] }
  }

  claim speakers.size <= max_speakers

  pigeonhole_in_range(speakers, speaker => number_of(speaker), 0, max_speakers)
}
