// Shows that a layout can't have so many channels that its sizes overflow.

part of layout

proof fn speakers_are_few(speakers: [Speaker]) {
  require every i in 0..speakers.size {
    every j in 0..i { speakers[i] != speakers[j] }
  }

  claim speakers.size <= max_speakers

  pigeonhole_in_range(speakers, speaker => number_of(speaker), 0, max_speakers)
}
