// Describes how a stream of sound is laid out in memory.

part proofs/layout

import ./format { Format }

// The named speakers are those of WAVE files. `aux` is for channels that only have a number, such
// as those of a studio interface, and for a channel that a device doesn't use.
pub type Speaker =
  | front_left
  | front_right
  | front_center
  | low_frequency
  | back_left
  | back_right
  | front_left_of_center
  | front_right_of_center
  | back_center
  | side_left
  | side_right
  | top_center
  | top_front_left
  | top_front_center
  | top_front_right
  | top_back_left
  | top_back_center
  | top_back_right
  | aux(u16)

// The number of different speakers that there are.
pub const max_speakers = 18 + (1 << 16)

// No two speakers have the same number.
pub fn number_of(speaker: Speaker) -> Size {
  match speaker {
    :front_left => 0
    :front_right => 1
    :front_center => 2
    :low_frequency => 3
    :back_left => 4
    :back_right => 5
    :front_left_of_center => 6
    :front_right_of_center => 7
    :back_center => 8
    :side_left => 9
    :side_right => 10
    :top_center => 11
    :top_front_left => 12
    :top_front_center => 13
    :top_front_right => 14
    :top_back_left => 15
    :top_back_center => 16
    :top_back_right => 17
    :aux(number) => 18 + Int(number)
  }
}

// Interleaved channels share one buffer and alternate sample by sample. Separate ones have a buffer
// each.
pub type Arrangement = interleaved | separate

pub type Layout {
  pub readonly format: Format,
  pub readonly arrangement: Arrangement,
  // The speaker of each channel, in order.
  pub readonly speakers: List<Speaker>,
} where speakers.size > 0
  // No speaker has two channels.
  claim every i in 0..@speakers.size {
    every j in 0..i { @speakers[i] != @speakers[j] }
  }

  claim @speakers.size <= max_speakers

pub Layout is Equal

pub type InvalidLayout = no_speakers | repeated(Speaker)

pub InvalidLayout is Shown {
  fn text(self) -> Text {
    match self {
      :no_speakers => "a layout needs at least one speaker"
      :repeated(speaker) => "{speaker} has more than one channel"
    }
  }
}

pub fn Layout.new(format: Format, arrangement: Arrangement, speakers: [Speaker]) -> Layout
    fails InvalidLayout {
  claim succeeds
    == (speakers.size > 0 and every i in 0..speakers.size {
      every j in 0..i { speakers[i] != speakers[j] }
    })

  claim if succeeds {
    result.format == format and result.arrangement == arrangement and result.speakers == speakers
  }

  if speakers.is_empty() { fail InvalidLayout.no_speakers }

  // With two channels for one speaker, we'd have to guess which of them it should play.
  var seen = Set<Speaker>()
  for speaker in speakers {
    if not seen.add(speaker) { fail InvalidLayout.repeated(speaker) }
  }

  proof speakers_are_few(speakers)
  Layout { format, arrangement, speakers: copy speakers }
}

// The same channels, with a buffer each.
pub fn Layout.separated(self) -> Layout { Layout { ..self, arrangement: :separate } }

// The number of buffers that sound in this layout comes in.
pub fn Layout.buffer_count(self) -> Size {
  if @arrangement == :interleaved { 1 } else { @speakers.size }
}

// Whether each channel has a buffer of its own. A single one does, in either arrangement.
pub fn is_separate(layout: Layout) -> Bool { layout.buffer_count() == layout.speakers.size }

// The number of bytes that one frame takes in each buffer. A frame is a sample for every speaker.
pub fn Layout.bytes_per_frame(self) -> Size {
  if @arrangement == :interleaved { @format.size * @speakers.size } else { @format.size }
}

// Returns, for each of the target's channels, the channel of this layout that feeds it, or none if
// it should be silent.
pub fn Layout.routes_to(self, target: Layout) -> List<Size?> {
  claim result.size == target.speakers.size
  claim every channel, route in result {
    match route {
      some(source) => source < @speakers.size and @speakers[source] == target.speakers[channel]
      none => not @speakers.has(target.speakers[channel])
    }
  }

  claim every channel, route in result { route == @channel_of(target.speakers[channel]) }

  var channels = Map<Speaker, Size>()
  for channel, speaker in @speakers { channels[speaker] = channel }
  target.speakers.map(speaker => channels.get(speaker))
}

pub spec fn Layout.channel_of(self, speaker: Speaker) -> Size? { @speakers.find(speaker) }
