// Short ways for tests and scripts to write layouts and samples, and to convert them.

import ../layouts/layout { Speaker }

pub const named_speakers: List<Speaker> = [
  :front_left,
  :front_right,
  :front_center,
  :low_frequency,
  :back_left,
  :back_right,
  :front_left_of_center,
  :front_right_of_center,
  :back_center,
  :side_left,
  :side_right,
  :top_center,
  :top_front_left,
  :top_front_center,
  :top_front_right,
  :top_back_left,
  :top_back_center,
  :top_back_right,
]

// The first few aux speakers.
pub fn numbered(count: Int) -> List<Speaker> {
  List.filled_by(count, number => Speaker.aux(u16(number)))
}
