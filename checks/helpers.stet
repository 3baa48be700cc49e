// Short ways for tests and scripts to write layouts and samples, and to convert them.

import audio_channels { Converter, Dither, Format, Layout, Mixing, Speaker }

pub const named_speakers: List<Speaker> = [
  :front_left,
  :front_right,
  :front_center,
  :low_frequency,
  :back_left,
  :back_right,
  :front_left_of_center,
  :front_right_of_center,
  :back_center,
  :side_left,
  :side_right,
  :top_center,
  :top_front_left,
  :top_front_center,
  :top_front_right,
  :top_back_left,
  :top_back_center,
  :top_back_right,
]

// The first few aux speakers.
pub fn numbered(count: Int) -> List<Speaker> {
  List.filled_by(count, number => Speaker.aux(u16(number)))
}

pub fn interleaved(speakers: [Speaker], format: Format = :int16) -> Layout {
  Layout(format, :interleaved, speakers)
}

// Converts a whole stream, in one call of a new converter.
pub fn converted(
  input: [List<u8>],
  source: Layout,
  target: Layout,
  mixing: Mixing = :off,
  dither: Dither = :off,
) -> List<List<u8>> {
  var converter = Converter(source, target, mixing, dither), output = List<List<u8>>()
  _ = converter.convert_lists(input, edit output)
  output
}

// The bytes of these integer samples.
pub fn integers(samples: [Int], format: Format = :int16) -> List<u8> {
  samples.flat_map(value => copy u32.wrap(value).le_bytes()[..format.size])
}

// The bytes of these float32 samples.
pub fn floats(samples: [F32]) -> List<u8> {
  var bytes = List<u8>()
  bytes.put_le32s(samples, level => level.bits())
  bytes
}

// The int16 samples in these bytes.
pub fn values(bytes: [u8]) -> List<Int> {
  require bytes.size % 2 == 0

  bytes.load_le16s(word => Int(i16.wrap(word)))
}
