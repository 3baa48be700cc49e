// Streams that arrive in pieces, as a caller sees them.

import audio_channels { Arrangement, Converter, Dither, Layout, Mixing, surround_5_1, surround_7_1 }
import random
import ../checks/helpers { converted }
import ../checks/inputs { any_sound }
import ../checks/render_model { find_mistake }

test "several blocks are the same however each buffer is cut, and after a reset" {
  var rng = random.new(13)
  source = Layout(each(:int24, :float32), each(Arrangement.all), surround_7_1)
  target = Layout(:int16, each(Arrangement.all), [:aux(0)] + surround_5_1)
  (mixing, dither) = (each(Mixing.all), each(Dither.all))
  input = any_sound(edit rng, source, 1100)
  whole = converted(input, source, target, mixing, dither)
  expect find_mistake(input, whole, source, target, mixing, dither) is none

  // The reset comes within the first frame, or within a later one.
  for size in [1, 101] {
    var converter = Converter(source, target, mixing, dither), output = List<List<u8>>()
    _ = converter.convert(input.map(buffer => buffer[..size]), edit output)
    converter.reset()
    var rest = input.map(buffer => buffer[..]), received = whole.map(_ => List<u8>())
    while rest.any(buffer => not buffer.is_empty()) {
      pieces = rest.map(buffer => buffer.first_items(rng.below(input[0].size * 2 / 3)))
      _ = converter.convert(pieces, edit output)
      for index, piece in pieces { rest[index] = rest[index][piece.size..] }
      for index, buffer in output { received[index].extend(buffer) }
    }

    expect received == whole
  }
}
