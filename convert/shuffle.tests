import random
import ../checks/inputs { any_samples, any_speakers }
import ../checks/model { plain_stream }

// The channels make steps of each width, and the frames end on both sides of a step.
test "every pair of formats that can be shuffled agrees with the plain version" {
  var rng = random.new(6)
  (from, to) = (each(Format.all), each(Format.all))
  for (sources, targets) in [(1, 2), (2, 8), (3, 5), (6, 6), (8, 1), (16, 16), (21, 20)] {
    among = max(sources, targets)
    source = Layout(from, :interleaved, any_speakers(edit rng, sources, among))
    target = Layout(to, :interleaved, any_speakers(edit rng, targets, among))
    if not can_convert(source, target) { continue }

    for frames in [0, 1, 2, 3, 4, 5, 16, 33, 70] {
      input = any_samples(edit rng, from, frames * sources)
      var output = List.filled(frames * target.bytes_per_frame(), u8(0xaa))
      Shuffle(source, target).convert(input, edit output)
      expect output == plain_stream([input], source, target)[0]
    }
  }
}
