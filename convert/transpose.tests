import random

// The counts are on both sides of a tile's edge, with and without room to spill.
const counts = [0, 1, 7, 8, 9, 10, 15, 16, 17, 18, 19, 24, 33, 50]

fn plain_interleave(rows: [u8], starts: [Size], width: Int, count: Int) -> List<u8> {
  var frames = List<u8>()
  for frame in 0..count {
    for start in starts { frames.extend(rows[start + frame * width..][..width]) }
  }

  frames
}

test "interleaving agrees with a plain loop, and separating undoes it" {
  var rng = random.new(2)
  channels = each(1..20)
  width = each(2, 4)
  for count in counts {
    rows = List.filled_by(channels * count * width, _ => u8(rng.below(256)))
    var frames = List.filled(rows.size, u8(0)), back = List.filled(rows.size, u8(0))

    picked = List<Size>.filled_by(channels, _ => rng.below(channels) * count * width)
    interleave(rows, picked, edit frames, width, count)
    expect frames == plain_interleave(rows, picked, width, count)

    in_order = List<Size>.filled_by(channels, channel => channel * count * width)
    separate(plain_interleave(rows, in_order, width, count), edit back, channels, width, count)
    expect back == rows
  }
}
