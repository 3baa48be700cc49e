import random
import sim
import tasks
import ./checks/helpers { converted }
import ./checks/inputs { any_samples, any_speakers }

test "a caller chooses an offer, and converts to it" {
  source = Layout(:int16, :separate, stereo)
  offers = [
    Layout(:uint8, :interleaved, stereo),
    Layout(:int24, :interleaved, [:front_right, :front_left, :low_frequency]),
  ]

  expect choose(source, offers) == :lossless(1)
  expect "{loss_between(source, offers[0])}" == "int16 samples are rounded to uint8"

  var stream = Converter(source, offers[1]), output = List<List<u8>>()
  expect stream.convert([[1, 2, 3], [4, 5, 6]], edit output) == 1
  expect output == [[0, 4, 5, 0, 1, 2, 0, 0, 0]]
}

test "too few or too many buffers panic, so no channel is quietly lost" {
  sim.allow_panics(1)
  source = Layout(:uint8, each(Arrangement.all), stereo)
  input = List<List<u8>>.filled(each(0..=3), [1, 2])
  as_lists = each(false, true)
  is_accepted = tasks.isolated(() => {
    var stream = Converter(source, source), output = List<List<u8>>()
    _ = if as_lists {
      stream.convert_lists(input, edit output)
    } else {
      stream.convert(input.map(list => list[..]), edit output)
    }

    true
  }) catch _ {
    false
  }

  expect is_accepted == (input.size == source.buffer_count())
}

test "each common speaker order is a layout, with the channels that its name says" {
  orders = [mono, stereo, quad, surround_5_1, surround_7_1]
  expect orders.map(order => Layout(:int16, :separate, order).buffer_count()) == [1, 2, 4, 6, 8]
}

// A WAVE file has a bit for each of its speakers, and its channels are in the order of those bits.
table wave_bit(speaker: Speaker) -> Int? {
  :front_left    => 0x1
  :front_right   => 0x2
  :front_center  => 0x4
  :low_frequency => 0x8
  :back_left     => 0x10
  :back_right    => 0x20
  :side_left     => 0x200
  :side_right    => 0x400
  else           => none
}

test "each common speaker order is that of a WAVE file with the standard mask" {
  (order, mask) =
    each((mono, 0x4), (stereo, 0x3), (quad, 0x33), (surround_5_1, 0x3f), (surround_7_1, 0x63f))

  bits = order.filter_map(wave_bit)
  expect bits.size == order.size and bits.is_sorted() and bits.sum() == mask
}

test "a lossless offer is found wherever it is in a long list" {
  source = Layout(:int16, :interleaved, stereo)
  position = each(0, 15, 16, 17, 255, 256, 999)
  var offers = List.filled(1000, Layout(:uint8, :interleaved, stereo))
  offers[position] = source
  expect choose(source, offers) == :lossless(position)
}

test "a loss is just what happens to noise that's converted there and back" {
  var rng = random.new(11)
  (from, to) = (each(Format.all), each(Format.all))
  for _ in 0..20 {
    source = Layout(from, :separate, any_speakers(edit rng, 1 + rng.below(3), 4))
    target = Layout(to, :interleaved, any_speakers(edit rng, 1 + rng.below(3), 4))

    // Noise in int24_in_32's top byte isn't sound, so those samples start as int24.
    raw = Layout(if from == :int24_in_32 { :int24 } else { from }, :separate, source.speakers)
    sent = converted(raw.speakers.map(_ => any_samples(edit rng, raw.format, 32)), raw, source)
    returned = converted(converted(sent, source, target), target, source)

    var seen = Loss { dropped: [], rounding: none }
    for channel, speaker in source.speakers {
      if returned[channel].all(byte => byte == returned[channel][0]) {
        seen.dropped.push(speaker)
      } else if returned[channel] != sent[channel] {
        seen.rounding = Rounding { source: from, target: to }
      }
    }

    expect loss_between(source, target) == seen
  }
}
