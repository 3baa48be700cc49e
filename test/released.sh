#!/bin/sh
# Checks that a program which uses every option, and every call but `convert`, can be released.
# Proving that call too would take this over a minute, so slow/releases.sh has it.
set -eu
. checks/release.sh

release <<'PROGRAM'
import sound/audio_channels { Converter, Dither, Layout, Mixing, choose, loss_between }
import sound/audio_channels { stereo, surround_5_1 }

fn main() {
  source = Layout(:int24, :separate, surround_5_1)
  device = Layout(:int16, :interleaved, stereo)
  choice = choose(source, [device, source], :safe_level) else return
  Console.print("{choice.index()} {device.buffer_count()} {device.bytes_per_frame()}")  // 1 1 4

  loss = loss_between(source, device, :safe_level)
  lowering = loss.lowering else return
  Console.print("{loss.is_lossless()} {lowering.decibels().to_fixed(1)}")  // false 7.7
  Console.print("{loss_between(source, source)}")  // nothing is lost

  var counts = Set<List<Int>>()
  for mixing in Mixing.all {
    for dither in Dither.all {
      var converter = Converter(source, device, mixing, dither), output = List<List<u8>>()
      input = List<List<u8>>.filled(converter.buffer_count(), [1, 2, 3, 4])
      first = converter.convert_lists(input, edit output)
      second = converter.convert_lists(input, edit output)
      waiting = converter.waiting_bytes()
      converter.reset()
      counts.add([first, second, waiting, converter.waiting_bytes()])
    }
  }

  Console.print("{counts.keys()}")  // [[1, 1, 12, 0]]
}
PROGRAM
