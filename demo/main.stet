// A player has three separate channels of floats, and its device only takes interleaved integers.

import audio_channels { Converter, Layout }
import audio_channels as audio

fn float_bytes(samples: [F32]) -> List<u8> {
  var bytes = List<u8>()
  bytes.put_le32s(samples, sample => sample.bits())
  bytes
}

// Stands in for the device, and prints each frame that it's given.
fn play(bytes: [u8], device: Layout) {
  for frame in bytes.chunks(device.bytes_per_frame()) {
    Console.print("  {frame.load_le16s(word => i16.wrap(word))}")
  }
}

fn main() {
  source = Layout(:float32, :separate, [:front_left, :front_right, :front_center])
  offers = [
    Layout(:int32, :interleaved, audio.stereo),
    Layout(:int16, :interleaved, audio.quad + [:front_center, :low_frequency]),
    Layout(:uint8, :interleaved, audio.surround_5_1),
  ]

  choice = audio.choose(source, offers) else panic("there are offers")
  device = offers[choice.index()]
  Console.print("Chose {device.format} for {device.speakers}")
  if choice is :lossy(_, loss) { Console.print("Loss: {loss}") }

  var converter = Converter(source, device), output = List<List<u8>>()
  left = float_bytes([0.5, 0.25, 1.5])
  right = float_bytes([-0.5, -0.25, -1.0])
  center = float_bytes([0.125, 0.0, 0.001])

  // The center's buffer stops partway through its third sample, so that frame has to wait.
  first = converter.convert([left, right, center[..10]], edit output)
  Console.print("{first.with_noun("frame", "frames")}, and {converter.waiting_bytes()} bytes wait:")
  play(output[0], device)

  second = converter.convert([[], [], center[10..]], edit output)
  Console.print(
    "{second.with_noun("frame", "frames")}, and {converter.waiting_bytes()} bytes wait:"
  )
  play(output[0], device)
}
