// Runs the package on inputs that are too large for the other tests.

import audio_channels { Converter, Format, Layout }
import audio_channels as audio
import ../checks/helpers { converted, named_speakers, numbered }

data Mismatch { what: Text }

// Every value of a format, and then some of them again to fill the last frame.
fn every_sample(format: Format, channels: Int) -> List<u8> {
  count = (1 << format.precision).round_up(channels)
  var bytes = List<u8>()
  for value in 0..count {
    for byte in 0..format.size { bytes.push(u8.wrap(value >> (8 * byte))) }
  }

  bytes
}

fn every_sample_comes_back(format: Format, channels: Int) {
  input = [every_sample(format, channels)]
  source = Layout(format, :interleaved, numbered(channels))
  for wide in Format.all {
    if not wide.holds(format) { continue }

    target = Layout(wide, :separate, numbered(channels + 1).reversed())
    if converted(converted(input, source, target), target, source)[0] != input[0] {
      fail Mismatch { what: "{channels} channels of {format} didn't come back from {wide}" }
    }
  }
}

fn every_aux_speaker_gets_its_channel() {
  channels = 1 << 16
  source = Layout(:int16, :interleaved, numbered(channels))
  offers = [
    Layout(:int32, :separate, audio.stereo),
    Layout(:int32, :separate, source.speakers.reversed()),
  ]
  if audio.choose(source, offers) != :lossless(1) { fail Mismatch { what: "the wrong offer" } }

  // Each channel's samples are its speaker's number.
  output = converted([every_sample(:int16, channels).repeat(100)], source, offers[1])
  for channel, buffer in output {
    if buffer != (u32(channels - 1 - channel) << 16).le_bytes().repeat(100) {
      fail Mismatch { what: "channel {channel} has the wrong samples" }
    }
  }
}

// These are the longest frames that are converted a group of channels at a time.
fn every_speaker_comes_back_from_floats() {
  device = Layout(:int32, :interleaved, named_speakers + numbered(1 << 16))
  floats = Layout(:float32, :separate, device.speakers.reversed())
  var frames = List<u8>()
  for value in 0..110 * device.speakers.size { frames.put_le32(u32(value) << 9) }
  if converted(converted([frames], device, floats), floats, device)[0] != frames {
    fail Mismatch { what: "the largest layout didn't come back from floats" }
  }
}

// Every named speaker is mixed to mono, which lowers all of the numbered ones too.
fn every_speaker_is_mixed() {
  source = Layout(:int16, :interleaved, named_speakers + numbered(1 << 16))
  offers = [
    Layout(:int16, :interleaved, audio.stereo),
    Layout(:int16, :separate, numbered(1 << 16).reversed() + audio.mono),
  ]
  if audio.choose(source, offers, :safe_level) is not some(:lossy(1, _)) {
    fail Mismatch { what: "the wrong offer to mix to" }
  }

  input = [u16(10_000).le_bytes().repeat(100 * source.speakers.size)]
  output = converted(input, source, offers[1], :safe_level)

  // The gains into the center total 7 + 6√½.
  for channel, buffer in output {
    expected: u16 = if channel == 1 << 16 { 10_000 } else { 889 }
    if buffer != expected.le_bytes().repeat(100) {
      fail Mismatch { what: "channel {channel} has the wrong mix" }
    }
  }
}

// Half a step in every channel of the largest layout, which comes out as a run of coin tosses.
fn every_speaker_has_its_own_noise() {
  source = Layout(:int16, :interleaved, named_speakers + numbered(1 << 16))
  target = Layout(:uint8, :separate, source.speakers.reversed())
  input = [u16(128).le_bytes().repeat(200 * source.speakers.size)]
  output = converted(input, source, target, dither: :triangular)
  if Set.of(output).size != source.speakers.size {
    fail Mismatch { what: "two channels have the same noise" }
  }

  for channel, buffer in output {
    if buffer.min() != 128 or buffer.max() != 129 {
      fail Mismatch { what: "channel {channel} has the wrong dither" }
    }
  }
}

// This would take minutes if each call moved all the bytes that are waiting.
fn one_channel_is_ten_minutes_ahead() {
  left = List.filled_by(10 * 60 * 48_000, i => u8(i % 251))
  var converter =
    Converter(Layout(:uint8, :separate, audio.stereo), Layout(:uint8, :separate, [:front_left]))
  var output = List<List<u8>>()
  _ = converter.convert([left, []], edit output)
  for piece in left.chunks(100) {
    _ = converter.convert([[], piece], edit output)
    if output[0] != piece { fail Mismatch { what: "the waiting channel changed" } }
  }
}

fn main() {
  for channels in 1..20 {
    every_sample_comes_back(:uint8, channels)
    every_sample_comes_back(:int16, channels)
  }

  every_sample_comes_back(:int24, 6)
  every_aux_speaker_gets_its_channel()
  every_speaker_comes_back_from_floats()
  every_speaker_is_mixed()
  every_speaker_has_its_own_noise()
  one_channel_is_ten_minutes_ahead()
}
