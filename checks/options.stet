// The options that one run of a check gives its converters.

import audio_channels { Converter, Dither, Format, Layout, Mixing }

pub data Options { mixing: Mixing, dither: Dither }

pub data BadArguments {}

pub BadArguments is Shown {
  fn text(self) -> Text { "expected one of {Mixing.all}, and then one of {Dither.all}" }
}

// Reads the program's two arguments, such as `safe_level off`.
pub fn Options.from_args() -> Options {
  [mixing, dither] = Env.args() else fail BadArguments {}
  Options {
    mixing: Mixing.from_name(mixing.utf8_lossy()) else fail BadArguments {},
    dither: Dither.from_name(dither.utf8_lossy()) else fail BadArguments {},
  }
}

pub fn Options.is_plain(self) -> Bool { @mixing == :off and @dither == :off }

// The formats that are worth trying on the device. With the others, dither takes no code of its
// own.
pub fn Options.device_formats(self) -> List<Format> {
  if @dither == :off { copy Format.all } else { [:uint8, :int16] }
}

pub fn Options.converter(self, source: Layout, target: Layout) -> Converter {
  Converter(source, target, @mixing, @dither)
}
