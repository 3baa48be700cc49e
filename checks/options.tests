import system { FakeEnv }

fn parsed(arguments: List<Text>) -> Options {
  with Env = FakeEnv { arguments } { Options.from_args() }
}

test "a run gets the options that its arguments name" {
  expect parsed(["safe_level", "triangular"])
    == Options { mixing: :safe_level, dither: :triangular }
}

test "a missing or misspelled argument fails, and doesn't run the plain checks" {
  arguments: List<Text> =
    each([], ["off"], ["safe", "off"], ["off", "dither"], ["off", "off", "off"])
  expect parsed(arguments) fails BadArguments {}
}
