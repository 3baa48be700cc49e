# Reviews

## 2027-01-07, after dither (dd59cf7)
**No bug found.**

### What was tried
All of it went through an optimized program that added the package with `stet add`.
- **About 27,800 random streams,** with and without AVX-512, against a model in Python that follows the rules in NOTES.md. They drew on every format, arrangement, mixing and dither, with up to 400 channels, ties, NaN, infinities, subnormals and floats beyond full scale. Each was converted whole, and again after a reset with each buffer cut at random. Samples, losses, waiting bytes and the choice among offers, repeated ones included, all agreed.
- **Dither:** the shares and harmonics that the ticket gives, eight channels compared with each other and with themselves a few frames later, and the three examples in README.md.
- **Size:** 65,554 speakers, plain and with mixing and dither, took at most 0.6 s. An hour of stereo with one channel ten minutes ahead took about 1 s.
- **Speed:** without dither it's as it was before the ticket, within this machine's noise. With dither, silence, subnormals, NaN and random bits took about as long as ordinary sound.

### For the owner to decide
These are as README.md or NOTES.md describes them, but could hurt a user.
1. **Dither's hiss follows the sound, since a sample that's exactly on a step gets no noise.** This is the open question in NOTES.md. The ticket says that each played sample gets noise, but int24 25600 to int16 always gives 100, while 25601 gives 99, 100 and 101. It affects more than digital silence:
   - As a 997 Hz int16 tone fades, played as uint8, the error's power is 0.25 steps² at an amplitude of 100, 0.22 at 3, 0.17 at 1 and 0.09 at 0.6. With noise on every sample it would stay at 0.25. So the hiss breaks up at the very end of a fade.
   - The ticket's case 2, with i in place of i + ½, has no noise in every 48th frame. Its amplitude and harmonics are still right.
2. **A mix between integer formats can be rounded with no report and no dither, and `choose` passes over an offer that would avoid it.** The tickets ask for rounding to be reported by the formats alone, and for dither to follow that report.
   - uint8 5.1 at safe level, offered float32, int16 and uint8 stereo, gets uint8. The sound is lowered by 7.7 dB and rounded to 8 bits again. int16 5.1 likewise gets int16 over float32.
   - int16 5.1 to int16 stereo, at safe level with dither, turns (1, 1, 0, 0, 0, 0) into silence, and the loss mentions no rounding.
   - A sum has only a float32's precision. int32 mono to int32 stereo turns 2000000001 into 1414213504, where the nearest value is 1414213563.
3. **Any speaker outweighs all precision, even one that mixing can't save.** With mixing, float32 5.1 gets uint8 5.1 over float32 stereo. Without it, uint8 5.1 wins over a float32 offer that lacks only low_frequency. The ticket on mixing settled this, as it did the silence of unmixed mono on a stereo device, and the unlimited wait for a channel that's behind, which held 115 MB after ten minutes of one float channel.

## 2027-01-07, as a caller ships it (412544e)
**One bug found.** The review above checked samples in a plain native build. This one tried the other builds, and long use.

### Bug: a program that converts sound can't be released
- **Input.** Make a project with `stet new caller tool`, and in it run `stet add DIR sound/audio_channels`. Replace the files in src/ with README.md's first example, as main.stet, and empty test/. Then run `stet release`, with STET_CACHE naming a new, empty folder.
- **The right answer** is a release in out/. The spec asks for "a package that other programs import", `stet release` is how such a program is shipped, and this one has no claims of its own. It releases with the package as it was before mixing (33a0635), and that ticket said "Existing callers keep their code".
- **What happened.** After about 40 s it exits with 1 and builds nothing. The caller's `stet prove` fails on the same claim.
  ```
  deps/sound.audio_channels/convert/backlog.stet:58: not proved: no proof was found. …
    It couldn't prove `input.size <= 1 << 48` for `backlog.block(input, at, size)`.
  release: FAILED: the claim at deps/sound.audio_channels/convert/backlog.stet:58 isn't proved.
  ```
- **How far it goes.** All three of README.md's examples fail, and so does bench/dither.stet as a caller, which uses `convert_lists`. A program that only calls `choose` is released. `--thorough --fresh` and `--no-tests` don't help, nor does running `stet prove deps` first. It already failed when the ticket on mixing was closed (60e14bc).
- **Check a fix from another project, with an empty cache.** With a cache that other projects had filled, the same examples sometimes did release. The package's own `stet release` passes, and so do `stet release demo/main.stet` inside it and a caller's `stet check`, `build` and `prove deps`.

### What else was tried
- **Other builds.** 20,000 random streams, with every format, arrangement, mixing and dither, gave the same bytes and losses in plain, `--dev`, `--debug`, `--min` and `--no-avx512` builds, in JavaScript, and in Wasm with and without relaxed SIMD. The first 3,000 ran clean under valgrind. A build for ARM Linux compiles, but wasn't run. Those for a Mac and Windows couldn't be made here.
- **Long streams.** Dither keeps its shares, and doesn't repeat its start, at 2^24, 2^31, 2^32 and 2^33 frames. A day of stereo with one channel a second ahead stayed within 13 MB. One call of 4.4 GB, plain and mixed, gave the right bytes.
- **Odd callers:** copying a converter partway through a stream, passing one list as both input and output, and choosing among 3,072 offers of up to 257 channels, which took 34 ms.
- **Older callers.** The public tests and the demo from before mixing, and from before dither, still pass. The three benchmarks of an hour are within README.md's times.

### For the owner to decide
These follow from what README.md says, but could hurt a user. The three above still stand.
1. **Converters share their noise, even for different speakers.** It goes by a channel's number alone. So one converter for front_left and another for front_right gave the same bytes for the ticket's case 1, where one stereo converter gives each its own noise. If a caller dithers tracks one by one and then adds them, their hiss adds up in step. The ticket asks for this where the settings are the same, and there's no seed to pass.
2. **A channel that's far ahead can make one call late.** With one float channel ten minutes ahead, a call for 10 ms of sound took up to 15 ms, and memory peaked at 220 MB for the 115 MB that waited. With a lead of a second, no call took over 0.3 ms.
