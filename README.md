# audio_channels
This package fits an application's sound to what an output device accepts. The two may differ in sample format, in speaker order, and in whether their channels are interleaved or separate. The package chooses the device's offer that loses the least, explains any loss, and converts your buffers as they arrive.

To use it, run `stet add DIR sound/audio_channels` in your project, where DIR is this folder.

## Choosing an offer and converting a stream
Describe your sound and each of the device's offers with a `Layout`. Then call `choose`, and make a `Converter` for the offer that it picks.

```stet
import sound/audio_channels { Converter, Layout, choose, stereo }

fn main() {
  source = Layout(:int16, :separate, stereo)
  offers = [
    Layout(:uint8, :interleaved, stereo),
    Layout(:int24, :interleaved, [:front_right, :front_left, :low_frequency]),
  ]

  // There's no choice only if there are no offers. This one is :lossless(1).
  choice = choose(source, offers) else return
  if choice is :lossy(_, loss) { Log.line("{loss}") }

  // Each channel has a sample and a half, so one frame comes out and the halves wait.
  var converter = Converter(source, offers[choice.index()]), output = List<List<u8>>()
  frames = converter.convert([[1, 2, 3], [4, 5, 6]], edit output)
  Console.print("{frames} {output[0].map(byte => Int(byte))}")  // 1 [0, 4, 5, 0, 1, 2, 0, 0, 0]
}
```

demo/main.stet is a longer example, which has a loss to explain.

- **A layout** has a format, an arrangement and a speaker for each channel. The formats are `:uint8`, `:int16`, `:int24` (three bytes), `:int24_in_32` (the low three of four), `:int32` and `:float32`, whose full scale is -1 to 1. The speakers are the 18 of WAVE files, and `:aux(n)` for numbered channels. `Layout` fails if there are no speakers, or one is repeated.
- **The best offer** drops the fewest speakers, and then keeps the most precision. A loss prints as an explanation, and `loss_between(source, target)` gives it for any two layouts.
- **Buffers** are little-endian bytes, and can be cut anywhere. An `:interleaved` layout has one. A `:separate` layout has one for each channel, and those needn't keep in step.
- **`convert`** replaces the output with the frames that are now whole, and returns their number. Pass the same output each time, so that its memory is reused. `convert_lists` does the same for a `List<List<u8>>`.
- **The other bytes wait** for the next call. `waiting_bytes()` counts them, and `reset()` forgets them, as you'd want after a seek.
- **A narrower format** gets the nearest value, clipped at full scale. A speaker with no source is silent.

## Mixing
A speaker that the device lacks is dropped, so `mono`, which is the front center, is silent on a stereo device. To hear it, pass `:safe_level` or `:full_level` to both `choose` and `Converter`.

```stet
import sound/audio_channels { Converter, Layout, choose, mono, stereo }

fn main() {
  source = Layout(:uint8, :interleaved, mono)
  offers = [Layout(:uint8, :interleaved, stereo)]

  choice = choose(source, offers, :safe_level) else return
  if choice is :lossy(_, loss) {
    Console.print("{loss}")  // front_center is mixed into front_left and front_right; mixes are rounded to uint8
  }

  var converter = Converter(source, offers[choice.index()], :safe_level), output = List<List<u8>>()
  _ = converter.convert([[228]], edit output)
  Console.print("{output[0].map(byte => Int(byte))}")  // [199, 199]
}
```

- **A missing speaker** goes to the nearest ones that the device has, as NOTES.md lists, or else is dropped. low_frequency and aux are never mixed.
- **`:safe_level`** lowers every channel by just enough that no mix can go beyond full scale, which is 7.7 dB for 5.1 to stereo. **`:full_level`** lowers nothing, so loud mixes are clipped unless the output is floats.
- **A channel with one source at a gain of 1** is converted just as it is without mixing. Any other is a *sum*.
- **A mix is never lossless.** You can read what happens from a loss's `dropped`, `mixed`, `lowering`, `can_clip` and `rounding`. On an integer device, any gain other than 1 counts as rounding, and so does a lowering.
- **The best offer** now drops the fewest speakers, then mixes the fewest, then has the most channels with a source, and then keeps the most precision.

## Dither
Rounding makes very quiet sound gritty, or silent. To trade that for a faint, even hiss, pass `dither: :triangular`, with or without mixing.

```stet
import sound/audio_channels { Converter, Layout, mono }

fn main() {
  (source, device) = (Layout(:int16, :interleaved, mono), Layout(:uint8, :interleaved, mono))
  var converter = Converter(source, device, dither: :triangular), output = List<List<u8>>()

  // Each sample is half a step above silence. Without dither, they'd all be 128.
  _ = converter.convert([u16(128).le_bytes().repeat(8)], edit output)
  Console.print("{output[0].map(byte => Int(byte))}")  // [128, 128, 129, 128, 129, 128, 128, 129]
}
```

- **It applies** only where the loss reports rounding and the device has `:int16` or `:uint8`. Elsewhere it changes no byte, so you can always ask for it. It never changes the choice or the loss.
- **The noise** is triangular, from -1 to 1 step of the device's format, and has no pattern in time or between speakers, whichever converters play them. It's added once, after any mixing and before a sample is rounded and clipped.
- **A sum always gets noise,** even if it's silent. Outside a sum, NaN and any sample that the device holds exactly get none, so silence stays silent.
- **It's repeatable.** A new or reset converter gives the same bytes for the same sound.

## Limits
- Passing the wrong number of buffers panics.
- A frame waits for all of the source's channels, even dropped ones, without limit. If one is never fed, nothing plays and memory grows, by 58 MB a minute for the rest of 5.1 floats at 48 kHz. So leave such a channel out of the layout.
- A channel that's far ahead of the others can make one call late. With one float channel ten minutes ahead, a call for 10 ms of sound took 34 ms.
- If `choose` and `Converter` get different mixing, the loss won't describe what's played.
- A sum has only a float32's precision. So int32 channels that are summed at a gain of 1 lose their lowest bits, and the loss reports the mix but no rounding.
- In a sum, NaN is silence, infinity is full scale of its sign, and floats smaller than 1e-30 are silence.
- Mixing on the way back from a wider layout can lower the sound, or add noise to it, if that layout has more speakers.
- Two converters that play the same speaker give it the same noise.
- Your program's first release takes about a minute longer, since it proves the package's claims again.

## Speed
The programs in bench/ time these and other conversions of 48 kHz sound. The times are from one core of a recent Xeon.

| Stream | An hour takes |
|-|-|
| Stereo, separate float32 to interleaved int16 | 0.06 s |
| The same, with dither | 0.5 s |
| 5.1 interleaved int24, reordered | 0.11 s |
| 5.1 mixed to stereo | 0.6 to 1.2 s |
| 7.1, separate float32 to interleaved int24_in_32 | 0.3 s |
| 64 channels, separate float32 to interleaved int32 | 3.1 s |

It can take two or three times as long without AVX-512, or in buffers of only 64 frames. Buffers that hold whole frames and keep in step are the fastest. Mixing and dither add no delay, and the time doesn't depend on the sound.

## What's proved
These rules hold for every input, in each call that returns. Most of the claims are in audio_channels.stet, proved.stet and convert/sample.stet.

**Choosing an offer**
- You get a lossless offer whenever there is one, and no other offer loses less than the one that you get.
- A loss names exactly the speakers that are dropped. It reports rounding, a lowering and clipping exactly when the formats and the gains call for them.
- Only a speaker that the device lacks is mixed, and only into speakers that it has.
- No layout gives a speaker two channels, and making a converter never panics.

**Converting a stream**
- Without mixing or dither, every speaker gets its own sample in each frame, or silence if it has no source.
- Every whole frame comes out, and exactly the other bytes wait. Cutting a call's input in two changes nothing, even with mixing and dither.
- After a reset, the next call gives what a new converter's would.
- Without mixing, widening integer samples and narrowing them again gives back what you had, even with dither. Only int24_in_32's unused top byte can change.
- Without mixing or dither, an integer becomes the nearest integer that fits, and silence stays silent. A float that becomes an integer never changes sign and is clipped at full scale, and NaN is silent.

**Mixing and dither**
- A speaker plays nothing but its own channel, those that the loss says are mixed into it, and any dither's noise. With no such channel, it's silent.
- If the device has all of your speakers, asking for mixing changes nothing.
- If an integer device's loss reports no rounding, every gain is 1.
- At safe level, floats within full scale stay within full scale.
- Dither is switched on exactly when you ask for it and it applies. It leaves a sample within a step and a half of its value before rounding, or of full scale if it was beyond that, so none wraps around.
- The noise depends only on the device's speaker, and on the number of frames since the converter was made or reset.
- Mixing and dither allocate no memory during a call, though the output and the waiting bytes can still grow.

## What's only tested
- It's only tested that a float becomes the nearest integer, and an int32 the nearest float. The same goes for float32 holding every 8, 16 and 24-bit sample, which is why it's called lossless, and for integers being within full scale as floats.
- Tests show where a missing speaker goes, and that a mix is heard at the level that the loss reports. The proofs only limit what a speaker plays.
- Tests show that dither's noise is added at all, is triangular and has no pattern. They also show that a float well beyond full scale stays the loudest sample, and that silence and samples that were widened to floats get no noise.
- Tests of many sizes and cuts show that `choose`, `loss_between` and `convert` don't panic. Any index that isn't proved is checked at run time.
- The proofs are about the source. Tests compare the machine code with slow, plain models, with and without AVX-512, and check that no kind of float slows it down.
- Tests show that a program which uses the package can be released.
- Tests also cover how ties between offers are broken, the wording of a loss, and the speakers in `stereo` and the other common orders.

## Working on the package
layouts/ works out losses and choices, and convert/ converts. NOTES.md has the rules to keep.

| Place | What it holds |
|-|-|
| x.tests, beside x.stet | These test one module, and can see inside it. |
| tests/ | These test mixing, dither and cut streams, as a caller sees them. |
| test/ | These are the scripts that `stet test --scripts` runs, on optimized builds and at full size. |
| checks/ | This has what the tests and scripts share: the slow models, the helpers, the makers of random input and the programs that the scripts build. |
| slow/ | These scripts take too long for the gate. Run every_word.sh after a change to the arithmetic, and releases.sh after a change to a claim, a proof or an example above. |
