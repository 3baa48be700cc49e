# audio_channels
Converts between interleaved and separate audio channels, changing sample width and speaker order to suit whatever a device accepts. It chooses the offered layout that loses the least, explains any loss, and converts buffers as they arrive, with vector instructions.

Add it to your program with `stet add DIR sound/audio_channels`, where DIR is this folder.

```stet
import sound/audio_channels { Converter, Layout, stereo }

fn main() {
  source = Layout(:int16, :separate, stereo)
  offers = [
    Layout(:uint8, :interleaved, stereo),
    Layout(:int24, :interleaved, [:front_right, :front_left, :low_frequency]),
  ]

  device = match audio_channels.choose(source, offers) {
    some(:lossless(index)) => offers[index]
    some(:lossy(index, loss)) => {
      Log.line("{loss}")
      offers[index]
    }
    none => return
  }

  // Each channel has a sample and a half, so one frame comes out and the halves wait.
  var converter = Converter(source, device), output = List<List<u8>>()
  frames = converter.convert([[1, 2, 3], [4, 5, 6]], edit output)
  Console.print("{frames} {output[0].map(byte => Int(byte))}")  // 1 [0, 4, 5, 0, 1, 2, 0, 0, 0]
}
```

demo/main.stet is a longer example, which starts from floats and has a loss to explain.

| Call | What it does |
|-|-|
| `Layout(format, arrangement, speakers)` | Describes a stream. It fails if there are no speakers, or one is repeated. |
| `choose(source, offers, mixing)` | Returns `:lossless(index)` or `:lossy(index, loss)`, or none if there are no offers. |
| `loss_between(source, target, mixing)` | Returns the speakers that would be dropped or mixed, any change of level, and any rounding. A Loss prints as an explanation. |
| `Converter(source, target, mixing, dither)` | Makes a converter for any two layouts, whether or not it loses something. |
| `convert(input, edit output)` | Replaces the output with the frames that are now whole, and returns their number. Pass the same output each time, and its memory is reused. |
| `convert_lists(input, edit output)` | The same, for input that you keep as a `List<List<u8>>`. |
| `waiting_bytes()`, `reset()` | Count or forget the bytes that are waiting for the rest of their frame. A reset also starts any dither's noise again. |

- **`mixing` and `dither`** can be left out, and then nothing is mixed or dithered.
- **Buffers** are little-endian bytes. An `:interleaved` layout has one, and a `:separate` layout has one for each channel. They can be cut anywhere, and separate ones needn't keep in step. Passing the wrong number of them panics.
- **A frame waits for all of the source's channels,** even dropped ones, without limit. So if one is never fed, nothing plays and memory grows, by 58 MB a minute for the rest of 5.1 floats at 48 kHz. Leave a channel that's never fed out of the layout.
- **Formats** are `:uint8`, `:int16`, `:int24` (three bytes), `:int24_in_32` (the low three of four), `:int32` and `:float32` (full scale is -1 to 1).
- **Speakers** are the 18 of WAVE files, and `:aux(n)` for numbered channels. One with no source is silent. Without mixing, one that the target lacks is dropped, so `mono`, which is the front center, is silent on a stereo device.
- **The best offer** drops the fewest speakers, and then keeps the most precision. With mixing, it drops the fewest, then mixes the fewest, then has the most channels with a source, and then keeps the most precision.
- **Narrowing** rounds to the nearest value and clips at full scale, with no dither unless you ask for it.

## Mixing
To hear the speakers that a device lacks, pass `:safe_level` or `:full_level`. Give `choose` and `Converter` the same one, or the loss won't describe what's played.

```stet
import sound/audio_channels { Converter, Layout, mono, stereo }

fn main() {
  source = Layout(:uint8, :interleaved, mono)
  offers = [Layout(:uint8, :interleaved, stereo)]

  choice = audio_channels.choose(source, offers, :safe_level) else return
  if choice is :lossy(_, loss) {
    Console.print("{loss}")  // front_center is mixed into front_left and front_right; mixes are rounded to uint8
  }

  var converter = Converter(source, offers[choice.index()], :safe_level), output = List<List<u8>>()
  _ = converter.convert([[228]], edit output)
  Console.print("{output[0].map(byte => Int(byte))}")  // [199, 199]
}
```

- **A missing speaker** goes to the nearest ones that the device has, as NOTES.md lists. low_frequency and aux are never mixed, and a speaker with nowhere to go is dropped.
- **`:safe_level`** lowers every channel by just enough that no mix can go beyond full scale. For 5.1 to stereo, that's 7.7 dB.
- **`:full_level`** lowers nothing, so loud mixes are clipped, unless the output is floats.
- **A channel with one source at a gain of 1** is converted exactly as it is without mixing. Any other is a sum, which has a float32's precision. In a sum, NaN is silence, infinity is full scale, and floats smaller than 1e-30 are silence.
- **A mix is never lossless.** `loss.mixed` has each mixed `speaker`, the speakers that it goes `into`, and its `gain` before any lowering. `loss.lowering` is none, or has a `divisor` and `decibels()`. `loss.can_clip` says whether loud mixes are clipped.
- **A gain other than 1 is rounded on an integer device,** however wide, and `loss.rounding` says so. That includes any lowering. So of offers with the same speakers, `choose` takes one with no rounding, such as floats for int16 sound, or else the most precise.

## Dither
Rounding makes very quiet sound gritty, or silent. To trade that for a faint, even hiss, pass `dither: :triangular`, with or without mixing.

```stet
import sound/audio_channels { Converter, Layout, mono }

fn main() {
  (source, device) = (Layout(:int16, :interleaved, mono), Layout(:uint8, :interleaved, mono))
  var converter = Converter(source, device, dither: :triangular), output = List<List<u8>>()

  // Each sample is half a step above silence. Without dither, they'd all be 128.
  _ = converter.convert([u16(128).le_bytes().repeat(8)], edit output)
  Console.print("{output[0].map(byte => Int(byte))}")  // [128, 128, 129, 128, 129, 128, 128, 129]
}
```

- **It applies** only where the loss reports rounding and the device's format is `:int16` or `:uint8`. That includes a mix that's rounded because of its gains. Elsewhere it changes no byte, so you can ask for it whichever offer is chosen. It doesn't change the choice or the loss.
- **The noise** is triangular, from -1 to 1 step of the device's format, with no pattern from frame to frame or between any two speakers, whichever converters play them. It's added before a sample is rounded and clipped, and to a mix once, after that's summed and lowered.
- **A sample that the device holds exactly gets no noise,** so widened sound still comes back unchanged, and silence stays silent. So do NaN and a speaker with no source. A sum always gets noise, even if it's silent.
- **It's repeatable.** A new or reset converter gives the same bytes for the same sound, however that's cut into buffers. The noise goes by the device's speaker and the number of frames, so two converters that play the same speaker give it the same noise.

## Speed
bench/hour.stet times an hour of 48 kHz sound from each of six streams, in buffers of 64, 480 and 4,096 frames and of uneven sizes. Build it with `stet build bench/hour.stet`. On one core of a recent Xeon:

| Stream | An hour takes |
|-|-|
| Stereo, separate float32 to interleaved int16 | 0.06 s |
| Stereo int16 to 7.1 int32, both interleaved | 0.12 s |
| 5.1 interleaved int24, reordered | 0.11 s |
| 7.1, separate float32 to interleaved int24_in_32, reordered | 0.3 s |
| 32 channels, interleaved int24 to separate float32 | 1.2 s |
| 64 channels, separate float32 to interleaved int32 | 3.1 s |

That's 4.8 s in all, or about 8.4 s without AVX-512. Buffers that hold whole frames and keep in step are the fastest, since no byte has to be kept for the next call.

bench/main.stet times other common conversions. There, 10 ms of sound takes at most about 0.2 µs in stereo, 1.3 µs in 7.1 and 6 µs with 32 channels.

bench/mix.stet times an hour of 48 kHz 5.1 mixed to interleaved stereo at safe level. In buffers of 480 frames:

| 5.1 mixed to stereo | An hour takes |
|-|-|
| Interleaved int16 to int16 | 0.6 s |
| Interleaved int24 to int24 | 1.2 s |
| Separate float32 to int16 | 0.6 s |
| Interleaved float32 to float32 | 0.9 s |

That's at most about 3 µs for 10 ms of sound. It takes up to twice as long in buffers of 64 frames, or without AVX-512. Mixing adds no delay, and its scratch space is allocated when the converter is made.

bench/dither.stet times an hour of 48 kHz stereo, from separate float32 to interleaved int16:

| An hour, in buffers of | 64 frames | 480 frames | 4,096 frames |
|-|-|-|-|
| Without dither | 0.1 s | 0.03 s | 0.03 s |
| With dither | 0.8 s | 0.5 s | 0.5 s |

That's about 1.5 µs for 10 ms of dithered sound, and a little over twice that without AVX-512. Dither adds no delay, and its scratch space is allocated when the converter is made.

**A channel that's far ahead of the others can make one call late,** since its waiting bytes are sometimes moved all at once. With one float channel ten minutes ahead, a call for 10 ms of sound took 34 ms.

The time doesn't depend on the sound, even if it's mixed or dithered. checks/steady.stet tests that no kind of float stalls the processor, such as the subnormal ones that a fading reverb leaves.

## What's proved
These rules are about calls that return. That a call doesn't panic is proved only where it says so.

**Choosing** (audio_channels.stet and layouts/mixing.stet)
- A lossless offer is chosen whenever there is one, and no other offer loses less than the chosen one.
- A loss names exactly the speakers that are dropped, which are those that the target lacks and that aren't mixed.
- A loss reports rounding exactly when some speaker is played and either the target's format can't hold every sample of the source's, or it's an integer format and that speaker's gain isn't 1, after any lowering.
- A mixed speaker is one that the target lacks, and goes to speakers that it has.
- A loss reports a lowering at safe level, or clipping at full level to integers, exactly when the gains into some speaker total more than 1. The lowering's divisor is the greatest total.
- No layout gives a speaker two channels, and a converter can be made for any two layouts, with or without mixing and dither, without a panic.

**Each call of `convert` or `convert_lists`** (`has_converted` in convert/converter.stet). This covers every pair of layouts and every vector loop, whatever the output held before.
- The output has the target's buffers, with exactly the frames that the call counted.
- Without mixing or dither, in each frame every speaker has its own sample from the source, in the target's format, or silence if the source lacks it.
- The bytes that wait are exactly those that were waiting or passed in, less those frames, and they don't make a whole frame. `waiting_bytes` counts them. None wait in a new converter, or after a `reset`.

**One sample, without mixing or dither** (convert/sample.stet)
- Between integer formats, a conversion that's called lossless keeps the level. Narrowing gives the nearest level that fits, and on a tie the even one.
- From a float to an integer, one at or beyond full scale becomes the loudest sample of its own sign, none changes sign, and NaN is silent.
- Where the formats call for rounding, there really is a sample that doesn't survive it.
- Silence stays silent. Going to or from another format, int24_in_32's top byte is ignored when it's read, and repeats the sign when it's written.

**Mixing** (proved.stet and convert/renderer.stet). These rules limit what a speaker plays. That a mix is heard, and at the right level, is only tested.
- A speaker plays nothing but its own channel and those that the loss says are mixed into it, from that same frame, and any dither's noise. With no such channel it's silent, even with dither.
- If an integer device's loss reports no rounding, every gain that the converter applies is 1.
- If the device has all of the source's speakers, asking for mixing changes neither the loss nor a sample.
- At safe level, floats from -1 to 1 give float output from -1 to 1. For an integer source, this rests on a test that its samples are in that range as floats.
- Mixing and dither allocate no memory during a call. The output and the bytes that wait can still grow.

**Dither** (proved.stet, convert/dithering.stet and convert/converter.stet). These rules limit the noise. That any is added is only tested.
- Dither is switched on exactly when it's asked for, the loss reports rounding, and the target is int16 or uint8.
- A dithered sample is at most a step and a half from its value before rounding, which for a mix is its sum as a float32. If that value is beyond full scale, the sample is that near to full scale of the same sign, so none wraps around. Outside a sum, NaN is silent.
- The noise that's added to a sample depends only on the device's speaker, and on the number of frames that have come out since the converter was made or reset. Without mixing, two converters with the same formats dither a speaker's sample alike, whatever their other speakers and their order.

**Several calls** (proved.stet)
- Cutting a call's input in two, anywhere in each buffer, gives the same frames and leaves the same bytes waiting, with or without mixing and dither.
- After a reset, a converter's next call gives the samples that a new one's would.
- Without mixing, converting integer samples to an integer layout that loses nothing, and back, returns every whole frame exactly, even with dither. Only the unused top byte of an int24_in_32 sample can change, if it wasn't the sign. Mixing on the way back can lower the sound, or add noise to it, if the wider layout has more speakers.

## What's only tested
- **The values of floats.** That float32 holds every 8, 16 and 24-bit sample isn't proved, so calling it lossless rests on a test. Nor is it proved that a float becomes the nearest integer, or an int32 the nearest float. test/optimized.sh compares every 8, 16 and 24-bit sample with a plain version, and millions of wider ones. slow/every_word.sh tries all 2^32, and takes too long for the gate, so run it after a change to the arithmetic.
- **Where a missing speaker goes, and what a mix sounds like.** When a speaker is mixed, it isn't proved that each channel is heard at the gain and lowering that the loss reports, or heard at all. checks/mix_model.stet has its own table of alternatives and its own sums, written from the rules. Tests compare the package with it for every speaker on every set of speakers that it could be mixed into, and for random streams in every pair of formats.
- **That dither's noise is triangular, and has no pattern in time or between speakers,** and that it's added at the right size. The proofs would hold for any noise of less than a step, or none. convert/noise.tests measures the noise, and tests/dither.tests measures what comes out and compares it with checks/mix_model.stet. It's also only tested that a float well beyond full scale is always the loudest sample, and that silence and samples that were widened to floats get no noise.
- **That `choose`, `loss_between` and `convert` don't panic.** The indexes and sizes that aren't proved to be in range are checked at run time. Tests cross the limits between the methods of converting, and try every pair of formats and arrangements on streams that are cut at random. checks/shapes.stet tries them all with every size up to 22 channels and 40 frames, and some beyond.
- **The machine code.** The proofs are about the source. test/optimized.sh builds the package as a caller does, with and without AVX-512, and compares it with the plain version in checks/model.stet. test/optimized_mixing.sh and test/optimized_dither.sh do the same for mixing and dither.
- **That a program which uses the package can be released.** Its release proves the claims that it relies on again, which takes about a minute the first time. test/importer.sh proves them from one such program, with an empty cache. slow/releases.sh releases that program, the examples above and a program for each call. It takes too long for the gate, so run it after a change to a claim or a proof.
- How ties between offers are broken, the wording of a loss, and the speakers in `stereo` and the other common orders.
