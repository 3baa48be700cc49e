# audio_channels
Converts between interleaved and separate audio channels, changing sample width and speaker order to suit whatever a device accepts. It chooses the offered layout that loses the least, explains any loss, and converts buffers as they arrive, with vector instructions.

Add it to your program with `stet add DIR sound/audio_channels`, where DIR is this folder.

```stet
import sound/audio_channels { Converter, Layout, stereo }

fn main() {
  source = Layout(:int16, :separate, stereo)
  offers = [
    Layout(:uint8, :interleaved, stereo),
    Layout(:int24, :interleaved, [:front_right, :front_left, :low_frequency]),
  ]

  device = match audio_channels.choose(source, offers) {
    some(:lossless(index)) => offers[index]
    some(:lossy(index, loss)) => {
      Log.line("{loss}")
      offers[index]
    }
    none => return
  }

  // Each channel has a sample and a half, so one frame comes out and the halves wait.
  var converter = Converter(source, device), output = List<List<u8>>()
  frames = converter.convert([[1, 2, 3], [4, 5, 6]], edit output)
  Console.print("{frames} {output[0].map(byte => Int(byte))}")  // 1 [0, 4, 5, 0, 1, 2, 0, 0, 0]
}
```

demo/main.stet is a longer example, which starts from floats and has a loss to explain.

| Call | What it does |
|-|-|
| `Layout(format, arrangement, speakers)` | Describes a stream. It fails if there are no speakers, or one is repeated. |
| `choose(source, offers)` | Returns `:lossless(index)` or `:lossy(index, loss)`, or none if there are no offers. |
| `loss_between(source, target)` | Returns the speakers that would be dropped, and any rounding. A Loss prints as an explanation. |
| `Converter(source, target)` | Makes a converter for any two layouts, whether or not it loses something. |
| `convert(input, edit output)` | Replaces the output with the frames that are now whole, and returns their number. Pass the same output each time, and its memory is reused. |
| `convert_lists(input, edit output)` | The same, for input that you keep as a `List<List<u8>>`. |
| `waiting_bytes()`, `reset()` | Count or forget the bytes that are waiting for the rest of their frame. |

- **Buffers** are little-endian bytes. An `:interleaved` layout has one, and a `:separate` layout has one for each channel. They can be cut anywhere, and separate ones needn't keep in step. Passing the wrong number of them panics.
- **Formats** are `:uint8`, `:int16`, `:int24` (three bytes), `:int24_in_32` (the low three of four), `:int32` and `:float32` (full scale is -1 to 1).
- **Speakers** are the 18 of WAVE files, and `:aux(n)` for numbered channels. Nothing is mixed: a speaker that the target lacks is dropped, and one with no source is silent. So `mono`, which is the front center, is silent on a stereo device unless you call it left or right.
- **The best offer** drops the fewest speakers, and then keeps the most precision.
- **Narrowing** rounds to the nearest value and clips at full scale, with no dither.

## Speed
bench/hour.stet times an hour of 48 kHz sound from each of six streams, in buffers of 64, 480 and 4,096 frames and of uneven sizes. Build it with `stet build bench/hour.stet`. On one core of a recent Xeon:

| Stream | An hour takes |
|-|-|
| Stereo, separate float32 to interleaved int16 | 0.06 s |
| Stereo int16 to 7.1 int32, both interleaved | 0.12 s |
| 5.1 interleaved int24, reordered | 0.11 s |
| 7.1, separate float32 to interleaved int24_in_32, reordered | 0.3 s |
| 32 channels, interleaved int24 to separate float32 | 1.2 s |
| 64 channels, separate float32 to interleaved int32 | 3.1 s |

That's 4.8 s in all, or about 8.4 s without AVX-512. Buffers that hold whole frames and keep in step are the fastest, since no byte has to be kept for the next call.

bench/main.stet times other common conversions. There, 10 ms of sound takes at most about 0.2 µs in stereo, 1.3 µs in 7.1 and 6 µs with 32 channels.

The time doesn't depend on the sound. checks/steady.stet tests that no kind of float stalls the processor, such as the subnormal ones that a fading reverb leaves.

## What's proved
**Choosing** (the claims in audio_channels.stet)
- A lossless offer is chosen whenever there is one, and no other offer loses less than the chosen one.
- A loss names exactly the speakers that are dropped. It reports rounding exactly when a speaker is kept and the table of formats says that the target can't hold the source's samples, and then there really is a sample that doesn't survive.
- No layout gives a speaker two channels, and a converter can be made for any two layouts without a panic.

**Each call of `convert` or `convert_lists`** (`has_converted` in convert/converter.stet, and convert/sound.stet). This covers every pair of layouts and every vector loop, whatever the output held before.
- The output has the target's buffers, with exactly the frames that the call counted.
- In each frame, every speaker has its own sample from the source, converted by `sample.convert`, or silence if the source lacks it.
- The bytes that wait are exactly those that were waiting or passed in, less those frames, and they don't make a whole frame. `waiting_bytes` counts them. None wait in a new converter, or after a `reset`.

**Several calls** (proved.stet)
- Cutting a call's input in two, anywhere in each buffer, gives the same frames and leaves the same bytes waiting.
- Converting integer samples to an integer layout that loses nothing, and back, returns every whole frame, and each sample has the value that it had. Its bytes are the same too, unless it's an int24_in_32 sample whose top byte wasn't its sign.

**One sample, as `sample.convert` converts it** (convert/sample.stet)
- Between integer formats, a conversion that's called lossless keeps the level. Narrowing gives the nearest level that fits, and on a tie the even one.
- From a float to an integer, one at or beyond full scale becomes the loudest sample of its own sign, none changes sign, and NaN is silent.
- Silence stays silent. Going to or from another format, int24_in_32's top byte is ignored when it's read, and repeats the sign when it's written.

## What's only tested
- **The values of floats.** That float32 holds every 8, 16 and 24-bit sample isn't proved, so calling it lossless rests on a test. Nor is it proved that a float becomes the nearest integer, or an int32 the nearest float. test/optimized.sh compares every 8, 16 and 24-bit sample with a plain version, and millions of wider ones. slow/every_word.sh tries all 2^32, and takes too long for the gate, so run it after a change to the arithmetic.
- **That `convert` doesn't panic.** Its proofs are about calls that return, and the indexes and sizes that aren't proved to be in range are checked at run time. Tests cross the limits between its methods, and try every pair of formats and arrangements on streams that are cut at random. checks/shapes.stet tries them all with every size up to 22 channels and 40 frames, and some beyond.
- **The machine code.** The proofs are about the source. test/optimized.sh builds the package as a caller does, with and without AVX-512, and compares it with the plain version in checks/model.stet.
- How ties between offers are broken, the wording of a loss, and the speakers in `stereo` and the other common orders.
