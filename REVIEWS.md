# Reviews

## 2027-01-07, after dither (dd59cf7)
**No bug found.**

### What was tried
All of it went through an optimized program that added the package with `stet add`.
- **About 27,800 random streams,** with and without AVX-512, against a model in Python that follows the rules in NOTES.md. They drew on every format, arrangement, mixing and dither, with up to 400 channels, ties, NaN, infinities, subnormals and floats beyond full scale. Each was converted whole, and again after a reset with each buffer cut at random. Samples, losses, waiting bytes and the choice among offers, repeated ones included, all agreed.
- **Dither:** the shares and harmonics that the ticket gives, eight channels compared with each other and with themselves a few frames later, and the three examples in README.md.
- **Size:** 65,554 speakers, plain and with mixing and dither, took at most 0.6 s. An hour of stereo with one channel ten minutes ahead took about 1 s.
- **Speed:** without dither it's as it was before the ticket, within this machine's noise. With dither, silence, subnormals, NaN and random bits took about as long as ordinary sound.

### For the owner to decide
These are as README.md or NOTES.md describes them, but could hurt a user.
1. **Dither's hiss follows the sound, since a sample that's exactly on a step gets no noise.** This is the open question in NOTES.md. The ticket says that each played sample gets noise, but int24 25600 to int16 always gives 100, while 25601 gives 99, 100 and 101. It affects more than digital silence:
   - As a 997 Hz int16 tone fades, played as uint8, the error's power is 0.25 steps² at an amplitude of 100, 0.22 at 3, 0.17 at 1 and 0.09 at 0.6. With noise on every sample it would stay at 0.25. So the hiss breaks up at the very end of a fade.
   - The ticket's case 2, with i in place of i + ½, has no noise in every 48th frame. Its amplitude and harmonics are still right.
2. **A mix between integer formats can be rounded with no report and no dither, and `choose` passes over an offer that would avoid it.** The tickets ask for rounding to be reported by the formats alone, and for dither to follow that report.
   - uint8 5.1 at safe level, offered float32, int16 and uint8 stereo, gets uint8. The sound is lowered by 7.7 dB and rounded to 8 bits again. int16 5.1 likewise gets int16 over float32.
   - int16 5.1 to int16 stereo, at safe level with dither, turns (1, 1, 0, 0, 0, 0) into silence, and the loss mentions no rounding.
   - A sum has only a float32's precision. int32 mono to int32 stereo turns 2000000001 into 1414213504, where the nearest value is 1414213563.
3. **Any speaker outweighs all precision, even one that mixing can't save.** With mixing, float32 5.1 gets uint8 5.1 over float32 stereo. Without it, uint8 5.1 wins over a float32 offer that lacks only low_frequency. The ticket on mixing settled this, as it did the silence of unmixed mono on a stereo device, and the unlimited wait for a channel that's behind, which held 115 MB after ten minutes of one float channel.
