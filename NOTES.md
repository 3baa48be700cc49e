# Notes

## Open questions
None.

## Rules that must always hold
1. If the device offers a layout that loses nothing, I get one. Otherwise I get the one that loses the least.
2. I'm told of every loss, and of none that doesn't happen.
3. A speaker plays only its own channel and those that the loss says are mixed into it. With neither, it's silent, even with dither.
4. Widening integer samples and narrowing them again gives back exactly what I had, even with dither.
5. A sample that doesn't fit becomes the nearest one that does, after any dither is added. It never wraps around into a click.
6. However my stream is cut into buffers, the same frames come out: none is lost, repeated or sent before it's whole.
7. Unless I ask, nothing is mixed. If the device has all my speakers, asking changes neither the loss nor a byte.
8. At safe level, sound within full scale stays within full scale, in floats too.
9. Unless I ask for dither, there's none, and it costs no time.
10. Dither never leaves a sample that's within full scale more than a step and a half from its value before rounding.
11. A program that uses the package can be released from its own project, whichever calls and options it uses, and whatever the cache holds.
12. If a mix is rounded to an integer format because of its gains, I'm told, and dither treats it as any other rounding.

## Other rules
- A speaker is worth more than any precision, and all speakers count the same.
- With mixing, the best offer drops the fewest speakers, then mixes the fewest, then has the most channels with a source, and then keeps the most precision. There, an offer with no rounding wins, and then the more precise format.
- Of offers that lose the same, the one with the fewest channels wins, then the one that changes the fewest of format, arrangement and speaker list, and then the earliest.
- Playing floats as integers is always a loss, even to int32. So is int32 to float32, but float32 is preferred to int24 there.
- An offer is chosen even if it has none of the source's speakers. If none is mixed, its loss lists them all, and no rounding, since nothing is played.
- A sample that's halfway between two values goes to the even one.
- As an integer, NaN is silence, and 1.0 is the highest value. Between two float32 layouts, every bit is kept, except in a sum.
- The top byte of an int24_in_32 sample is ignored when it's read, and repeats the sign when it's written. Between two such layouts it's copied as it is, except in a sum.
- There's one type of loss, so a caller's pattern on it needs a `..` unless it lists every field.
- A frame waits for all of the source's channels, even dropped ones, without limit.

## Rules of mixing
- A speaker that the device has plays there at gain 1. A missing one takes the first alternative whose speakers the device all has, or else is dropped. Right mirrors left, and h is √½.
  - front_center: front_left and front_right at h.
  - front_left: front_center at h.
  - side_left: back_left at 1; front_left at h; front_center at ½.
  - back_left: side_left at 1; back_center at h; front_left at h; front_center at ½.
  - back_center: back_left and back_right at h; side_left and side_right at h; front_left and front_right at ½; front_center at ½.
  - front_left_of_center: front_left at 1; then front_left's alternatives.
  - A top speaker: the one beneath it at 1 (front_center for top_center); then that one's alternatives.
  - low_frequency and aux have none.
- If the gains into any channel total more than 1, safe level divides every gain, in all channels, by the greatest total. Full level leaves them alone.
- A channel that's fed by one speaker, at a final gain of 1, is converted as it is without mixing. Any other is a sum, which is rounded and clipped once. Before that it may be off by two millionths of its terms' total size.
- In a sum, NaN is silence, infinity is full scale of its sign, and floats smaller than 1e-30 may count as silence.
- Float output isn't clipped at full scale. A sum that's too large for any float becomes the largest one, by rule 5, and not infinity.
- A mix is never lossless, and a mixed speaker counts as played, not dropped.
- A loss has a rounding if the formats call for one. It also has one if the device's format is an integer one, and some speaker is played at a gain other than 1, after any lowering. That counts as a loss that happens, even where a gain of ½ into a wider format comes out exact.
- Either rounding names the source's and the device's formats. If the formats alone don't call for it, it's explained as "mixes are rounded to int16".
- A loss explains the dropped speakers, then each mixed one in the source's order, then the level, and then the rounding. The level is only mentioned if a total exceeds 1: as a lowering at safe level, or as clipping at full level to an integer format.

## Rules of dither
- It applies only where the loss reports rounding and the device's format is int16 or uint8. Elsewhere, asking changes no byte. It never changes the choice of offer or the loss.
- Except as below, noise is added to each sample that's played, which is then rounded and clipped as it is without dither. So a float that's well beyond full scale is always the loudest sample.
- The noise is triangular, from -1 to 1 step of the device's format. It has no pattern from frame to frame, or between any two speakers, aux included, whichever converters play them.
- Outside a sum, a sample that the device's format holds exactly gets no noise, by rule 4. That includes silence. A sum always gets noise, and a channel with no source never does.
- A mixed channel is dithered once, after it's summed and lowered. Outside a sum, NaN comes out as silence, with no noise.
- The noise depends only on the device's speaker, and on the number of frames that have come out since the converter was made or reset. So new and reset converters give the same bytes for the same sound, however it's cut.
- Dither adds no delay, allocates nothing, and takes the same time for any sound.
