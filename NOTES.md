# Notes

## Rules that must always hold
1. If the device offers a layout that loses nothing, I get one. Otherwise I get the one that loses the least.
2. I'm told of every loss, and of none that doesn't happen. Rounding counts as a loss when a speaker is played either in a format that can't hold every sample of the source's, or as integers at a gain other than 1, after any lowering. It counts even where a gain of ½ comes out exact, and the bits that a sum loses at a gain of 1 count only as the mix.
3. A speaker plays only its own channel and those that the loss says are mixed into it. With neither, it's silent, even with dither.
4. Widening integer samples and narrowing them again gives back exactly what I had, even with dither.
5. A sample that doesn't fit becomes the nearest one that does, after any dither is added. It never wraps around into a click.
6. However my stream is cut into buffers, the same frames come out: none is lost, repeated or sent before it's whole.
7. Unless I ask, nothing is mixed. If the device has all my speakers, asking changes neither the loss nor a byte.
8. At safe level, sound within full scale stays within full scale, in floats too.
9. Unless I ask for dither, there's none, and it costs no time. If I ask, it treats a rounded mix as it does any other rounding.
10. Dither never leaves a sample that's within full scale more than a step and a half from its value before rounding.
11. A program that uses the package can be released from its own project, whichever calls and options it uses, and whatever the cache holds.

## Choosing
- All speakers count the same.
- An offer with no rounding keeps the most precision. Of those that round, int32 is best, then float32, then the 24-bit formats, int16 and uint8.
- Of offers that lose the same, the one with the fewest channels wins, then the one that changes the fewest of format, arrangement and speaker list, and then the earliest.
- No integer format holds every float, not even int32, and float32 doesn't hold every int32.
- An offer is chosen even if it has none of the source's speakers.
- A loss explains the dropped speakers, then each mixed one in the source's order, then the level, and then the rounding. The level is only mentioned if the gains into a speaker total more than 1: as a lowering at safe level, or as clipping at full level to an integer format.
- A rounding names the source's and the device's formats. If only the gains call for it, it's explained as "mixes are rounded to int16".

## Samples
- A sample that's halfway between two values goes to the even one.
- As an integer, NaN is silence, and 1.0 is the highest value.
- The top byte of an int24_in_32 sample is ignored when it's read, and repeats the sign when it's written.
- Between two layouts of one format, every bit is kept, except in a sum. That includes NaN's bits and int24_in_32's top byte.

## Mixing
- A speaker that the device has plays there at gain 1. A missing one takes the first alternative whose speakers the device all has, or else is dropped. Right mirrors left, and h is √½.
  - front_center: front_left and front_right at h.
  - front_left: front_center at h.
  - side_left: back_left at 1; front_left at h; front_center at ½.
  - back_left: side_left at 1; back_center at h; front_left at h; front_center at ½.
  - back_center: back_left and back_right at h; side_left and side_right at h; front_left and front_right at ½; front_center at ½.
  - front_left_of_center: front_left at 1; then front_left's alternatives.
  - A top speaker: the one beneath it at 1 (front_center for top_center); then that one's alternatives.
- If the gains into any channel total more than 1, safe level divides every gain, in all channels, by the greatest total.
- A sum is rounded and clipped once. Before that it may be off by two millionths of its terms' total size.
- A sum that's too large for any float becomes the largest one, and not infinity.
