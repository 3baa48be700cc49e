# Notes

## Open questions
- **Should a speaker that the device lacks be mixed into the others?** The spec gives each speaker its own channel, so nothing is mixed: that speaker is dropped, and reported as a loss. So front-center mono is silent on a device that only offers left and right, and side speakers don't stand in for back ones. A caller who wants them to can name its channels differently.
- **Which is the smaller loss, a speaker or some bits?** The spec doesn't say. Here, keeping one more speaker beats any amount of precision, and all speakers count the same.
- **Should a frame wait for a channel that the device doesn't play, and should there be a limit on what waits?** A frame waits for every one of the source's channels, even one that's dropped, and all that runs ahead is kept in memory. So if separate 5.1 floats go to a stereo device and the subwoofer's buffer stays empty, nothing plays, and memory grows by 58 MB a minute at 48 kHz. A caller can watch `waiting_bytes`. The alternatives are to ignore dropped channels, or to fail past a limit.

## Rules that must always hold
1. If the device offers a layout that loses nothing, I get one. Otherwise I get the one that loses the least.
2. I'm told of every loss, and of none that doesn't happen.
3. Each speaker plays its own channel and no other, and a speaker with no source is silent.
4. Widening integer samples and narrowing them again gives back exactly what I had.
5. A sample that doesn't fit becomes the nearest one that does. It never wraps around into a click.
6. However my stream is cut into buffers, the same frames come out: none is lost, repeated or sent before it's whole.

## Other rules
- Of offers that lose the same, the one with the fewest channels wins, then the one that changes the fewest of format, arrangement and speaker list, and then the earliest.
- Playing floats as integers is always a loss, even to int32. So is int32 to float32, but float32 is preferred to int24 there.
- An offer is chosen even if it has none of the source's speakers. Its loss lists them all, and no rounding, since nothing is played.
- A sample that's halfway between two values goes to the even one.
- As an integer, NaN is silence, and 1.0 is the highest value. Between two float32 layouts, every bit is kept.
- The top byte of an int24_in_32 sample is ignored when it's read, and repeats the sign when it's written. Between two such layouts it's copied as it is.
