# Notes

## Open questions
- **Should a speaker that the device lacks be mixed into the others?** The spec gives each speaker its own channel, so nothing is mixed: that speaker is dropped, and reported as a loss. So front-center mono is silent on a device that only offers left and right, and side speakers don't stand in for back ones. A caller who wants them to can name its channels differently.
- **Which is the smaller loss, a speaker or some bits?** The spec doesn't say. Here, keeping one more speaker beats any amount of precision, and all speakers count the same.

## Rules that must always hold
1. If the device offers a layout that loses nothing, I get one. Otherwise I get the one that loses the least.
2. I'm told of every loss, and of none that doesn't happen.
3. Each speaker plays its own channel and no other, and a speaker with no source is silent.
4. Widening integer samples and narrowing them again gives back exactly what I had.
5. A sample that doesn't fit becomes the nearest one that does. It never wraps around into a click.
6. However my stream is cut into buffers, the same frames come out: none is lost, repeated or sent before it's whole.
