# Notes

## Open questions about the spec
- **When is a pixel saturated?** The spec passes a black level but no white level, and a 10-bit sensor's 1023 is a 12-bit sensor's gray. So the daemon passes `white_level` too.
- **What should a gain below 1 do?** Taken as given, it would turn a blown area gray or tinted. So if the smallest gain is below 1, all three are divided by it. That keeps their ratios, and it means that gains can't darken a picture. A gain of 0 or less has no such ratio, and is refused.
- **What goes in the output buffer?** The spec doesn't say. It's linear 16-bit RGB, with no color matrix and no gamma.

## Rules that must always hold
1. A crop is exactly that area of the full picture, wherever it starts.
2. What a dead pixel reads makes no difference anywhere in the picture.
3. An area that's saturated in every color is pure white, whatever the gains.
4. Colors are estimated along edges. A flat color stays flat, and a gray edge along a row or a column stays sharp and gray.
5. Only the pixels that I asked for are written, and a call that's refused writes nothing.
6. A bad size, level, gain, crop or dead pixel gets an error, and doesn't crash the daemon.
