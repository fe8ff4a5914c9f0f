# Notes

## Rules that must always hold
1. A crop is exactly that area of the full picture, wherever it starts.
2. What a dead pixel reads makes no difference anywhere in the picture.
3. An area that's saturated in every color is pure white, whatever the gains, and whether the sensor or the gains clipped it. A dead pixel that's taken as saturated leaves no spot in it.
4. Colors are estimated along edges. A flat color stays flat, and a gray edge along a row or a column stays sharp and gray.
5. Only the pixels that I asked for are written, and a call that's refused writes nothing.
6. A bad size, level, gain, crop or dead pixel gets an error, and doesn't crash the daemon.
7. A lone dead pixel on or beside a straight line or edge along a row or a column doesn't show in the picture, unless it's taken as saturated. That's one whose five-by-five square is inside the frame, has no other dead pixel, and has one level of each color down each column, or else along each row.

## Other rules
- The daemon passes a white level as well as a black level. A reading at or above it is at full brightness.
- If the smallest gain is below 1, all three are divided by it, so gains can't darken a picture. A gain of 0 or less is refused.
- The output is linear 16-bit RGB, with no color matrix and no gamma.
- A pixel is at full brightness if its own color comes to 65535 after the black level and the gains. An area counts as saturated where a two-by-two square of pixels, live or mended, is all at full brightness. All four come out white.
- Stripes that repeat every two to four pixels can look just as smooth across as along. They're taken to run whichever way gives much less color, so gray ones stay gray, with any gains and with noise. Strongly colored ones that fine may come out in the wrong color.
- A color that clips on its own is cut off at 65535, and isn't rebuilt from the other two.
- A sample below the black level counts as black.
- A dead pixel is given the mean of two opposite neighbors of its color, or of the neighbors that it has if none are opposite. The mean is of their raw readings, even below the black level or above the white level. The estimate then stands in for it, for its neighbors too.
- The pair is the one along the line or edge there: the direction in which the known pixels of all three colors change least, in the dead pixel's five-by-five square. The pixels four away in its row and column help to choose between the diagonals. A tie goes to the row, and then to the column. A few counts of noise don't turn the choice across a clear line.
- That choice goes by levels, after the black level and the gains. So two readings of a color agree exactly if both are at full brightness, or both are black.
- A dead pixel is taken as saturated if some pixels that touch it are known (live, or already mended), all of those are at full brightness, and so is a known neighbor of its own color. It then stands in as a reading at the white level.
- Any other dead pixel in a highlight is mended by the mean. Where rule 7 doesn't apply, as at a corner or in a three-by-three glint, it may come out as a notch or a spot.
- A cluster of dead pixels, of any size, is filled from its rim inward. A call is refused if every pixel of a color is dead.
- Dead pixels may be listed in any order, and more than once. One that's outside the frame is refused, even if the crop is nowhere near it.
- A frame is at least 2 pixels each way, and its sides may be odd. At its edges it's treated as if it were mirrored.
- A crop that leaves the frame is refused, not trimmed. An empty one inside the frame succeeds, and writes nothing.
