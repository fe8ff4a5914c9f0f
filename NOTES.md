# Notes

## Open questions
None.

## Rules that must always hold
1. A crop is exactly that area of the full picture, wherever it starts, linear or finished.
2. What a dead pixel reads makes no difference anywhere in the picture, linear or finished.
3. An area that's saturated in every color is pure white, whether the sensor or the gains clipped it. So is a finished pixel whose whole block is saturated, with any matrix, curve and factor.
4. A dead pixel that's taken as saturated leaves no spot in a highlight. If the highlight is a rectangle with a live pixel of each color, any number of dead pixels inside it, and not on its rim, leave it pure white and change nothing in the picture. A bright yellow still stays yellow.
5. A flat color stays flat, and a gray edge along a row or a column stays sharp and gray. A gray stays gray with any matrix, curve and factor.
6. Straight lines, edges and bars along a row or a column don't come out dotted. If a scene in any two colors doesn't change down any column, nor does the picture, and a column whose two neighbors share its color comes out in that color. Both are to within 2 in each finished byte, for any pattern and any frame of at least 8 by 8, and the same goes for rows. A few counts of noise don't bring dots. The one exception is colored stripes that repeat every two pixels.
7. Fine gray stripes that lean stay gray: a finished pixel's highest and lowest bytes differ by at most 10. That's a sine wave anywhere between 20% and 50% of full brightness, which repeats every 2.25 to 8 pixels, measured straight across, and runs within 30 degrees of a row or a column. It holds with levels of 256 and 4095 and gains of 2, 1 and 1.6, for any pattern, wherever the wave starts, 8 pixels or more from the frame's edge. Three counts of noise don't bring bands.
8. A lone dead pixel on or beside a straight line or edge along a row or a column doesn't show in the picture, unless it's taken as saturated. That's one whose five-by-five square is inside the frame, has no other dead pixel, and has one level of each color down each column, or else along each row. In the covered columns, this is about its repair, since listing it may move the black level.
9. With covered columns, the picture is exactly the one that I'd get by passing the measured level as the black level, with none covered.
10. Only the pixels that I asked for are written. A bad size, level, gain, crop, dead pixel, number of covered columns, factor, matrix or table is refused, writes nothing, and doesn't crash the daemon.

## Other rules
- A frame is at least 2 pixels each way, and its sides may be odd. At its edges it's treated as if it were mirrored.
- An area counts as saturated where a two-by-two square of pixels, live or mended, is all at full brightness, each in its own color. A square that's nearly that bright loses its fringe gradually, so noise doesn't speckle a highlight's rim.
- A dead pixel's mean is of raw readings, even below the black level or above the white level, and is rounded, halves up. If no two of its color's known neighbors are opposite, it's the mean of all of them. The repair then stands in for it, for its neighbors too, so a cluster of any size is filled from its rim inward.
- The pair of neighbors is the one in whose direction the known pixels of all three colors change least, in the dead pixel's five-by-five square. The pixels four away in its row and column help to choose between the diagonals. A tie goes to the row, and then to the column. The choice goes by levels, so two readings agree exactly if both are at full brightness, or both are black.
- A dead pixel is taken as saturated by sight or by touch. Either way it stands in as a reading at the white level, even where the gains clip a lower one. So beside such a highlight, rule 4 can't keep another dead pixel's mean from changing.
  - Sight comes before any mean is taken. Looking past other dead pixels, it has to see nothing below full brightness in any of eight directions, and the frame's edge isn't a rim. It also has to see a live pixel of its own color at full brightness along its row or its column, or a diagonal if it's green. Or else it has to see its color along both its row and its column, counting those that were just taken.
  - Touch is for any other. Some pixels that touch it have to be known (live, or already mended), and all of those have to be at full brightness. So does a known neighbor of its own color.
- A dead pixel that's outside the frame is refused, even if the crop is nowhere near it.
- Shrinking cuts the frame into blocks from its top left, even for a crop. A block's mean is rounded to the nearest level, halves up.
- When several things are wrong, the refusal is for the first of these: the frame's sizes, the covered columns, the levels, the gains, the factor, the matrix, the table, the dead pixels, the crop and the output. `finish` alone looks at the factor first.
- A problem keeps its number, so new ones go at the end.
