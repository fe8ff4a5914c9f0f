# Notes

## Open questions
None.

## Rules that must always hold
1. A crop is exactly that area of the full picture, wherever it starts, linear or finished.
2. What a dead pixel reads makes no difference anywhere in the picture, linear or finished.
3. An area that's saturated in every color is pure white, whatever the gains, and whether the sensor or the gains clipped it. A dead pixel that's taken as saturated leaves no spot in it.
4. Colors are estimated along edges. A flat color stays flat, and a gray edge along a row or a column stays sharp and gray.
5. Only the pixels that I asked for are written, and a call that's refused writes nothing.
6. A bad size, level, gain, crop, dead pixel, number of covered columns, factor, matrix or table gets an error, and doesn't crash the daemon.
7. A lone dead pixel on or beside a straight line or edge along a row or a column doesn't show in the picture, unless it's taken as saturated. That's one whose five-by-five square is inside the frame, has no other dead pixel, and has one level of each color down each column, or else along each row.
8. With any matrix, curve and factor that are accepted, a gray stays gray, and a finished pixel whose whole block is saturated is (255, 255, 255).
9. With covered columns, the picture is exactly the one that I'd get by passing the measured level as the black level, with none covered.
10. With no covered columns, nothing is measured, and the black level is the one that I pass.
11. Straight lines, edges and bars along a row or a column don't come out dotted. If a scene in any two colors doesn't change down any column, nor does the picture, and a column whose two neighbors share its color comes out in that color. Both are to within 2 in each finished byte, for any pattern and any frame of at least 8 by 8, and the same goes for rows. A few counts of noise don't bring dots. The one exception is colored stripes that repeat every two pixels.
12. Dead pixels inside a highlight, and not on its rim, leave it pure white and change nothing in the picture, however many there are. That's a rectangle that's saturated in every color, by the sensor or the gains, and has a live pixel of each color. A bright yellow still stays yellow.
13. Fine gray stripes that lean stay gray: a finished pixel's highest and lowest bytes differ by at most 10. That's a sine wave anywhere between 20% and 50% of full brightness, which repeats every 2.25 to 8 pixels, measured straight across, and runs within 30 degrees of a row or a column. It holds with levels of 256 and 4095 and gains of 2, 1 and 1.6, for any pattern, wherever the wave starts, 8 pixels or more from the frame's edge. Three counts of noise don't bring bands.

## Other rules
- The daemon passes a white level as well as a black level. A reading at or above it is at full brightness.
- The daemon may say how many columns at the frame's left edge are covered. The black level is then the mean of their live pixels' raw readings, in all colors and all of the frame's rows, even for a crop. It's rounded to the nearest whole number, halves up, and the black level that was passed is ignored.
- Dead pixels in the covered columns don't count toward the black level, or a stuck one would shift the whole picture.
- A call whose covered pixels are all dead is refused, and doesn't fall back on the black level that was passed.
- Covered columns stay in the frame, and are developed like any others. Their number may be odd, and as large as the frame's width.
- A call is refused, even for an empty crop, if it has more covered columns than the frame is wide, or if every covered pixel is dead. Each has its own problem. A measured level that isn't below the white level is refused as a passed one is.
- Listing a covered pixel as dead takes it out of the mean, which may move the black level. Rule 7 is about its repair, at the level that's measured.
- If the smallest gain is below 1, all three are divided by it, so gains can't darken a picture. A gain of 0 or less is refused.
- A developed picture is linear 16-bit RGB, with no color matrix and no gamma. A finished one is made from exactly that, by shrinking, the matrix, the curve and the layout, in that order.
- A pixel is at full brightness if its own color comes to 65535 after the black level and the gains. An area counts as saturated where a two-by-two square of pixels, live or mended, is all at full brightness. All four come out white. A square that's nearly that bright loses its fringe gradually, so noise doesn't speckle a highlight's rim.
- Where nine or more columns or rows take turns in two colors, the readings fit either direction. The frame's mirror image counts toward the nine. Such stripes are taken to run whichever way gives much less color, so gray ones stay gray, with any gains and with noise. Colored ones may come out dotted, or in the wrong color.
- Gray stripes that fine stay gray as they fade, or lean by up to about 3 degrees. They may be colored within six pixels of their ends, or if they lean further, since those readings look like colored lines that run the other way. So may any leaning stripes that repeat in less than 2.25 pixels.
- Stronger stripes of rule 13's spacing and lean keep some tint, which grows with their strength and their lean. The bytes differ by up to 26 for a wave between 10% and 70%, 50 between 5% and 95%, and 87 from black to full brightness.
- Rule 13 is only for gray. Leaning stripes with a color of their own may have bands if they repeat in less than about 2.5 pixels. Strongly colored ones that repeat about every four, and lean by about 20 degrees or more, can read like finer gray ones that run the other way, and may be dotted or in the wrong color.
- Gray stripes along either diagonal stay gray, to within 2 in each finished byte, if their level is a sine wave that repeats every four pixels along both rows and columns. That's for any pattern, wherever the wave starts, 8 pixels or more from the frame's edge, unless it's so dark and the gains so high that rounding the readings tints it. Sharper ones, such as one diagonal of ink to three of paper, fit a colored scene too, and may be tinted. So may fine stripes of another spacing that are more than 30 degrees from any row or column.
- A column beside one of another color may have a fringe, which is the same all the way down. So may a row.
- A color that clips on its own is cut off at 65535, and isn't rebuilt from the other two.
- A sample below the black level counts as black.
- A dead pixel is given the mean of two opposite neighbors of its color, or of the neighbors that it has if none are opposite. The mean is of their raw readings, even below the black level or above the white level. The estimate then stands in for it, for its neighbors too.
- The pair is the one along the line or edge there: the direction in which the known pixels of all three colors change least, in the dead pixel's five-by-five square. The pixels four away in its row and column help to choose between the diagonals. A tie goes to the row, and then to the column. A few counts of noise don't turn the choice across a clear line.
- That choice goes by levels, after the black level and the gains. So two readings of a color agree exactly if both are at full brightness, or both are black.
- Highlights are filled in before any mean is taken. Looking past other dead pixels, a dead one is taken as saturated if it sees nothing below full brightness in any of eight directions, and sees a live pixel of its own color at full brightness along its row or its column, or a diagonal if it's green. So is one that sees nothing below full brightness, and then sees its color along both its row and its column, counting those just filled in.
- The frame's edge isn't a highlight's rim. Dead pixels that lead out of a highlight and hide all of a yellow's blue pixels have the same readings as more of the highlight, and may come out white.
- Any other dead pixel is taken as saturated if some pixels that touch it are known (live, or already mended), all of those are at full brightness, and so is a known neighbor of its own color. Either kind stands in as a reading at the white level, even where the gains clip a lower one. So beside such a highlight, rule 12 can't keep another dead pixel's mean from changing.
- A dead pixel in a highlight that isn't taken as saturated is mended by the mean. Where rule 7 doesn't apply, as at a corner or in a three-by-three glint with no live pixel of its color, it may come out as a notch or a spot.
- Any other cluster of dead pixels, of any size, is filled from its rim inward. A call is refused if every pixel of a color is dead.
- Dead pixels may be listed in any order, and more than once. One that's outside the frame is refused, even if the crop is nowhere near it.
- A frame is at least 2 pixels each way, and its sides may be odd. At its edges it's treated as if it were mirrored.
- A crop that leaves the frame is refused, not trimmed. An empty one inside the frame succeeds, and writes nothing.
- Shrinking cuts the frame into square blocks from its top left, even for a crop. Each becomes the mean of the pixels that it has, rounded to the nearest level, halves up. So the finished picture's sides are the frame's divided by the factor, rounded up.
- A block counts as saturated if each of its pixels is in a saturated two-by-two square.
- Each row of the matrix is divided by its own sum. A result is rounded, and clipped to 0 to 65535. It may be one level off, but a gray keeps exactly its level, and the identity matrix changes nothing.
- A matrix's numbers are 32-bit floats, as the gains are. So a row in decimals that comes to exactly 16 once divided may be rounded just past it, and be refused.
- The curve is sRGB, rounded to the nearest byte, unless the daemon passes a table of 65,536 bytes. An empty table is no table. A table needn't start at 0.
- The layout is RGB, RGBA or BGRA, and A is 255. A finished picture's buffer and stride count bytes. An unknown layout stops the call, as an unknown pattern does.
- A finished crop is given in the finished picture's pixels, and has to lie inside that picture. The pattern and the dead pixels still refer to the full-size frame.
- There are three more refusals, even for an empty crop. One is for a factor outside 1 to 16. One is for a matrix with a number that isn't finite, a row whose sum is 0 or less, or a number that's beyond -16 to 16 once divided. One is for a table that has another size, ever falls, or doesn't end at 255.
- A problem keeps its number, so new ones go at the end.
- Finishing keeps no full-size picture in between, and only develops the part of the frame that its crop covers.
