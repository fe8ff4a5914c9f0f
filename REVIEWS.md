# Reviews

## 2027-01-07, at 5df88f7
One bug was found, by calling the release build from C. Unless it says otherwise, each case is RGGB, with black level 256, white level 4095 and gains of 2, 1 and 1.6. Places are (column, row), readings are red, green and blue, and colors are finished at full size, with the identity matrix and sRGB.

### Bug: a straight colored line, three pixels wide, comes out dotted and in the wrong color
**Input.** A 20 by 20 frame, with no dead pixels and no covered columns. Columns 8 to 10 read 1244, 1263 and 307, which is ochre, (190, 140, 40). The rest reads 1929, 3601 and 2347, which is light gray, (240, 240, 240). Nothing is clipped.

**Right answer.** Column 9 is (190, 140, 40) all the way down, or close to it. Nothing in the scene changes down a column, and SPEC.md and rule 4 in NOTES.md say that colors are estimated along edges. NOTES.md only makes an exception for stripes that repeat every two to four pixels, and this is a single line.

**What it did.** Column 9 is (190, 140, 135) in even rows and (105, 48, 40) in odd ones, so the line is pink with dark dots. In the linear picture, (9, 11) is (9282, 1917, 1393), and should be (33732, 17190, 1393).

- The readings do tell the answer. The build from just before decaf39 gives it exactly, and today's gives it if the line is moved one column to the right.
- It also happens along a row, with 20 counts of noise, and with a little blur. Shrunk by 4, the line's block is still (201, 167, 165), where the moved line's is (193, 172, 110).
- It's rare. Of 20,000 random pairs of colors, 53 gave dots of more than 10 in a byte, and the worst was 132. Lines 1, 2 and 4 wide and plain edges gave none.
- Stripes that repeat every five, six or seven pixels do it too, for 0.5% to 1% of pairs. Take a 24 by 8 frame that's yellow (1929, 3601, 307), with the gray above in columns 3, 4, 8, 9, 13, 14 and so on. Column 11 should be (240, 240, 40), but (11, 2) is (240, 240, 183) and (11, 3) is (147, 147, 40). Most of the cases with a period of five are older than decaf39.

### Known gaps, for the owner to decide
README.md or NOTES.md allows each of these, but they could hurt a picture. The first three are in a 24 by 24 frame.

1. **Two dead pixels on a thin line, or one at the frame's edge, leave bright specks.** Column 10 reads 456, 656 and 506, and the rest 1856, 3456 and 2256. The line is (91, 91, 91). With (10, 10) and (10, 12) dead, both are (235, 184, 218). With only (10, 0) dead, it's (235, 180, 193).
2. **A cluster wholly inside a highlight can leave a spot.** Columns and rows 6 to 17 read 4095, and the rest 400. With the three-by-three block from (7, 7) dead, or just its four corners, (7, 7) is (232, 200, 69), and three more pixels aren't white. Blocks of up to 2 by 3 left no spot anywhere off the rim.
3. **A dead pixel tints a small highlight's live pixels.** Columns and rows 9 to 11 read 4095, and the rest 400. With (10, 10) dead, it's (77, 232, 255), and the live (9, 9) is (171, 194, 255).
4. **A noisy shot with the lens cap on is still a little purple,** even with covered columns, since each sample below the black level counts as black. With readings of 280, Gaussian noise of 20 counts and a factor of 16, it averages (11, 7, 9). With 3 counts, it's (2, 1, 1).
5. **The finest colored stripes can lose their color.** Columns that are (200, 40, 40) and (200, 200, 200) in turn come out gray, with dots of (40, 40, 40). The readings are the same for both scenes, so this can't be helped.
6. **Dead pixels in the covered columns are left out of the mean,** which the ticket doesn't ask for. NOTES.md has the question, and it seems the safer choice. In the ticket's case 2 with (1, 3) stuck at 4095, the patch stays (13743, 13743, 13743) if that pixel is listed, and is (8640, 11490, 9780) if it isn't.

### What else was tried, with nothing found
- **Known answers:** 200,000 frames of gray stripes, 390,000 lone dead pixels on lines, 1.2 million noisy repairs in all four directions, and all 65,536 sRGB levels.
- **Rules that meet:** about 4,000 random finished crops with covered columns, dead pixels, matrices, tables, factors and layouts, against the linear picture at the passed level, finished by hand.
- **As a daemon would call it:** after a fork and during one, under signals, in other floating-point modes, on a small stack, from four threads into one buffer, and 3,000 times with no growth in memory.
- **Buffers:** the largest strides, padding that can't be touched, overlapping arguments, null and empty buffers, unknown patterns and layouts, and running out of memory inside `demosaic_TRY`.
- **Time:** 24 megapixels with up to a million dead pixels, scattered, in columns or repeated. The times were near README.md's. Measuring 16 covered columns took under 0.2 ms on a warm cache with up to 4,000 dead, but about 7 ms with a list of a million entries.

## 2027-01-07, at 89e126a
A second review of the same code, which looked where the first didn't. It found two bugs, both in fine detail, by calling the release build from C. The settings are as above, and the frame is 24 by 24 unless it says otherwise. Ink reads 456, 656 and 506, which is (91, 91, 91). Paper reads 1456, 2656 and 1756, which is (207, 207, 207).

### Bug: a pale color between two gray bars comes out dotted
**Input.** Columns 7 and 11 are ink. The rest reads 1244, 2651 and 2155, which is a pale blue sky, (190, 207, 230). No pixel is dead or clipped.

**Right answer.** Column 9 is one color all the way down, close to the sky's. Its own pixels record the sky's green and blue, and nothing in the scene changes down a column. Rule 4 says that colors are estimated along edges. NOTES.md only excuses fine stripes that are "strongly colored", and these are two gray bars on a pale ground.

**What it did.** Column 9 is (190, 207, 198) in even rows and (223, 240, 230) in odd ones. No green reading in the frame comes to more than 207.

- With a bar in every fourth column, as in a railing, every gap is dotted. It also happens along rows, with 10 counts of noise, and with a little blur.
- With those bars moved one column to the right, or five apart, there are no dots, and the middle of each gap is exactly the sky's color.
- It's far more common than the first review's bug. Of 10,000 random stripes with a period of four, in two colors that each have their three bytes within 20 of one another, 23% gave dots of more than 10 in a byte. With bytes within 40, it was 56%, and the worst was 59.

### Bug: fine gray stripes along a diagonal turn the whole area green or magenta
**Input.** A 64 by 64 frame. As (column + row) % 4 runs from 0 to 3, a pixel is ink, mid gray, paper and mid gray. Mid gray reads 956, 1656 and 1131, halfway between the two. So these are smooth gray stripes at 45 degrees.

**Right answer.** Gray, and (163, 163, 163) once shrunk by 4 or 16. NOTES.md says of stripes that repeat every two to four pixels that "gray ones stay gray", and doesn't limit that to rows and columns. In every four-by-four block, the three colors' readings have the same mean level. The same stripes upright come out exactly.

**What it did.** Every pixel away from the frame's edge is green: (91, 103, 91), (151, 163, 151) or (207, 218, 207). Shrunk by 4 or 16, the area is (157, 168, 157). With the stripes moved by one pixel, it's (168, 157, 168). Ten counts of noise leave that tint as it is.

Hard stripes, with one diagonal of ink to three of paper, shrink to (157, 209, 157) or (209, 157, 209). Those readings fit a colored scene too, so NOTES.md may promise more than can be done for them.

### The first review's bug also hits a plain edge
Take its 20 by 20 frame, with the ochre in just columns 18 and 19. Column 19 is (190, 140, 135) and (105, 48, 40) in alternate rows. Edges two pixels from the frame's side did this for 46 of 20,000 pairs of colors. Sharp edges 1, 3, 4, 5, 11 or 12 pixels from it never did.

### More known gaps, for the owner to decide
1. **A dead column near an upright edge leaves a colored line.** Columns 0 to 11 are ink, and the rest paper. With column 10 dead, it's (163, 91, 91) from top to bottom. The covered columns make such an edge in every frame. With 4 of them reading 256, the rest paper and column 5 dead, that column is (207, 207, 152).
2. **Two dead columns that are two apart can stripe a highlight.** Columns 0 to 5 are ink, and the rest read 4095. With columns 7 and 9 dead, column 7 is (255, 255, 91), and the live column 6 is (255, 255, 177).
3. **A lone dead pixel on a straight, slanted line leaves a speck.** README.md's list of best guesses doesn't have this case. Ink is where the column is 6 + row / 2, rounded down, on paper. Listing (11, 10) as dead turns it from (98, 91, 90) to (201, 207, 205). Near a soft line at 15 to 30 degrees from upright, about a third of places changed by more than 30.
4. **A dead pixel that's wrongly taken as saturated leaves a white bump.** Columns 0 to 11 read 900, 4095 and 4095, a bright sky of (157, 255, 255), and the rest read 4095. With (10, 10) dead, the nine pixels from (9, 9) to (11, 11) are white.
5. **A sharp edge between strong colors gets a fringe.** Columns 0 to 11 read 1630, 256 and 256, which is (220, 0, 0), and the rest read 1630, 3004 and 256, which is (220, 220, 0). Column 11 is (117, 0, 0) and column 12 is (220, 220, 117), though red and blue are the same everywhere.
6. **A pure color is much grainier than its readings.** In a 128 by 128 frame of that red with 3 counts of noise, the red byte runs from about 213 to 231. At the pixels that record red, it's 219 to 221.
7. **README.md's "under a third of the error of plain averaging" needs a blurred edge.** Near 45 degrees, it's up to 0.53 if each pixel only averages its own area, and 0.77 with no blur at all.

### What else was tried, with nothing found
- **Known answers:** flipping or transposing 40,000 random frames, in all patterns and down to 2 by 2, changed no level by more than 1. Nothing changed with 76,000 sets of up to three dead pixels off a highlight's rim. One dead column, or two side by side, didn't show where a line or edge along a row crossed it.
- **A daemon's life:** a new thread for each of 2,000 frames, 64 threads at once, canceling a thread or exiting during a call, `sigwait`, changing the affinity, a tight limit on address space, and 3,000 calls on one capped heap. Valgrind found no error, and gave the same pictures as a native run.
- **Sizes:** the far corner of frames of 100,000 by 100,000 and 4,294,967,295 by 14, and 24 megapixels in shapes from 16 to 400,000 wide, which took 0.7 s at worst.
- **Dead lists:** a million pixels in ten orders and shapes took 0.6 to 1.6 s. Lists of 10,000 to a million fitted in README.md's 40 bytes each.
- README.md's two C functions compile with no warnings, and the first one runs.
