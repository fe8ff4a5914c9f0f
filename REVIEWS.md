# Reviews

## 2027-01-07, at 5df88f7
One bug was found, by calling the release build from C. Unless it says otherwise, each case is RGGB, with black level 256, white level 4095 and gains of 2, 1 and 1.6. Places are (column, row), readings are red, green and blue, and colors are finished at full size, with the identity matrix and sRGB.

### Bug: a straight colored line, three pixels wide, comes out dotted and in the wrong color
**Input.** A 20 by 20 frame, with no dead pixels and no covered columns. Columns 8 to 10 read 1244, 1263 and 307, which is ochre, (190, 140, 40). The rest reads 1929, 3601 and 2347, which is light gray, (240, 240, 240). Nothing is clipped.

**Right answer.** Column 9 is (190, 140, 40) all the way down, or close to it. Nothing in the scene changes down a column, and SPEC.md and rule 4 in NOTES.md say that colors are estimated along edges. NOTES.md only makes an exception for stripes that repeat every two to four pixels, and this is a single line.

**What it did.** Column 9 is (190, 140, 135) in even rows and (105, 48, 40) in odd ones, so the line is pink with dark dots. In the linear picture, (9, 11) is (9282, 1917, 1393), and should be (33732, 17190, 1393).

- The readings do tell the answer. The build from just before decaf39 gives it exactly, and today's gives it if the line is moved one column to the right.
- It also happens along a row, with 20 counts of noise, and with a little blur. Shrunk by 4, the line's block is still (201, 167, 165), where the moved line's is (193, 172, 110).
- It's rare. Of 20,000 random pairs of colors, 53 gave dots of more than 10 in a byte, and the worst was 132. Lines 1, 2 and 4 wide and plain edges gave none.
- Stripes that repeat every five, six or seven pixels do it too, for 0.5% to 1% of pairs. Take a 24 by 8 frame that's yellow (1929, 3601, 307), with the gray above in columns 3, 4, 8, 9, 13, 14 and so on. Column 11 should be (240, 240, 40), but (11, 2) is (240, 240, 183) and (11, 3) is (147, 147, 40). Most of the cases with a period of five are older than decaf39.

### Known gaps, for the owner to decide
README.md or NOTES.md allows each of these, but they could hurt a picture. The first three are in a 24 by 24 frame.

1. **Two dead pixels on a thin line, or one at the frame's edge, leave bright specks.** Column 10 reads 456, 656 and 506, and the rest 1856, 3456 and 2256. The line is (91, 91, 91). With (10, 10) and (10, 12) dead, both are (235, 184, 218). With only (10, 0) dead, it's (235, 180, 193).
2. **A cluster wholly inside a highlight can leave a spot.** Columns and rows 6 to 17 read 4095, and the rest 400. With the three-by-three block from (7, 7) dead, or just its four corners, (7, 7) is (232, 200, 69), and three more pixels aren't white. Blocks of up to 2 by 3 left no spot anywhere off the rim.
3. **A dead pixel tints a small highlight's live pixels.** Columns and rows 9 to 11 read 4095, and the rest 400. With (10, 10) dead, it's (77, 232, 255), and the live (9, 9) is (171, 194, 255).
4. **A noisy shot with the lens cap on is still a little purple,** even with covered columns, since each sample below the black level counts as black. With readings of 280, Gaussian noise of 20 counts and a factor of 16, it averages (11, 7, 9). With 3 counts, it's (2, 1, 1).
5. **The finest colored stripes can lose their color.** Columns that are (200, 40, 40) and (200, 200, 200) in turn come out gray, with dots of (40, 40, 40). The readings are the same for both scenes, so this can't be helped.
6. **Dead pixels in the covered columns are left out of the mean,** which the ticket doesn't ask for. NOTES.md has the question, and it seems the safer choice. In the ticket's case 2 with (1, 3) stuck at 4095, the patch stays (13743, 13743, 13743) if that pixel is listed, and is (8640, 11490, 9780) if it isn't.

### What else was tried, with nothing found
- **Known answers:** 200,000 frames of gray stripes, 390,000 lone dead pixels on lines, 1.2 million noisy repairs in all four directions, and all 65,536 sRGB levels.
- **Rules that meet:** about 4,000 random finished crops with covered columns, dead pixels, matrices, tables, factors and layouts, against the linear picture at the passed level, finished by hand.
- **As a daemon would call it:** after a fork and during one, under signals, in other floating-point modes, on a small stack, from four threads into one buffer, and 3,000 times with no growth in memory.
- **Buffers:** the largest strides, padding that can't be touched, overlapping arguments, null and empty buffers, unknown patterns and layouts, and running out of memory inside `demosaic_TRY`.
- **Time:** 24 megapixels with up to a million dead pixels, scattered, in columns or repeated. The times were near README.md's. Measuring 16 covered columns took under 0.2 ms on a warm cache with up to 4,000 dead, but about 7 ms with a list of a million entries.
