# demosaic

Most camera sensors record only red, green or blue at each pixel, in a repeating two-by-two pattern. This library rebuilds the full-color picture from that raw mosaic. It's written in Stet, and is called from C, usually by the daemon that runs the camera.

The library mends dead pixels, applies the black level and the color gains, estimates each pixel's two missing colors along the edges in the picture, and keeps blown highlights white. It can *develop* a frame, which gives linear 16-bit RGB, or *finish* it, which gives an 8-bit picture that's ready to show. Either way it fills your buffer, with the whole frame or a crop.

## Try it
hosts/c/capture.c is a small caller with a simulated camera. Run these commands in this folder. They build the library and the caller, and write a finished test chart, a crop of it, and the chart shrunk by a factor of 4.

```sh
stet release demosaic.stet --lib c -o dist/c
cc -O2 -iquote dist/c hosts/c/capture.c dist/c/demosaic_rt.c dist/c/libdemosaic.a -pthread -lm -o dist/capture
dist/capture > dist/chart.ppm
dist/capture 101 87 140 140 > dist/crop.ppm
dist/capture 4 > dist/small.ppm
```

## Call it
This program develops a crop of a frame that's all one gray, apart from a stuck pixel. Save it as dist/gray.c.

```c
#include <stdio.h>
#include "demosaic.h"

int main(void) {
  // A red, a green and a blue pixel read these, which the gains make equal.
  static const uint16_t gray[3] = {1456, 2656, 1756};
  uint16_t samples[12 * 12], rgb[4 * 4 * 3];
  for (int y = 0; y < 12; y++) {
    for (int x = 0; x < 12; x++) samples[y * 12 + x] = gray[x % 2 + y % 2];
  }

  static const demosaic_Pixel dead[] = {{.x = 5, .y = 3}};
  samples[3 * 12 + 5] = 4095;

  demosaic_Mosaic mosaic = {
    .samples = {samples, 12 * 12},
    .width = 12, .height = 12, .stride = 12,
    .pattern = demosaic_Pattern_rggb,
    .black_level = 256, .white_level = 4095,
    .gains = {.red = 2.0f, .green = 1.0f, .blue = 1.6f},
    .dead_pixels = {dead, 1},
  };
  demosaic_Crop crop = {.x = 5, .y = 3, .width = 4, .height = 4};
  demosaic_MutableU16Slice out = {rgb, 4 * 4 * 3};

  demosaic_NothingOrProblem result = demosaic_develop_crop(&mosaic, &crop, out, 4 * 3);
  if (result.kind == demosaic_NothingOrProblem_failed) {
    demosaic_Str why = demosaic_describe(result.failed);
    fprintf(stderr, "%.*s\n", (int)why.size, why.data);
    return 1;
  }

  printf("%d %d %d\n", rgb[0], rgb[1], rgb[2]);
}
```

```sh
cc -O2 -iquote dist/c dist/gray.c dist/c/demosaic_rt.c dist/c/libdemosaic.a -pthread -lm -o dist/gray
dist/gray
```

It prints `40970 40970 40970`, which is the stuck pixel, as gray as the rest. `demosaic_develop(&mosaic, out, out_stride)` does the whole frame. The generated demosaic.h describes each field and each refusal.

- The sizes and strides of samples and of a linear output count 16-bit values, not bytes. Samples are unpacked, one to a `uint16_t`, in any of the four Bayer patterns. The pattern and the dead pixels refer to the whole frame, even for a crop.
- The linear output runs from 0 to 65535, with no color matrix and no gamma. A reading at the black level comes to 0. A pixel is at *full brightness* if its own color comes to 65535, because it reads the white level or more, or because its gain clips it.
- Each gain has to be positive and finite. If the smallest is below 1, all three are divided by it, so gains can't darken a picture.
- A crop that leaves the frame is refused, and not trimmed. An empty one inside the frame succeeds, and writes nothing.
- The library keeps nothing between calls, so several threads may call it at once. A call uses every core, unless that thread has called `demosaic_limit_threads`.
- Three things abort the process instead of being refused: a `pattern` or a `layout` that isn't a known one, an output that overlaps the input, and running out of memory. To get a status for those too, call inside `demosaic_TRY`, as capture.c does. A call that runs out of memory may have filled part of the output.
- `demosaic_describe` also aborts on a number that isn't a `demosaic_Problem`, so only read `result.failed` if the call failed. Pointers aren't checked, and one may only be null if its size is 0.

## Finished pictures
`demosaic_finish` fills a buffer of bytes with a picture that's ready to show or encode.

```c
// Finishes a 6000 by 4000 frame as a 1500 by 1000 preview. `bgra` has room for 1500 * 1000 * 4 bytes.
bool finish_preview(const demosaic_Mosaic *mosaic, uint8_t *bgra) {
  demosaic_Finish how = {
    .factor = 4,
    .matrix = {
      .red = {1.75f, -0.5f, -0.25f},
      .green = {-0.25f, 1.5f, -0.25f},
      .blue = {0.0f, -0.5f, 1.5f},
    },
    .curve = {NULL, 0},  // With no table, it's sRGB.
    .layout = demosaic_Layout_bgra,
  };
  demosaic_MutableBytes out = {bgra, 1500 * 1000 * 4};
  return demosaic_finish(mosaic, &how, out, 1500 * 4).kind == demosaic_NothingOrProblem_ok;
}
```

`demosaic_finish_crop(&mosaic, &how, &crop, out, out_stride)` does a crop, which is given in the finished picture's pixels. Both start from exactly the linear picture, and take these steps in order.

1. **Shrink.** `factor` is from 1 to 16. Each square block of that side becomes one pixel, with the mean level of each color. A block that the frame's edge cuts short counts too, so a side of the picture is `(side + factor - 1) / factor`.
2. **Matrix.** The rows give the new red, green and blue. Each is divided by its own sum, so its scale doesn't matter, and it can't tint a gray or a highlight. The sum has to be positive, and each number has to be finite, and from -16 to 16 once divided.
3. **Curve.** This is sRGB, or your table of 65,536 bytes, one for each level. A table must never fall, and must end at 255, though it needn't start at 0. An empty one stands for sRGB.
4. **Layout.** This is RGB, RGBA or BGRA, and A is 255. The buffer's size and stride count bytes. The stride may be odd, and the last row needs no padding.

A bad factor, matrix or table is refused as `bad_factor`, `bad_matrix` or `bad_table`, even for an empty crop. A crop that leaves the finished picture is refused as `crop_outside_frame`.

## Covered columns
A sensor's black level drifts as it warms up. If yours has columns at its left edge that are covered from the light, say how many, and each call measures the level in that frame.

```c
mosaic.covered_columns = 16;  // With 0, `black_level` is used.
```

- The level is the mean of the raw readings in those columns, with all colors together, rounded to the nearest whole number, halves up. It takes the place of `black_level`, whether it's higher or lower, in linear and finished pictures. A crop gets the whole frame's level.
- Pixels that you list as dead are left out of the mean, so a stuck one can't shift the picture.
- The columns stay in the frame, and are developed like any others. Sizes, places and the pattern are unchanged, so crop them off yourself.
- The number may be odd, and as large as the frame's width. A larger one is refused as `too_many_covered_columns`. If every covered pixel is dead, the call is refused as `covered_columns_dead`, and if the level isn't below the white level, as `white_not_above_black`. All three go for an empty crop too.

## What to expect of a picture
- Straight lines, edges and bars along a row or a column come out even, in any two colors, and a few counts of noise don't dot them. A column or a row whose two neighbors share its color comes out in that color.
- Gray stripes along a row or a column stay gray, with any gains and with noise. "Limits" has the exceptions, which are among the very finest.
- Fine gray stripes that lean stay gray, to within 10 between a pixel's bytes, if they repeat every 2.25 to 8 pixels and run within 30 degrees of a row or a column. That's for a sine wave between 20% and 50% of full brightness, from 8 pixels inside the frame's edge.
- Smooth gray stripes along either diagonal stay gray, to within 2 in each byte, if their level is a sine wave that repeats every four pixels along both rows and columns. That's for any pattern and wherever the wave starts, from 8 pixels inside the frame's edge.
- A dead pixel is given the mean of the two neighbors of its color that lie along the line or edge there. In a highlight, it's *taken as saturated* instead, and stands in as the white level. NOTES.md has the exact rules.
- A lone dead pixel on or beside a straight line or edge along a row or a column doesn't show, whatever the line's width and color, unless it's taken as saturated. Its five-by-five square has to be inside the frame, with no other dead pixel.
- Any number of dead pixels inside a rectangular highlight, and not on its rim, leave it pure white. It has to be saturated in every color, and have a live pixel of each.

## Limits
A sensor records a third of a picture, so some scenes have the same readings as others, and the library has to guess.

### Edges and colors
- A sharp edge between strong colors has a fringe, and one between any two colors may. Along a row or a column, the fringe is the same all the way.
- A slanted gray edge has under a third of the error of plain averaging only if it's a little blurred, as a lens leaves it. Near 45 degrees, it has up to about half of that error if each pixel only averages its own area, and three quarters with no blur at all.
- A pure color is grainier than its readings. With 3 counts of noise, a red whose readings come to bytes of 219 to 221 runs from about 213 to 231.
- Noise in the dark is a little purple, even with covered columns, since each sample below the black level counts as black.
- A color that clips on its own is cut off at 65535, and isn't rebuilt from the other two.

### Fine stripes
- Where nine or more columns or rows take turns in two colors, the readings fit either direction. The frame's mirror image counts toward the nine. Such stripes are taken to run whichever way gives much less color, so colored ones may come out dotted, or in the wrong color.
- Gray stripes that fine stay gray as they fade, or lean by up to about 3 degrees. They may be colored within six pixels of their ends, or if they lean further. So may any leaning stripes that repeat in less than 2.25 pixels.
- Strong gray stripes that lean keep some tint, which grows with their strength and their lean. With the spacing and the lean given above, a pixel's bytes differ by up to 26 for a wave between 10% and 70%, 50 between 5% and 95%, and 87 from black to full brightness.
- Leaning stripes with a color of their own may have bands if they repeat in less than about 2.5 pixels. Strongly colored ones that repeat about every four, and lean by about 20 degrees or more, may be dotted or in the wrong color.
- Sharp stripes along a diagonal, such as one diagonal of ink to three of paper, may be tinted. So may fine stripes of another spacing that are more than 30 degrees from any row or column, and a smooth wave that's so dark, under gains so high, that rounding its readings tints it.

### Dead pixels
- A repair is a best guess near the frame's edge, among other dead pixels, at corners and curves, and on a slanted line. It may leave a speck there.
- So is the repair of a dead column near an upright edge or in a highlight, which may leave a colored line. Covered columns make such an edge in every frame.
- A dead pixel that's wrongly taken as saturated leaves a white bump, as can happen in a bright color beside a highlight. Dead pixels that lead out of a highlight and hide all of a yellow's blue pixels read just like more of the highlight, and may come out white.
- One in a highlight that isn't taken as saturated is given a mean, and may leave a notch or a spot, and tint the live pixels beside it. That happens at a highlight's corner, and to a three-by-three glint's only red or blue pixel.

### Matrices
- A matrix's numbers are 32-bit floats, as the gains are. So a row in decimals that comes to exactly 16 once divided may be rounded just past it, and be refused. (1.6, -1.5, 0) is accepted, and (0.16, -0.15, 0) isn't.

## Time and memory
A 24-megapixel frame with 10,000 dead pixels takes about 63 ms to develop on four cores, and 188 ms on one. A call needs about 450 KB for each core.

Finishing needs about 550 KB for each core, and no full-size picture. These times are for the same frame as RGB, and are the best of several runs. RGBA and BGRA take about as long. "By hand" is developing and then a plain C loop on one core, which is in hosts/c/check.c.

| Factor | Four cores | By hand | One core | By hand |
|-:|-:|-:|-:|-:|
| 1 | 68 ms | 192 ms | 205 ms | 317 ms |
| 2 | 77 ms | 162 ms | 229 ms | 287 ms |
| 4 | 59 ms | 106 ms | 178 ms | 231 ms |
| 16 | 60 ms | 85 ms | 164 ms | 210 ms |

A crop only develops the blocks that it covers. With no dead pixels, a finished one of 64 by 64 takes 0.1 ms at a factor of 1, and about 3 ms at 16. This machine has AVX-512, and with only AVX2 a call takes about a third longer. The times vary with how busy the machine is, and test/hosts.sh prints them for yours.

Measuring 16 covered columns of a 24-megapixel frame adds about 0.2 ms to a call, even when the frame isn't in the cache. All 6,000 columns add about 6 ms.

Every call mends the whole list of dead pixels, on one core, even for a crop. That takes up to about 40 bytes for each, and more time for each in a very large cluster. All of these times are from one machine, and slow/dead_costs.sh prints them for yours.

| Dead pixels in a 24-megapixel frame | Microseconds for each | In all |
|-|-:|-:|
| 10,000, scattered | 1.1 | 11 ms |
| A million, scattered | 0.95 | 0.95 s |
| A million, in one block | 0.6 | 0.6 s |
| All but four | 1.8 | 43 s |

## What's proved
These hold for `develop` and `develop_crop`, with any sizes, strides, pattern, levels, gains, dead pixels and covered columns.

- A crop is exactly that area of the whole picture, wherever it starts.
- What dead pixels read makes no difference to the picture. Nor does the samples' padding, or the order of the list of dead pixels and its repeats.
- A two-by-two square of saturated pixels comes out pure white. A live pixel is saturated if it reads the white level or more, or if its gain brings it to 65535. NOTES.md says when a dead one is taken as saturated.
- A rectangular highlight is pure white however many pixels inside it are dead, if its rim is live, its live pixels are all saturated, and it has a live one of each color. If no pixel outside it is dead, the whole picture is exactly the one that you'd get if those pixels were live and saturated. With covered columns, that's at the same black level.
- If every live pixel reads the white level or more, the whole picture is white, however many are dead. With covered columns, such a frame is refused.
- Each dead pixel is mended from live and already mended pixels alone, by the rules in NOTES.md: which neighbors, which mean, and which are taken as saturated. A mean of neighbors is never brighter or darker than all of them.
- A lone dead pixel on or beside an upright line gets the level that its color has in its column, unless it's taken as saturated. The rest of its five-by-five square has to be live, with no change in any color down any column. The same goes for rows.
- Each color is scaled by its own gain. A reading below the white level comes to within 1.01 of the level that the black level and the gains call for. An estimate is rounded to within 0.51 of a level, and is clipped if it overshoots.
- A call that succeeds fills every pixel that you asked for, and writes nothing between the output's rows or after them. A refused call writes nothing.
- A call is accepted exactly when its sizes, levels, gains, crop, dead pixels and covered columns are good, and each color has a live pixel. A refusal names something that really is wrong.
- Every call ends, and none panics or reaches outside its buffers.

The proofs go by way of a model, in model/, which works out each pixel's color with no tiles or threads. demosaic.stet claims that the library gives exactly the model's picture, and proved.stet has the rules that follow from that.

These hold for `finish` and `finish_crop`, with any mosaic, factor, matrix, curve and layout.

- Each pixel is the rounded mean of its block of the linear picture, put through the matrix and then the curve, with its bytes in the layout's order (model/blocks.stet and model/finishing.stet).
- The matrix's result is less than a level from the exact one, once that's clipped. A gray keeps exactly its level, and the identity matrix changes nothing.
- A block that's all grays in the linear picture comes out gray. One whose pixels are each in a saturated two-by-two square comes out (255, 255, 255).
- A crop is exactly that area of the whole finished picture, and what dead pixels read makes no difference to either.
- A call that succeeds fills every pixel that you asked for, and writes no other byte. A refused call writes nothing.
- A call is accepted exactly when its mosaic, factor, matrix, table, crop and buffer are good. A refusal names something that really is wrong.
- Every call ends, and none panics or reaches outside its buffers.

These hold for covered columns, in all four calls.

- The black level is the rounded mean of the live covered pixels' readings (model/black.stet), so it's never above or below all of them. The level that you pass then makes no difference to the picture.
- The picture is exactly the one that you'd get by passing that level, with no covered columns.
- With no covered columns, the black level is the one that you pass, and neither of their two refusals is given.

### Where the proofs stop
- **It isn't proved that colors follow edges,** that lines aren't dotted, or that stripes stay gray. The model has the library's own formulas for the missing colors and for a dead pixel's direction. So the proofs show that those are applied to the right pixels, and not that they make a good picture. The exceptions are the lone dead pixel above, on a line with no noise, and the dead pixels inside a highlight.
- A reading's level is proved only to about one part in 65,535, and by the same float subtraction of the black level that the library uses. So the exact reading at which a gain starts to clip is only tested.
- A matrix's "exact" result and its limit of 16 are worked out in doubles. The proof assumes that a row's positive sum is at least 1e-50, which is true of any 32-bit floats.
- The built-in curve is proved to end at 255. That it's sRGB is only tested.
- Nothing is proved about time or memory.
- The proofs are about the Stet code. They trust the compiler and its threads, and that C's pointers and sizes describe real buffers.

## What's checked at run time
A `pattern` or a `layout` that isn't a known one, and an output that overlaps the input, are caught as a call comes in from C. Like running out of memory, they stop the call, as "Call it" says.

## What's only tested
- That a level is within 0.51 of the exact one, and is 65535 from where its gain clips it.
- That a pixel keeps its level in the color that it recorded, and that a flat color comes back exactly, even with dead pixels.
- That gray edges and stripes along rows or columns come back exactly, even in the narrowest frames, if their levels are exactly gray and no pixel is dead. With rounded or noisy readings and gains of 1 to 4, their false color stays in proportion to the noise.
- That lines in any two colors along rows or columns are even, and have their true color where their neighbors share it, to within 2 in each finished byte. With 3 counts of noise, that's tested of the means of a line's even and odd pixels, for readings 50 counts or more above black. Nor does that noise speckle the edge of a white that's only just saturated.
- That gray sine waves along a diagonal, with a period of four, stay gray to within 2 in each byte, with gains up to 2.4. So do the finest gray stripes as they fade, or lean by 3 degrees.
- That the leaning gray waves in "What to expect of a picture" stay gray to within 10, with gains of 2, 1 and 1.6 and 3 counts of noise, and that stronger ones keep to the figures in "Limits".
- That a gray railing against the sky isn't dotted as it leans by up to 22 degrees, going by its mean error.
- That slanted gray edges with a little blur have under a third of the error of plain averaging.
- That the whole picture is unchanged by a lone dead pixel on a line along a row or a column, even with other dead pixels just outside its square. The proof is for that pixel's level. This leaves out a dead pixel in the covered columns, since listing it may move the black level.
- That 3 counts of noise don't turn a repair across a line along a row, a column or a diagonal, with gains of 1 to 4, if the line differs from its ground by 200 counts or more.
- That a frame that the gains blew out is white however many pixels are dead. The proof is for one that the sensor clipped.
- That dead pixels inside a highlight change nothing if they're on the frame's edge, or if others are dead outside a highlight that reads the white level.
- That a bright yellow with a dead cluster stays yellow, and that white doesn't spread along dead columns or rows that cross a highlight.
- That a square that's nearly saturated loses its fringe gradually.
- Which problem a call is refused for when several things are wrong, and that each has a description of its own.
- That each of the 65,536 levels gets the nearest sRGB byte.
- That finishing 24 megapixels on four threads fits in 4 MB.

All of the test scenes are synthetic, and only that railing has a slanted colored edge. The color of a fringe is only tested at two edges, against the answers that the library already gave. Most of the faults in "Limits" were measured by hand, and have no test.

Tests also compare the library bit for bit with a plain version that runs (tests/plain.tests), on padded frames, crops and dead pixels together, and with covered columns. A finished picture has to match it exactly with the identity matrix, and to within a level with any other. test/hosts.sh runs the sample caller and hosts/c/check.c, which tests the optimized library on 24-megapixel frames, from several threads at once.

To check the proofs, run `stet prove --thorough`. To run all the tests, run `stet test --thorough --scripts`.

## Where things are
| File | What it has |
|-|-|
| demosaic.stet, problem.stet | The four calls, and why one may be refused |
| checks.stet | The checks of the mosaic and the output that the calls share |
| contract.stet | The words that the calls' claims are written in |
| frame.stet | The sensor's grid and pattern |
| balance.stet, covered.stet | The black level and the gains, and measuring the black level in the covered columns |
| dead_list.stet, mending.stet | Finding dead pixels, and mending them |
| repair_direction.stet | Which way a line runs through a dead pixel |
| saturation.stet | Which dead pixels are taken as saturated |
| picture.stet, tile.stet, plane.stet | Cutting the work into tiles, and their layout in memory |
| tone.stet, interpolation.stet | The scale that colors are interpolated on, and the stages that estimate the missing ones |
| edge_direction.stet, ripple.stet | Weighing a pixel's row against its column, and the correction for fine diagonal stripes |
| painting.stet, highlights.stet | Putting each pixel's colors together, and keeping blown highlights white |
| finished_picture.stet, finisher.stet | Finishing each tile as it's developed, and the layouts |
| shrink.stet, matrix.stet, curve.stet | The means of blocks, the color matrix and the curve |
| proved.stet | The rules that callers rely on, as claims |
| model/ | What the claims compare the library with, which is never built |
| proofs/ | Lemmas, and the searches that the prover saved |
| The .tests files in this folder | Tests of the module with the same name |
| tests/ | Tests of whole calls, with a file for each subject, and the plain version |
| tests/helpers/ | The simulated camera, the surfaces and the other helpers that tests share |
| hosts/c/ | The sample caller, and the C programs that test and time the built library |
| test/, slow/ | The scripts that run those programs. `stet test` leaves out the one in slow/ |
| SPEC.md, NOTES.md | The owner's brief, and the rules that always hold or that this page leaves out |
