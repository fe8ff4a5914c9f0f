#!/bin/sh
# Builds the library for C, and runs the C programs against it. It runs in the package's folder.
set -eu

stet build --lib c demosaic.stet -o dist/c
for program in capture check; do
  cc -O2 -Wall -Wextra -Werror -iquote dist/c hosts/c/$program.c dist/c/demosaic_rt.c \
    dist/c/libdemosaic.a -pthread -lm -o dist/$program
done

dist/check

# The sample caller's crop has the same bytes as that row of its whole picture.
dist/capture > dist/chart.ppm
dist/capture 0 399 640 1 > dist/row.ppm
test "$(head -n 2 dist/chart.ppm | tail -n 1)" = "640 400"
test "$(tail -c 1920 dist/chart.ppm | cksum)" = "$(tail -c 1920 dist/row.ppm | cksum)"

# So does a shrunk one, whose last row of blocks is cut short.
dist/capture 3 > dist/small.ppm
dist/capture 3 0 133 214 1 > dist/row.ppm
test "$(head -n 2 dist/small.ppm | tail -n 1)" = "214 134"
test "$(tail -c 642 dist/small.ppm | cksum)" = "$(tail -c 642 dist/row.ppm | cksum)"

# The middle of the lamp is white.
test "$(dist/capture 16 30 9 1 1 | tail -c 3 | od -An -tu1)" = " 255 255 255"

refusal=$(dist/capture 0 2>&1) && exit 1
test "$refusal" = "capture: the shrink factor isn't from 1 to 16"

refusal=$(dist/capture 600 0 41 1 2>&1) && exit 1
test "$refusal" = "capture: part of the crop is outside the frame"
