#!/bin/sh
# Builds the library for C, and runs the C programs against it. It runs in the package's folder.
set -eu

stet build --lib c demosaic.stet -o dist/c
for program in capture check; do
  cc -O2 -Wall -Wextra -Werror -iquote dist/c hosts/c/$program.c dist/c/demosaic_rt.c \
    dist/c/libdemosaic.a -pthread -lm -o dist/$program
done

dist/check

# The sample caller's crop has the same bytes as that row of its whole picture.
dist/capture > dist/chart.ppm
dist/capture 0 399 640 1 > dist/row.ppm
test "$(head -n 2 dist/chart.ppm | tail -n 1)" = "640 400"
test "$(tail -c 1920 dist/chart.ppm | cksum)" = "$(tail -c 1920 dist/row.ppm | cksum)"

refusal=$(dist/capture 600 0 41 1 2>&1) && exit 1
test "$refusal" = "capture: part of the crop is outside the frame"
