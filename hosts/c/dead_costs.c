// Times mending on a 24-megapixel frame of noise, for README.md's figures. The crop is one pixel,
// so nearly all of the time is mending's.
#include <stdio.h>
#include <stdlib.h>
#include <time.h>
#include "demosaic.h"

enum { WIDTH = 6000, HEIGHT = 4000, PIXELS = WIDTH * HEIGHT };

static uint16_t samples[PIXELS];
static demosaic_Pixel dead[PIXELS];
static size_t count;

static uint32_t below(uint32_t limit) {
  static uint64_t seed = 1;
  seed = seed * 6364136223846793005u + 1442695040888963407u;
  return (seed >> 33) % limit;
}

static double microseconds(void) {
  struct timespec now;
  clock_gettime(CLOCK_MONOTONIC, &now);
  return now.tv_sec * 1e6 + now.tv_nsec / 1e3;
}

static void time_mending(const char *title) {
  demosaic_Mosaic mosaic = {
    .samples = {samples, PIXELS},
    .width = WIDTH,
    .height = HEIGHT,
    .stride = WIDTH,
    .pattern = demosaic_Pattern_rggb,
    .black_level = 512,
    .white_level = 16383,
    .gains = {.red = 2.1f, .green = 1, .blue = 1.6f},
    .dead_pixels = {dead, count},
  };
  demosaic_Crop crop = {.width = 1, .height = 1};
  uint16_t rgb[3];

  double start = microseconds();
  demosaic_NothingOrProblem result = demosaic_develop_crop(&mosaic, &crop, (demosaic_MutableU16Slice){rgb, 3}, 3);
  double taken = microseconds() - start;
  if (result.kind != demosaic_NothingOrProblem_ok) {
    printf("FAILED: %s was refused\n", title);
    exit(1);
  }

  printf("%5.2f microseconds each, %9.1f ms in all: %s\n", taken / count, taken / 1e3, title);
  count = 0;
}

static void scatter(size_t total) {
  while (count < total) dead[count++] = (demosaic_Pixel){below(WIDTH), below(HEIGHT)};
}

int main(void) {
  for (size_t i = 0; i < PIXELS; i++) samples[i] = below(12000);

  scatter(10000);
  time_mending("10,000 scattered");

  scatter(1000000);
  time_mending("a million scattered");

  for (uint32_t i = 0; i < 1000000; i++) dead[count++] = (demosaic_Pixel){701 + i % 1000, 300 + i / 1000};
  time_mending("a million in one block");

  for (uint32_t i = 0; i < PIXELS; i++) {
    if (i % WIDTH >= 2 || i / WIDTH >= 2) dead[count++] = (demosaic_Pixel){i % WIDTH, i / WIDTH};
  }
  time_mending("all but four");
}
