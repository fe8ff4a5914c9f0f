// A capture program, with a simulated camera that's pointed at a test chart. It develops one frame,
// or a crop of it, and writes that to standard output as a PPM picture.
#include <math.h>
#include <stdio.h>
#include <stdlib.h>
#include "demosaic.h"

enum { WIDTH = 640, HEIGHT = 400, BLACK = 256, WHITE = 4095 };

// The sensor is less sensitive to red and blue than to green, and these make up for it.
static const float gains[3] = {2.0f, 1.0f, 1.6f};

// These read as saturated whatever the light.
static const demosaic_Pixel dead[] = {{12, 9}, {101, 60}, {102, 60}, {360, 345}, {333, 201}, {639, 399}};
enum { DEAD_COUNT = sizeof dead / sizeof dead[0] };

// The chart has a row of colored patches, a star, and a lamp that's far too bright for the sensor.
static double light(double x, double y, int color) {
  static const double patches[8][3] = {
    {.60, .06, .05}, {.75, .30, .04}, {.80, .70, .06}, {.08, .42, .09},
    {.04, .42, .55}, {.05, .08, .48}, {.48, .09, .38}, {.58, .34, .25},
  };
  if (y > 310 && y < 380 && fabs(fmod(x, 80) - 40) < 34) return patches[(int)x / 80][color];
  if (hypot(x - 170, y - 155) < 135) return sin(36 * atan2(y - 155, x - 170)) > 0 ? .75 : .02;
  return .08 + 6 * exp(-pow(hypot(x - 480, y - 155) / 55, 2));
}

static void expose(uint16_t *samples) {
  for (int y = 0; y < HEIGHT; y++) {
    for (int x = 0; x < WIDTH; x++) {
      int color = x % 2 + y % 2;
      double total = 0;
      for (int i = 0; i < 16; i++) total += light(x + i % 4 / 3.0, y + i / 4 / 3.0, color);
      samples[y * WIDTH + x] = fmin(BLACK + total / 16 / gains[color] * (WHITE - BLACK), WHITE);
    }
  }
  for (int i = 0; i < DEAD_COUNT; i++) samples[dead[i].y * WIDTH + dead[i].x] = WHITE;
}

// The library's output is linear, so it needs a gamma curve before it's shown.
static bool write_ppm(const uint16_t *rgb, uint32_t width, uint32_t height) {
  printf("P6\n%u %u\n255\n", width, height);
  for (size_t i = 0; i < (size_t)3 * width * height; i++) {
    putchar(lround(255 * pow(rgb[i] / 65535.0, 1 / 2.2)));
  }
  return fflush(stdout) == 0 && !ferror(stdout);
}

static bool parse_crop(char **words, demosaic_Crop *crop) {
  uint32_t *fields[] = {&crop->x, &crop->y, &crop->width, &crop->height};
  for (int i = 0; i < 4; i++) {
    char *end;
    long long number = strtoll(words[i], &end, 10);
    if (end == words[i] || *end || number < 0 || number > UINT32_MAX) return false;
    *fields[i] = number;
  }
  return true;
}

int main(int argc, char **argv) {
  demosaic_Crop crop = {.x = 0, .y = 0, .width = WIDTH, .height = HEIGHT};
  if (argc != 1 && !(argc == 5 && parse_crop(argv + 1, &crop))) {
    fputs("usage: capture [X Y WIDTH HEIGHT] > picture.ppm\n", stderr);
    return 2;
  }

  static uint16_t samples[WIDTH * HEIGHT], rgb[3 * WIDTH * HEIGHT];
  expose(samples);

  demosaic_Mosaic mosaic = {
    .samples = {samples, WIDTH * HEIGHT},
    .width = WIDTH,
    .height = HEIGHT,
    .stride = WIDTH,
    .pattern = demosaic_Pattern_rggb,
    .black_level = BLACK,
    .white_level = WHITE,
    .gains = {.red = gains[0], .green = gains[1], .blue = gains[2]},
    .dead_pixels = {dead, DEAD_COUNT},
  };
  demosaic_MutableU16Slice out = {rgb, 3 * WIDTH * HEIGHT};

  // Without demosaic_TRY, running out of memory would abort the process.
  demosaic_Heap heap = {0};
  demosaic_NothingOrProblem result;
  demosaic_TryStatus status =
    demosaic_TRY(&heap, result = demosaic_develop_crop(&mosaic, &crop, out, 3 * crop.width));
  demosaic_free_heap(&heap);

  if (status != demosaic_RETURNED) {
    fprintf(stderr, "capture: %s\n", demosaic_stopped());
    return 1;
  }
  if (result.kind == demosaic_NothingOrProblem_failed) {
    demosaic_Str why = demosaic_describe(result.failed);
    fprintf(stderr, "capture: %.*s\n", (int)why.size, why.data);
    return 1;
  }
  if (!write_ppm(rgb, crop.width, crop.height)) {
    perror("capture");
    return 1;
  }
}
