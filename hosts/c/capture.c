// A capture program, with a simulated camera that's pointed at a test chart. It finishes one frame,
// or a crop of it, full size or shrunk, and writes that to standard output as a PPM picture.
#include <math.h>
#include <stdio.h>
#include <stdlib.h>
#include "demosaic.h"

enum { WIDTH = 640, HEIGHT = 400, BLACK = 256, WHITE = 4095 };

// The sensor is less sensitive to red and blue than to green, and these make up for it.
static const float gains[3] = {2.0f, 1.0f, 1.6f};

// A real camera's matrix comes from its maker, or from a calibration.
static const demosaic_Matrix matrix = {
  .red = {1.3f, -.2f, -.1f},
  .green = {-.1f, 1.2f, -.1f},
  .blue = {0, -.2f, 1.2f},
};

// These read as saturated whatever the light.
static const demosaic_Pixel dead[] = {{12, 9}, {101, 60}, {102, 60}, {360, 345}, {333, 201}, {639, 399}};
enum { DEAD_COUNT = sizeof dead / sizeof dead[0] };

// The chart has a row of colored patches, a star, and a lamp that's far too bright for the sensor.
static double light(double x, double y, int color) {
  static const double patches[8][3] = {
    {.60, .06, .05}, {.75, .30, .04}, {.80, .70, .06}, {.08, .42, .09},
    {.04, .42, .55}, {.05, .08, .48}, {.48, .09, .38}, {.58, .34, .25},
  };
  if (y > 310 && y < 380 && fabs(fmod(x, 80) - 40) < 34) return patches[(int)x / 80][color];
  if (hypot(x - 170, y - 155) < 135) return sin(36 * atan2(y - 155, x - 170)) > 0 ? .75 : .02;
  return .08 + 6 * exp(-pow(hypot(x - 480, y - 155) / 55, 2));
}

static void expose(uint16_t *samples) {
  for (int y = 0; y < HEIGHT; y++) {
    for (int x = 0; x < WIDTH; x++) {
      int color = x % 2 + y % 2;
      double total = 0;
      for (int i = 0; i < 16; i++) total += light(x + i % 4 / 3.0, y + i / 4 / 3.0, color);
      samples[y * WIDTH + x] = fmin(BLACK + total / 16 / gains[color] * (WHITE - BLACK), WHITE);
    }
  }
  for (int i = 0; i < DEAD_COUNT; i++) samples[dead[i].y * WIDTH + dead[i].x] = WHITE;
}

static bool write_ppm(const uint8_t *rgb, uint32_t width, uint32_t height) {
  printf("P6\n%u %u\n255\n", width, height);
  fwrite(rgb, 3, (size_t)width * height, stdout);
  return fflush(stdout) == 0 && !ferror(stdout);
}

static bool parse_number(const char *word, uint32_t *number) {
  char *end;
  long long parsed = strtoll(word, &end, 10);
  *number = parsed;
  return end != word && !*end && parsed >= 0 && parsed <= UINT32_MAX;
}

// The library refuses a factor of 0.
static uint32_t shrunk(uint32_t side, uint32_t factor) { return factor ? (side - 1) / factor + 1 : 0; }

static bool parse_arguments(int count, char **words, uint32_t *factor, demosaic_Crop *crop) {
  if (count == 1 || count == 5) {
    if (!parse_number(*words++, factor)) return false;
    count--;
  }

  *crop = (demosaic_Crop){.x = 0, .y = 0, .width = shrunk(WIDTH, *factor), .height = shrunk(HEIGHT, *factor)};
  if (count == 0) return true;
  return count == 4 && parse_number(words[0], &crop->x) && parse_number(words[1], &crop->y) &&
         parse_number(words[2], &crop->width) && parse_number(words[3], &crop->height);
}

int main(int argc, char **argv) {
  // With no table, the curve is sRGB.
  demosaic_Finish how = {.factor = 1, .matrix = matrix, .curve = {NULL, 0}, .layout = demosaic_Layout_rgb};
  demosaic_Crop crop;
  if (!parse_arguments(argc - 1, argv + 1, &how.factor, &crop)) {
    fputs("usage: capture [FACTOR] [X Y WIDTH HEIGHT] > picture.ppm\n", stderr);
    return 2;
  }

  static uint16_t samples[WIDTH * HEIGHT];
  static uint8_t rgb[3 * WIDTH * HEIGHT];
  expose(samples);

  demosaic_Mosaic mosaic = {
    .samples = {samples, WIDTH * HEIGHT},
    .width = WIDTH,
    .height = HEIGHT,
    .stride = WIDTH,
    .pattern = demosaic_Pattern_rggb,
    .black_level = BLACK,
    .white_level = WHITE,
    .gains = {.red = gains[0], .green = gains[1], .blue = gains[2]},
    .dead_pixels = {dead, DEAD_COUNT},
  };
  demosaic_MutableBytes out = {rgb, 3 * WIDTH * HEIGHT};

  // Without demosaic_TRY, running out of memory would abort the process.
  demosaic_Heap heap = {0};
  demosaic_NothingOrProblem result;
  demosaic_TryStatus status =
    demosaic_TRY(&heap, result = demosaic_finish_crop(&mosaic, &how, &crop, out, 3 * crop.width));
  demosaic_free_heap(&heap);

  if (status != demosaic_RETURNED) {
    fprintf(stderr, "capture: %s\n", demosaic_stopped());
    return 1;
  }
  if (result.kind == demosaic_NothingOrProblem_failed) {
    demosaic_Str why = demosaic_describe(result.failed);
    fprintf(stderr, "capture: %.*s\n", (int)why.size, why.data);
    return 1;
  }
  if (!write_ppm(rgb, crop.width, crop.height)) {
    perror("capture");
    return 1;
  }
}
