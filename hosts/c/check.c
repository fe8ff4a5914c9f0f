// Tests the optimized library from C, on frames as large as a real camera's, and prints its times.
#include <math.h>
#include <pthread.h>
#include <stdio.h>
#include <stdlib.h>
#include <string.h>
#include <time.h>
#include "demosaic.h"

enum { WIDTH = 6000, HEIGHT = 4000, STRIDE = 6016, BLACK = 512, WHITE = 16383, UNTOUCHED = 0x5a5a };
enum { SAMPLES = STRIDE * HEIGHT, VALUES = 3 * WIDTH * HEIGHT };

static uint16_t *samples, *whole, *other;
static uint8_t *finished, *by_hand, srgb[65536];
static demosaic_Pixel *dead;
static demosaic_Mosaic mosaic;

#define EXPECT(condition) \
  do { \
    if (!(condition)) { \
      printf("check.c:%d: FAILED: %s\n", __LINE__, #condition); \
      exit(1); \
    } \
  } while (0)

static uint32_t below(uint64_t *seed, uint32_t limit) {
  *seed = *seed * 6364136223846793005u + 1442695040888963407u;
  return (*seed >> 33) % limit;
}

static double milliseconds(void) {
  struct timespec now;
  clock_gettime(CLOCK_MONOTONIC, &now);
  return now.tv_sec * 1e3 + now.tv_nsec / 1e6;
}

static void develop(const char *title, uint16_t *out) {
  memset(out, 0x5a, VALUES * sizeof *out);
  double start = milliseconds();
  demosaic_NothingOrProblem result = demosaic_develop(&mosaic, (demosaic_MutableU16Slice){out, VALUES}, 3 * WIDTH);
  printf("%7.1f ms  %s\n", milliseconds() - start, title);
  EXPECT(result.kind == demosaic_NothingOrProblem_ok);
}

static void mark_dead(uint32_t x, uint32_t y) { dead[mosaic.dead_pixels.size++] = (demosaic_Pixel){x, y}; }

static void set_dead_samples(uint16_t sample) {
  for (size_t i = 0; i < mosaic.dead_pixels.size; i++) samples[dead[i].y * STRIDE + dead[i].x] = sample;
}

// Compares random crops with `whole`, and checks that the padding between and after their rows is kept.
static void *check_crops(void *first_seed) {
  uint64_t seed = (uintptr_t)first_seed;
  for (int i = 0; i < 40; i++) {
    demosaic_Crop crop = {.width = 1 + below(&seed, 700), .height = 1 + below(&seed, 200)};
    crop.x = i % 4 == 0 ? WIDTH - crop.width : i % 4 == 1 ? below(&seed, 8) : below(&seed, WIDTH - crop.width);
    crop.y = i % 3 == 0 ? HEIGHT - crop.height : i % 3 == 1 ? below(&seed, 8) : below(&seed, HEIGHT - crop.height);

    size_t row_size = 3 * crop.width, stride = row_size + below(&seed, 4), size = stride * (crop.height + 1);
    uint16_t *out = malloc(size * sizeof *out);
    EXPECT(out);
    memset(out, 0x5a, size * sizeof *out);
    demosaic_NothingOrProblem result = demosaic_develop_crop(&mosaic, &crop, (demosaic_MutableU16Slice){out, size}, stride);
    EXPECT(result.kind == demosaic_NothingOrProblem_ok);

    for (size_t at = 0; at < size; at++) {
      size_t y = at / stride, column = at % stride;
      bool is_pixel = y < crop.height && column < row_size;
      EXPECT(out[at] == (is_pixel ? whole[3 * ((crop.y + y) * WIDTH + crop.x) + column] : UNTOUCHED));
    }
    free(out);
  }
  return NULL;
}

// Its weights are quarters, so floats give its results exactly.
static const demosaic_Matrix vivid = {{1.75f, -.5f, -.25f}, {-.25f, 1.5f, -.25f}, {0, -.5f, 1.5f}};

static uint32_t shrunk(uint32_t side, uint32_t factor) { return (side + factor - 1) / factor; }

static inline uint8_t byte_for(demosaic_Weights row, float red, float green, float blue) {
  int level = row.red * red + row.green * green + row.blue * blue + .5f;
  level = level < 0 ? 0 : level;
  return srgb[level > 65535 ? 65535 : level];
}

static inline void put_pixel(uint8_t *out, float red, float green, float blue) {
  out[0] = byte_for(vivid.red, red, green, blue);
  out[1] = byte_for(vivid.green, red, green, blue);
  out[2] = byte_for(vivid.blue, red, green, blue);
}

// What a caller would do without demosaic_finish. It makes `by_hand` from `whole`, as RGB.
static void finish_by_hand(uint32_t factor) {
  uint8_t *out = by_hand;
  const uint16_t *linear = whole;
  if (factor == 1) {
    for (size_t i = 0; i < VALUES; i += 3) put_pixel(out + i, linear[i], linear[i + 1], linear[i + 2]);
    return;
  }

  for (uint32_t top = 0; top < HEIGHT; top += factor) {
    for (uint32_t left = 0; left < WIDTH; left += factor, out += 3) {
      uint32_t red = 0, green = 0, blue = 0, count = 0;
      for (uint32_t y = top; y < top + factor && y < HEIGHT; y++) {
        for (uint32_t x = left; x < left + factor && x < WIDTH; x++, count++) {
          const uint16_t *pixel = linear + 3 * (y * WIDTH + x);
          red += pixel[0], green += pixel[1], blue += pixel[2];
        }
      }
      put_pixel(out, (red + count / 2) / count, (green + count / 2) / count, (blue + count / 2) / count);
    }
  }
}

// Returns how long it took to finish the whole frame, which has to match `by_hand`.
static double time_finishing(uint32_t factor, unsigned threads) {
  demosaic_Finish how = {.factor = factor, .matrix = vivid, .layout = demosaic_Layout_rgb};
  size_t stride = 3 * shrunk(WIDTH, factor), size = stride * shrunk(HEIGHT, factor);
  memset(finished, 0x5a, size);

  demosaic_limit_threads(threads);
  double start = milliseconds();
  demosaic_NothingOrProblem result = demosaic_finish(&mosaic, &how, (demosaic_MutableBytes){finished, size}, stride);
  double taken = milliseconds() - start;
  demosaic_limit_threads(0);

  EXPECT(result.kind == demosaic_NothingOrProblem_ok);
  EXPECT(memcmp(finished, by_hand, size) == 0);
  return taken;
}

// Compares random crops in each layout with `by_hand`, and checks that their padding is kept.
static void *check_finished_crops(void *factor_as_pointer) {
  static _Atomic uint64_t next_seed;
  static const char *const orders[] = {"012", "012A", "210A"};
  uint64_t seed = next_seed++;
  uint32_t factor = (uintptr_t)factor_as_pointer, width = shrunk(WIDTH, factor), height = shrunk(HEIGHT, factor);
  for (int i = 0; i < 6; i++) {
    demosaic_Finish how = {.factor = factor, .matrix = vivid, .curve = {srgb, i % 2 * 65536}, .layout = i % 3};
    demosaic_Crop crop = {.width = 1 + below(&seed, 700 / factor), .height = 1 + below(&seed, 200 / factor)};
    crop.x = i < 2 ? width - crop.width : below(&seed, width - crop.width);
    crop.y = i % 4 == 0 ? height - crop.height : below(&seed, height - crop.height);

    const char *order = orders[how.layout];
    size_t pixel_size = strlen(order), stride = pixel_size * crop.width + below(&seed, 4), size = stride * (crop.height + 1);
    uint8_t *out = malloc(size);
    EXPECT(out);
    memset(out, 0x5a, size);
    demosaic_NothingOrProblem result = demosaic_finish_crop(&mosaic, &how, &crop, (demosaic_MutableBytes){out, size}, stride);
    EXPECT(result.kind == demosaic_NothingOrProblem_ok);

    for (size_t at = 0; at < size; at++) {
      size_t y = at / stride, x = at % stride / pixel_size;
      char color = order[at % stride % pixel_size];
      if (y >= crop.height || x >= crop.width) EXPECT(out[at] == 0x5a);
      else EXPECT(out[at] == (color == 'A' ? 255 : by_hand[3 * ((crop.y + y) * width + crop.x + x) + color - '0']));
    }
    free(out);
  }
  return NULL;
}

// `whole` has to hold the mosaic's linear picture.
static void check_finishing(void) {
  for (int level = 0; level < 65536; level++) {
    double v = level / 65535.0;
    srgb[level] = lround(255 * (v <= 0.0031308 ? 12.92 * v : 1.055 * pow(v, 1 / 2.4) - 0.055));
  }
  memset(by_hand, 0x5a, VALUES);

  for (uintptr_t factor = 1; factor <= 16; factor++) {
    double start = milliseconds();
    finish_by_hand(factor);
    double hand = milliseconds() - start, all_threads = time_finishing(factor, 0), one_thread = time_finishing(factor, 1);
    printf("%7.1f ms  finished at a factor of %d, or %.1f on one thread. By hand it adds %.1f to developing\n",
           all_threads, (int)factor, one_thread, hand);

    pthread_t callers[4];
    for (int i = 0; i < 4; i++) EXPECT(pthread_create(&callers[i], NULL, check_finished_crops, (void *)factor) == 0);
    for (int i = 0; i < 4; i++) EXPECT(pthread_join(callers[i], NULL) == 0);
  }
}

static void check_a_noisy_frame(void) {
  uint64_t seed = 1;
  for (size_t i = 0; i < SAMPLES; i++) samples[i] = below(&seed, 12000);
  for (int i = 0; i < 10000; i++) mark_dead(below(&seed, WIDTH), below(&seed, HEIGHT));
  develop("24 megapixels, with 10,000 dead", whole);

  set_dead_samples(65535);
  demosaic_limit_threads(1);
  develop("the same on one thread", other);
  demosaic_limit_threads(0);
  EXPECT(memcmp(whole, other, VALUES * sizeof *whole) == 0);

  pthread_t callers[4];
  for (uintptr_t i = 0; i < 4; i++) EXPECT(pthread_create(&callers[i], NULL, check_crops, (void *)i) == 0);
  for (int i = 0; i < 4; i++) EXPECT(pthread_join(callers[i], NULL) == 0);
}

static void check_a_saturated_frame_with_a_large_hole(void) {
  for (size_t i = 0; i < SAMPLES; i++) samples[i] = WHITE;
  for (int i = 0; i < 1000 * 1000; i++) mark_dead(701 + i % 1000, 300 + i / 1000);
  set_dead_samples(0);
  mosaic.gains = (demosaic_Gains){.red = 0.4f, .green = 0.7f, .blue = 1.9f};
  develop("with a million more dead, in one block", whole);
  for (size_t i = 0; i < VALUES; i++) EXPECT(whole[i] == 65535);
}

static uint16_t stripe(size_t column) { return column / 5 * 7919 % 65536; }

static void check_gray_stripes(void) {
  for (size_t i = 0; i < SAMPLES; i++) samples[i] = stripe(i % STRIDE);
  mosaic.black_level = 0;
  mosaic.white_level = 65535;
  mosaic.gains = (demosaic_Gains){.red = 1, .green = 1, .blue = 1};
  mosaic.dead_pixels.size = 0;
  develop("with none dead", whole);
  for (size_t i = 0; i < VALUES; i++) EXPECT(whole[i] == stripe(i / 3 % WIDTH));
}

static void time_a_small_crop(uint32_t factor) {
  demosaic_Finish how = {.factor = factor, .matrix = vivid, .layout = demosaic_Layout_rgb};
  demosaic_Crop crop = {.x = 101, .y = 101, .width = 64, .height = 64};
  demosaic_MutableBytes out = {finished, 3 * 64 * 64};
  double start = milliseconds();
  for (int i = 0; i < 20; i++) EXPECT(demosaic_finish_crop(&mosaic, &how, &crop, out, 3 * 64).kind == demosaic_NothingOrProblem_ok);
  printf("%7.1f ms  a finished crop of 64 by 64, at a factor of %u\n", (milliseconds() - start) / 20, factor);
}

// Returns the median time for an empty crop, which only measures and mends. A new frame wouldn't be
// in the cache, so `other` is written before each call, to push this one out.
static double time_an_empty_crop(demosaic_Mosaic frame) {
  enum { RUNS = 9 };
  double times[RUNS];
  for (int run = 0; run < RUNS; run++) {
    for (size_t i = 0; i < VALUES; i += 32) other[i]++;
    double start = milliseconds();
    demosaic_NothingOrProblem result = demosaic_develop_crop(&frame, &(demosaic_Crop){0}, (demosaic_MutableU16Slice){NULL, 0}, 0);
    double taken = milliseconds() - start;
    EXPECT(result.kind == demosaic_NothingOrProblem_ok);

    int at = run;
    for (; at > 0 && times[at - 1] > taken; at--) times[at] = times[at - 1];
    times[at] = taken;
  }
  return times[RUNS / 2];
}

// The live readings are 20,001 in the top half and 20,000 in the bottom, and their total is far
// beyond 32 bits if the whole width is covered.
static void check_covered_columns(uint32_t columns) {
  uint64_t seed = 2;
  for (size_t i = 0; i < SAMPLES; i++) samples[i] = i % STRIDE < columns ? 20000 + (i < SAMPLES / 2) : below(&seed, 65536);
  demosaic_Mosaic before = mosaic;
  mosaic.black_level = 20001;
  mosaic.white_level = 65535;
  mosaic.gains = (demosaic_Gains){.red = 40, .green = 30, .blue = 35};
  mosaic.dead_pixels.size = 0;

  demosaic_Mosaic covered = mosaic;
  covered.covered_columns = columns;
  printf("%7.2f ms  added by %u covered columns\n", time_an_empty_crop(covered) - time_an_empty_crop(mosaic), columns);

  // A dead column takes as many from each half, so the mean is still 20,000 and a half.
  for (uint32_t y = 0; y < HEIGHT; y++) mark_dead(3, y);
  set_dead_samples(0);
  develop("with a dead column, and the black level passed", whole);

  mosaic.black_level = 65535;
  mosaic.covered_columns = columns;
  develop("with it measured", other);
  EXPECT(memcmp(whole, other, VALUES * sizeof *whole) == 0);

  pthread_t callers[4];
  for (uintptr_t i = 0; i < 4; i++) EXPECT(pthread_create(&callers[i], NULL, check_crops, (void *)i) == 0);
  for (int i = 0; i < 4; i++) EXPECT(pthread_join(callers[i], NULL) == 0);

  finish_by_hand(4);
  printf("%7.1f ms  and finished at a factor of 4\n", time_finishing(4, 0));
  mosaic = before;
}

static demosaic_TryStatus try_develop(demosaic_Mosaic frame, uint16_t *out, size_t memory) {
  demosaic_Heap heap = {.limit = memory};
  demosaic_TryStatus status =
    demosaic_TRY(&heap, demosaic_develop(&frame, (demosaic_MutableU16Slice){out, VALUES}, 3 * WIDTH));
  demosaic_free_heap(&heap);
  return status;
}

// These stop a call instead of being refused, and the caller carries on if it used demosaic_TRY.
static void check_stopped_calls(void) {
  demosaic_Mosaic bad_pattern = mosaic, in_place = mosaic;
  bad_pattern.pattern = 4;
  in_place.samples.data = whole;
  EXPECT(try_develop(bad_pattern, whole, 0) != demosaic_RETURNED);
  EXPECT(try_develop(in_place, whole, 0) != demosaic_RETURNED);
  EXPECT(try_develop(mosaic, whole, 100000) != demosaic_RETURNED);
  EXPECT(demosaic_TRY(NULL, demosaic_describe(200)) != demosaic_RETURNED);
  EXPECT(try_develop(mosaic, whole, 0) == demosaic_RETURNED);
}

static demosaic_TryStatus try_finish(demosaic_Finish how, size_t memory) {
  demosaic_Heap heap = {.limit = memory};
  demosaic_NothingOrProblem result;
  demosaic_TryStatus status =
    demosaic_TRY(&heap, result = demosaic_finish(&mosaic, &how, (demosaic_MutableBytes){finished, VALUES}, 3 * WIDTH));
  demosaic_free_heap(&heap);
  EXPECT(status != demosaic_RETURNED || result.kind == demosaic_NothingOrProblem_ok);
  return status;
}

static void check_stopped_finishing(void) {
  demosaic_Finish good = {.factor = 1, .matrix = vivid, .layout = demosaic_Layout_rgb}, bad_layout = good, in_place = good;
  bad_layout.layout = 3;
  in_place.curve = (demosaic_Bytes){finished, 65536};
  memcpy(finished, srgb, sizeof srgb);
  EXPECT(try_finish(bad_layout, 0) != demosaic_RETURNED);
  EXPECT(try_finish(in_place, 0) != demosaic_RETURNED);
  EXPECT(memcmp(finished, srgb, sizeof srgb) == 0);

  // Four threads need far less memory than a full-size picture would.
  demosaic_limit_threads(4);
  EXPECT(try_finish(good, 100000) != demosaic_RETURNED);
  EXPECT(try_finish(good, 4000000) == demosaic_RETURNED);
  demosaic_limit_threads(0);
}

// Callers may have stored these numbers.
_Static_assert(demosaic_Problem_frame_too_small == 0 && demosaic_Problem_output_too_small == 9, "problems keep their numbers");
_Static_assert(demosaic_Problem_bad_table == 12 && demosaic_Problem_covered_columns_dead == 14, "so do later ones");

int main(void) {
  samples = malloc(SAMPLES * sizeof *samples);
  whole = malloc(VALUES * sizeof *whole);
  other = malloc(VALUES * sizeof *other);
  dead = malloc(1010000 * sizeof *dead);
  finished = malloc(VALUES);
  by_hand = malloc(VALUES);
  EXPECT(samples && whole && other && dead && finished && by_hand);

  mosaic = (demosaic_Mosaic){
    .samples = {samples, SAMPLES},
    .width = WIDTH,
    .height = HEIGHT,
    .stride = STRIDE,
    .pattern = demosaic_Pattern_gbrg,
    .black_level = BLACK,
    .white_level = WHITE,
    .gains = {.red = 2.1f, .green = 1, .blue = 1.6f},
    .dead_pixels = {dead, 0},
  };

  check_a_noisy_frame();
  check_finishing();
  check_a_saturated_frame_with_a_large_hole();
  check_gray_stripes();
  time_a_small_crop(1);
  time_a_small_crop(16);
  check_covered_columns(16);
  check_covered_columns(WIDTH);
  check_stopped_calls();
  check_stopped_finishing();
}
