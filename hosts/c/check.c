// Tests the optimized library from C, on frames as large as a real camera's, and prints its times.
#include <pthread.h>
#include <stdio.h>
#include <stdlib.h>
#include <string.h>
#include <time.h>
#include "demosaic.h"

enum { WIDTH = 6000, HEIGHT = 4000, STRIDE = 6016, BLACK = 512, WHITE = 16383, UNTOUCHED = 0x5a5a };
enum { SAMPLES = STRIDE * HEIGHT, VALUES = 3 * WIDTH * HEIGHT };

static uint16_t *samples, *whole, *other;
static demosaic_Pixel *dead;
static demosaic_Mosaic mosaic;

#define EXPECT(condition) \
  do { \
    if (!(condition)) { \
      printf("check.c:%d: FAILED: %s\n", __LINE__, #condition); \
      exit(1); \
    } \
  } while (0)

static uint32_t below(uint64_t *seed, uint32_t limit) {
  *seed = *seed * 6364136223846793005u + 1442695040888963407u;
  return (*seed >> 33) % limit;
}

static double milliseconds(void) {
  struct timespec now;
  clock_gettime(CLOCK_MONOTONIC, &now);
  return now.tv_sec * 1e3 + now.tv_nsec / 1e6;
}

static void develop(const char *title, uint16_t *out) {
  memset(out, 0x5a, VALUES * sizeof *out);
  double start = milliseconds();
  demosaic_NothingOrProblem result = demosaic_develop(&mosaic, (demosaic_MutableU16Slice){out, VALUES}, 3 * WIDTH);
  printf("%7.1f ms  %s\n", milliseconds() - start, title);
  EXPECT(result.kind == demosaic_NothingOrProblem_ok);
}

static void mark_dead(uint32_t x, uint32_t y) { dead[mosaic.dead_pixels.size++] = (demosaic_Pixel){x, y}; }

static void set_dead_samples(uint16_t sample) {
  for (size_t i = 0; i < mosaic.dead_pixels.size; i++) samples[dead[i].y * STRIDE + dead[i].x] = sample;
}

// Compares random crops with `whole`, and checks that the padding between and after their rows is kept.
static void *check_crops(void *first_seed) {
  uint64_t seed = (uintptr_t)first_seed;
  for (int i = 0; i < 40; i++) {
    demosaic_Crop crop = {.width = 1 + below(&seed, 700), .height = 1 + below(&seed, 200)};
    crop.x = i % 4 == 0 ? WIDTH - crop.width : i % 4 == 1 ? below(&seed, 8) : below(&seed, WIDTH - crop.width);
    crop.y = i % 3 == 0 ? HEIGHT - crop.height : i % 3 == 1 ? below(&seed, 8) : below(&seed, HEIGHT - crop.height);

    size_t row_size = 3 * crop.width, stride = row_size + below(&seed, 4), size = stride * (crop.height + 1);
    uint16_t *out = malloc(size * sizeof *out);
    EXPECT(out);
    memset(out, 0x5a, size * sizeof *out);
    demosaic_NothingOrProblem result = demosaic_develop_crop(&mosaic, &crop, (demosaic_MutableU16Slice){out, size}, stride);
    EXPECT(result.kind == demosaic_NothingOrProblem_ok);

    for (size_t at = 0; at < size; at++) {
      size_t y = at / stride, column = at % stride;
      bool is_pixel = y < crop.height && column < row_size;
      EXPECT(out[at] == (is_pixel ? whole[3 * ((crop.y + y) * WIDTH + crop.x) + column] : UNTOUCHED));
    }
    free(out);
  }
  return NULL;
}

static void check_a_noisy_frame(void) {
  uint64_t seed = 1;
  for (size_t i = 0; i < SAMPLES; i++) samples[i] = below(&seed, 12000);
  for (int i = 0; i < 10000; i++) mark_dead(below(&seed, WIDTH), below(&seed, HEIGHT));
  develop("24 megapixels, with 10,000 dead", whole);

  set_dead_samples(65535);
  demosaic_limit_threads(1);
  develop("the same on one thread", other);
  demosaic_limit_threads(0);
  EXPECT(memcmp(whole, other, VALUES * sizeof *whole) == 0);

  pthread_t callers[4];
  for (uintptr_t i = 0; i < 4; i++) EXPECT(pthread_create(&callers[i], NULL, check_crops, (void *)i) == 0);
  for (int i = 0; i < 4; i++) EXPECT(pthread_join(callers[i], NULL) == 0);
}

static void check_a_saturated_frame_with_a_large_hole(void) {
  for (size_t i = 0; i < SAMPLES; i++) samples[i] = WHITE;
  for (int i = 0; i < 1000 * 1000; i++) mark_dead(701 + i % 1000, 300 + i / 1000);
  set_dead_samples(0);
  mosaic.gains = (demosaic_Gains){.red = 0.4f, .green = 0.7f, .blue = 1.9f};
  develop("with a million more dead, in one block", whole);
  for (size_t i = 0; i < VALUES; i++) EXPECT(whole[i] == 65535);
}

static uint16_t stripe(size_t column) { return column / 5 * 7919 % 65536; }

static void check_gray_stripes(void) {
  for (size_t i = 0; i < SAMPLES; i++) samples[i] = stripe(i % STRIDE);
  mosaic.black_level = 0;
  mosaic.white_level = 65535;
  mosaic.gains = (demosaic_Gains){.red = 1, .green = 1, .blue = 1};
  mosaic.dead_pixels.size = 0;
  develop("with none dead", whole);
  for (size_t i = 0; i < VALUES; i++) EXPECT(whole[i] == stripe(i / 3 % WIDTH));
}

static demosaic_TryStatus try_develop(demosaic_Mosaic frame, uint16_t *out, size_t memory) {
  demosaic_Heap heap = {.limit = memory};
  demosaic_TryStatus status =
    demosaic_TRY(&heap, demosaic_develop(&frame, (demosaic_MutableU16Slice){out, VALUES}, 3 * WIDTH));
  demosaic_free_heap(&heap);
  return status;
}

// These stop a call instead of being refused, and the caller carries on if it used demosaic_TRY.
static void check_stopped_calls(void) {
  demosaic_Mosaic bad_pattern = mosaic, in_place = mosaic;
  bad_pattern.pattern = 4;
  in_place.samples.data = whole;
  EXPECT(try_develop(bad_pattern, whole, 0) != demosaic_RETURNED);
  EXPECT(try_develop(in_place, whole, 0) != demosaic_RETURNED);
  EXPECT(try_develop(mosaic, whole, 100000) != demosaic_RETURNED);
  EXPECT(demosaic_TRY(NULL, demosaic_describe(200)) != demosaic_RETURNED);
  EXPECT(try_develop(mosaic, whole, 0) == demosaic_RETURNED);
}

int main(void) {
  samples = malloc(SAMPLES * sizeof *samples);
  whole = malloc(VALUES * sizeof *whole);
  other = malloc(VALUES * sizeof *other);
  dead = malloc(1010000 * sizeof *dead);
  EXPECT(samples && whole && other && dead);

  mosaic = (demosaic_Mosaic){
    .samples = {samples, SAMPLES},
    .width = WIDTH,
    .height = HEIGHT,
    .stride = STRIDE,
    .pattern = demosaic_Pattern_gbrg,
    .black_level = BLACK,
    .white_level = WHITE,
    .gains = {.red = 2.1f, .green = 1, .blue = 1.6f},
    .dead_pixels = {dead, 0},
  };

  check_a_noisy_frame();
  check_a_saturated_frame_with_a_large_hole();
  check_gray_stripes();
  check_stopped_calls();
}
