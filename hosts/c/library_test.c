// Tests the built library from C, at a real camera's size.
#include <pthread.h>
#include <stdio.h>
#include <string.h>
#include <time.h>
#include "scene.h"
#include "squareup.h"

#define EXPECT(condition) \
  do { \
    if (!(condition)) { \
      printf("FAILED at line %d: %s\n", __LINE__, #condition); \
      exit(1); \
    } \
  } while (0)

enum { UNTOUCHED = 0xA5 };

static const squareup_Canvas card = {.width = CARD_WIDTH, .height = CARD_HEIGHT};

static squareup_Photo photograph(int width) {
  int height = width * 2 / 3;
  return (squareup_Photo){
    .pixels = {shoot(width), (size_t)width * height * 3},
    .width = width, .height = height, .stride = width * 3, .channels = 3,
  };
}

static squareup_Point point_at(double x, double y, int width) {
  Place point = shown_at((Place){x, y}, width);
  return (squareup_Point){.x = point.x, .y = point.y};
}

// The card's corners, each missed by about `error` millimeters in a direction of its own.
static squareup_Corners card_corners(int width, double error) {
  return (squareup_Corners){
    .top_left = point_at(error, error / 2, width),
    .top_right = point_at(CARD_WIDTH + error / 2, error, width),
    .bottom_right = point_at(CARD_WIDTH - error, CARD_HEIGHT + error / 2, width),
    .bottom_left = point_at(-error, CARD_HEIGHT - error / 2, width),
  };
}

static double distance(squareup_Point a, squareup_Point b) { return hypot(a.x - b.x, a.y - b.y); }

// One call, with its own output.
typedef struct {
  squareup_Photo photo;
  squareup_Corners corners;
  squareup_Canvas canvas;
  squareup_Options options;
  squareup_MutableBytes view;
  squareup_ReportOrRefusal result;
} Job;

static Job card_job(squareup_Photo photo, int long_side, double max_enlargement) {
  return (Job){
    .photo = photo,
    .corners = card_corners(photo.width, 12),
    .canvas = card,
    .options = {.long_side = long_side, .max_enlargement = max_enlargement, .search_radius = photo.width / 75.0},
  };
}

static void *run(void *argument) {
  Job *job = argument;
  squareup_ViewSizeOrRefusal size = job->options.bleed != 0
    ? squareup_bleed_view_size(&job->canvas, &job->options.part.value, job->options.long_side, job->options.bleed)
    : job->options.part.is_some
    ? squareup_part_view_size(&job->canvas, &job->options.part.value, job->options.long_side)
    : squareup_view_size(&job->canvas, job->options.long_side);
  EXPECT(size.kind == squareup_ViewSizeOrRefusal_ok);
  size_t bytes = (size_t)size.ok.width * size.ok.height * job->photo.channels;
  job->view = (squareup_MutableBytes){malloc(bytes), bytes};
  EXPECT(job->view.data);
  memset(job->view.data, UNTOUCHED, bytes);
  job->result = squareup_square_up(&job->photo, &job->corners, &job->canvas, &job->options, job->view);
  return NULL;
}

static squareup_Report run_accepted(Job *job) {
  struct timespec start, end;
  clock_gettime(CLOCK_MONOTONIC, &start);
  run(job);
  clock_gettime(CLOCK_MONOTONIC, &end);
  EXPECT(job->result.kind == squareup_ReportOrRefusal_ok);
  squareup_ViewSize size = job->result.ok.size;
  printf("%d x %d to %d x %d in %.2f s\n", job->photo.width, job->photo.height, size.width, size.height,
         end.tv_sec - start.tv_sec + (end.tv_nsec - start.tv_nsec) / 1e9);
  return job->result.ok;
}

static void expect_refused(Job job, int reason) {
  run(&job);
  EXPECT(job.result.kind == squareup_ReportOrRefusal_failed && job.result.failed.kind == reason);
  for (size_t i = 0; i < job.view.size; i++) EXPECT(job.view.data[i] == UNTOUCHED);
  free(job.view.data);
}

static void test_the_whole_card_comes_out_in_its_exact_colors(squareup_Photo photo, int long_side) {
  Job job = card_job(photo, long_side, 1.5);
  squareup_Report report = run_accepted(&job);
  EXPECT(report.size.width == long_side && report.size.height == long_side * 3 / 4);

  squareup_Corners found = report.outline.corners, truth = card_corners(photo.width, 0);
  EXPECT(distance(found.top_left, truth.top_left) < 1 && distance(found.top_right, truth.top_right) < 1);
  EXPECT(distance(found.bottom_left, truth.bottom_left) < 1 && distance(found.bottom_right, truth.bottom_right) < 1);
  EXPECT(distance(report.least_detailed.in_photo, truth.top_left) < 5);

  // Wherever the card has one color for 2 mm around, which includes the middle of each dot, the view
  // has exactly that color.
  double millimeters = (double)CARD_WIDTH / long_side;
  for (int y = 0; y < report.size.height; y += 2) {
    for (int x = 0; x < report.size.width; x += 2) {
      Place place = {(x + 0.5) * millimeters, (y + 0.5) * millimeters};
      Color color = color_at(place);
      bool is_flat = true;
      for (int i = 0; i < 9 && is_flat; i++) {
        Color near = color_at((Place){place.x + 2 * (i % 3 - 1), place.y + 2 * (i / 3 - 1)});
        is_flat = memcmp(&near, &color, 3) == 0;
      }
      if (is_flat) EXPECT(memcmp(job.view.data + 3 * ((size_t)y * long_side + x), &color, 3) == 0);
    }
  }
  free(job.view.data);
}

static void test_a_refusal_leaves_the_output_untouched(squareup_Photo photo) {
  Job good = card_job(photo, 800, 1), job = good;
  job.corners.bottom_left = good.corners.bottom_right;
  job.corners.bottom_right = good.corners.bottom_left;
  expect_refused(job, squareup_Refusal_crossed_corners);

  job = good;
  job.corners.top_right = good.corners.bottom_left;
  job.corners.bottom_left = good.corners.top_right;
  expect_refused(job, squareup_Refusal_mirrored_corners);

  job = good;
  job.corners.top_left.x = NAN;
  expect_refused(job, squareup_Refusal_outside_photo);

  job = good;
  job.photo.pixels.size -= 1;
  expect_refused(job, squareup_Refusal_bad_photo);

  expect_refused(card_job(photo, 1200, 1), squareup_Refusal_too_little_detail);
}

static void test_the_largest_size_is_found_quickly_and_can_be_made(Job job) {
  clock_t start = clock();
  squareup_ReportOrRefusal offer = squareup_largest_size(&job.photo, &job.corners, &job.canvas, &job.options);
  clock_t found = clock();
  EXPECT(offer.kind == squareup_ReportOrRefusal_ok);

  job.options.long_side = offer.ok.size.width - 2 * job.options.bleed;
  squareup_Report report = run_accepted(&job);
  EXPECT(memcmp(&report, &offer.ok, sizeof report) == 0);

  // The search may take two seconds where the view takes half of one. A ratio holds on any machine.
  EXPECT(found - start < 4 * (clock() - found));
  free(job.view.data);

  job.options.long_side += 1;
  expect_refused(job, squareup_Refusal_too_little_detail);
}

static Job near_half_job(squareup_Photo photo) {
  Job job = card_job(photo, 65535, 1);
  job.options.part = (squareup_PartOrNone){.is_some = true, .value = {0, 450, 1200, 450}};
  return job;
}

static Job bleed_job(squareup_Photo photo) {
  Job job = card_job(photo, 65535, 1);
  job.options.part = (squareup_PartOrNone){.is_some = true, .value = {20, 20, 1160, 860}};
  job.options.bleed = 35;
  return job;
}

// The canvas fills the frame of a pincushion, whose least detailed spot is away from the view's rim.
static Job pincushion_job(squareup_Photo photo) {
  Job job = card_job(photo, 65535, 1);
  job.corners = (squareup_Corners){{30, 0}, {photo.width, 70}, {photo.width, photo.height}, {0, photo.height}};
  job.options.search_radius = 0;
  job.options.bowing = (squareup_F64OrNone){.is_some = true, .value = -0.1};
  return job;
}

static void test_threads_that_share_a_photo_get_the_same_view(squareup_Photo photo) {
  Job alone = card_job(photo, 800, 1), jobs[4];
  pthread_t threads[4];
  run_accepted(&alone);
  for (int i = 0; i < 4; i++) {
    jobs[i] = alone;
    EXPECT(pthread_create(&threads[i], NULL, run, &jobs[i]) == 0);
  }
  for (int i = 0; i < 4; i++) {
    EXPECT(pthread_join(threads[i], NULL) == 0);
    EXPECT(memcmp(jobs[i].view.data, alone.view.data, alone.view.size) == 0);
    free(jobs[i].view.data);
  }
  free(alone.view.data);
}

static void *run_on_one_thread(void *argument) {
  squareup_limit_threads(1);
  return run(argument);
}

static void test_one_thread_gives_the_same_view_as_all_of_them(squareup_Photo photo) {
  Job all = card_job(photo, 800, 1), one = all;
  pthread_t thread;
  squareup_Report report = run_accepted(&all);
  EXPECT(pthread_create(&thread, NULL, run_on_one_thread, &one) == 0);
  EXPECT(pthread_join(thread, NULL) == 0);
  EXPECT(one.result.kind == squareup_ReportOrRefusal_ok);
  EXPECT(memcmp(one.view.data, all.view.data, all.view.size) == 0);
  squareup_Spot spot = one.result.ok.least_detailed;
  EXPECT(spot.column == report.least_detailed.column && spot.row == report.least_detailed.row);
  EXPECT(spot.enlargement == report.least_detailed.enlargement);
  free(all.view.data);
  free(one.view.data);
}

static void test_a_flat_photo_stays_flat(int width, int height, int channels, int long_side) {
  size_t size = (size_t)width * height * channels;
  uint8_t *pixels = malloc(size);
  EXPECT(pixels);
  for (size_t i = 0; i < size; i++) pixels[i] = 255 - 80 * (i % channels);
  Job job = {
    .photo = {.pixels = {pixels, size}, .width = width, .height = height, .stride = width * channels, .channels = channels},
    .corners = {.top_left = {0, 0}, .top_right = {width, 0}, .bottom_right = {width, height}, .bottom_left = {0, height}},
    .canvas = {.width = width, .height = height},
    .options = {.long_side = long_side, .max_enlargement = 1000, .search_radius = 0},
  };
  run_accepted(&job);
  for (size_t i = 0; i < job.view.size; i++) EXPECT(job.view.data[i] == pixels[i % channels]);
  free(job.view.data);
  free(pixels);
}

int main(void) {
  squareup_Photo large = photograph(6000), small = photograph(1800);
  test_the_whole_card_comes_out_in_its_exact_colors(large, 4400);
  test_the_whole_card_comes_out_in_its_exact_colors(large, 1200);
  test_the_largest_size_is_found_quickly_and_can_be_made(card_job(large, 65535, 1));
  test_the_largest_size_is_found_quickly_and_can_be_made(near_half_job(large));
  test_the_largest_size_is_found_quickly_and_can_be_made(pincushion_job(large));
  test_the_largest_size_is_found_quickly_and_can_be_made(bleed_job(large));
  test_a_refusal_leaves_the_output_untouched(small);
  test_threads_that_share_a_photo_get_the_same_view(small);
  test_one_thread_gives_the_same_view_as_all_of_them(small);
  test_a_flat_photo_stays_flat(65535, 64, 4, 65535);
  test_a_flat_photo_stays_flat(64, 65535, 2, 30000);
  test_a_flat_photo_stays_flat(6000, 4000, 1, 1);
  test_a_flat_photo_stays_flat(1, 1, 3, 1000);
  free((void *)large.pixels.data);
  free((void *)small.pixels.data);
  puts("passed");
}
