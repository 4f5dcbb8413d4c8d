// Squares up 100 slightly soft shots of dot paintings at 6 megapixels, both unsaved and as JPEGs, and
// counts those that are refused or have a corner over 2 mm out.
#include <stdio.h>
#include <stdlib.h>
#include "jpeg.h"
#include "squareup.h"

enum { WIDTH = 3000, HEIGHT = 2000, VALUES = WIDTH * HEIGHT * 3, CANVAS_WIDTH = 1200, CANVAS_HEIGHT = 900 };

// Before shadows and a JPEG's marks were told from the edge, this many were missed. Three more may be.
enum { UNSAVED_MISSES = 6, JPEG_MISSES = 6, LEEWAY = 3 };

static const double GAMMA = 2.2, ZOOM = 0.75 * HEIGHT / CANVAS_HEIGHT, DISTANCE = 2400;
static const uint8_t FLOOR[3] = {140, 135, 125}, GROUND[3] = {28, 22, 20};
static const uint8_t BANDS[5][3] = {{245, 240, 225}, {225, 175, 70}, {190, 85, 45}, {225, 150, 140}, {120, 70, 40}};

// Returns a number from 0 to 1 that's fixed for each key.
static double hash(uint64_t key) {
  key *= 0x9E3779B97F4A7C15u;
  key = (key ^ key >> 30) * 0xBF58476D1CE4E5B9u;
  key = (key ^ key >> 27) * 0x94D049BB133111EBu;
  return (key >> 11) / 0x1p53;
}

static double between(double low, double high) {
  static uint64_t draws;
  return low + (high - low) * hash(++draws);
}

typedef squareup_Point Point;
typedef struct { double sin, cos; } Angle;

static Angle any_angle(double low, double high) {
  double radians = between(low, high) * M_PI / 180;
  return (Angle){sin(radians), cos(radians)};
}

static Point turned(Point p, Angle a) { return (Point){p.x * a.cos + p.y * a.sin, p.y * a.cos - p.x * a.sin}; }

// Lengths are in millimeters from the canvas's middle, but `blur` is in pixels.
typedef struct { Angle tilt, spin, rows, bands; double dot_size, band_width, blur; } Scene;

static Point seen_at(const Scene *s, double x, double y) {
  Point ray = {(x - WIDTH / 2) / (ZOOM * DISTANCE), (y - HEIGHT / 2) / (ZOOM * DISTANCE)};
  double depth = DISTANCE * s->tilt.cos / (s->tilt.cos + ray.y * s->tilt.sin);
  return turned((Point){ray.x * depth, ray.y * depth / s->tilt.cos}, s->spin);
}

// The reverse of `seen_at`.
static Point shown_at(const Scene *s, Point place) {
  Point p = turned(place, (Angle){-s->spin.sin, s->spin.cos});
  double scale = ZOOM * DISTANCE / (DISTANCE - p.y * s->tilt.sin);
  return (Point){WIDTH / 2 + p.x * scale, HEIGHT / 2 + p.y * s->tilt.cos * scale};
}

// Sets the color of a place, and returns how many levels its grain adds.
static int color_at(const Scene *s, Point p, const uint8_t **color) {
  if (fabs(p.x) > CANVAS_WIDTH / 2 || fabs(p.y) > CANVAS_HEIGHT / 2) {
    *color = FLOOR;
    return 9 * hash((uint64_t)(p.x / 2 + 5000) << 32 | (uint64_t)(p.y / 2 + 5000)) - 4.5;
  }

  double pitch = 1.35 * s->dot_size;
  Point q = turned(p, s->rows), dot = {pitch * round(q.x / pitch), pitch * round(q.y / pitch)};
  int band = (turned(dot, s->bands).x + 5000) / s->band_width;
  double dx = q.x - dot.x, dy = q.y - dot.y;
  *color = 4 * (dx * dx + dy * dy) < s->dot_size * s->dot_size ? BANDS[band % 5] : GROUND;
  return 0;
}

// Blurs along the rows or the columns. It wraps round at the frame, where there's only floor.
static void blur(float *to, const float *from, int stride, double sigma) {
  int reach = ceil(3 * sigma);
  memset(to, 0, VALUES * sizeof *to);
  for (int away = -reach; away <= reach; away++) {
    float weight = exp(-away * away / (2 * sigma * sigma)) / (sigma * sqrt(2 * M_PI));
    int shift = (away * stride + VALUES) % VALUES;
    for (int at = 0; at < VALUES - shift; at++) to[at] += weight * from[at + shift];
    for (int at = 0; at < shift; at++) to[VALUES - shift + at] += weight * from[at];
  }
}

static void shoot(const Scene *s, uint8_t *pixels) {
  static const Point samples[] = {{0.125, 0.375}, {0.375, 0.875}, {0.625, 0.125}, {0.875, 0.625}};
  static float light[VALUES], spread[VALUES], light_of[256];
  for (int value = 0; value < 256; value++) light_of[value] = pow(value / 255.0, GAMMA);
  memset(light, 0, sizeof light);
  for (int at = 0; at < WIDTH * HEIGHT; at++) {
    for (int i = 0; i < 4; i++) {
      const uint8_t *color;
      int grain = color_at(s, seen_at(s, at % WIDTH + samples[i].x, at / WIDTH + samples[i].y), &color);
      for (int c = 0; c < 3; c++) light[3 * at + c] += light_of[color[c] + grain] / 4;
    }
  }

  blur(spread, light, 3, s->blur), blur(light, spread, 3 * WIDTH, s->blur);
  for (int at = 0; at < VALUES; at++) pixels[at] = to_byte(255 * powf(light[at], 1 / GAMMA) + between(-3.5, 3.5));
}

static int is_missed(const uint8_t *pixels, const Point rough[4], const Point truth[4]) {
  squareup_Photo photo = {.pixels = {pixels, VALUES}, .width = WIDTH, .height = HEIGHT, .stride = WIDTH * 3, .channels = 3};
  squareup_Corners corners = {.top_left = rough[0], .top_right = rough[1], .bottom_right = rough[2], .bottom_left = rough[3]};
  squareup_Canvas canvas = {.width = CANVAS_WIDTH, .height = CANVAS_HEIGHT};
  squareup_Options options = {.long_side = 1000, .max_enlargement = 1, .search_radius = 30};
  static uint8_t view[1000 * 750 * 3];
  squareup_ReportOrRefusal result =
    squareup_square_up(&photo, &corners, &canvas, &options, (squareup_MutableBytes){view, sizeof view});
  if (result.kind == squareup_ReportOrRefusal_failed) return 1;

  squareup_Corners c = result.ok.outline.corners;
  Point found[] = {c.top_left, c.top_right, c.bottom_right, c.bottom_left};
  for (int i = 0; i < 4; i++) {
    if (hypot(found[i].x - truth[i].x, found[i].y - truth[i].y) > 2 * ZOOM) return 1;
  }
  return 0;
}

int main(void) {
  static uint8_t pixels[VALUES];
  int unsaved = 0, saved = 0;
  for (int shot = 0; shot < 100; shot++) {
    Scene s;
    s.tilt = any_angle(0, 25), s.spin = any_angle(-8, 8), s.rows = any_angle(0, 90), s.bands = any_angle(0, 180);
    s.dot_size = between(5, 10), s.band_width = between(20, 120), s.blur = between(2, 3.3);

    Point truth[4], rough[4];
    for (int i = 0; i < 4; i++) {
      truth[i] = shown_at(&s, (Point){(i == 1 || i == 2 ? 0.5 : -0.5) * CANVAS_WIDTH, (i < 2 ? -0.5 : 0.5) * CANVAS_HEIGHT});
      Angle way = any_angle(0, 360);
      double slip = between(0, 25);
      rough[i] = (Point){truth[i].x + slip * way.cos, truth[i].y + slip * way.sin};
    }

    shoot(&s, pixels);
    unsaved += is_missed(pixels, rough, truth);
    save_as_jpeg(pixels, WIDTH, HEIGHT, 92);
    saved += is_missed(pixels, rough, truth);
  }

  printf("missed %d unsaved shots and %d JPEGs\n", unsaved, saved);
  return unsaved > UNSAVED_MISSES + LEEWAY || saved > JPEG_MISSES + LEEWAY;
}
