// A made-up photo of a dotted test card, 1200 by 900 mm, on a stained and speckled floor. Its lens
// follows a polynomial, which isn't the model that the library fits.
#include <math.h>
#include <stdint.h>
#include <stdlib.h>

enum { CARD_WIDTH = 1200, CARD_HEIGHT = 900, BORDER = 9, DOT_SPACING = 12, DOT_RADIUS = 4 };

typedef struct { uint8_t channels[3]; } Color;
typedef struct { double x, y; } Place;

static const Color BORDER_COLOR = {{120, 50, 30}};
static const Color GROUND_COLOR = {{28, 22, 20}};
static const Color PATCH_COLOR = {{203, 141, 47}};
static const Color DOT_COLORS[] = {{{245, 240, 225}}, {{225, 175, 70}}, {{190, 85, 45}}};

// There's a plain patch toward the top left, so that a mirrored or turned view shows.
static inline int is_in_patch(Place p, double margin) {
  return fabs(p.x - 240) < 120 + margin && fabs(p.y - 180) < 60 + margin;
}

// The middle of the nearest dot's cell.
static inline Place dot_near(Place p) {
  return (Place){DOT_SPACING * (floor(p.x / DOT_SPACING) + 0.5), DOT_SPACING * (floor(p.y / DOT_SPACING) + 0.5)};
}

static inline int has_dot(Place dot) {
  return fabs(dot.x - CARD_WIDTH / 2) < CARD_WIDTH / 2 - DOT_SPACING
      && fabs(dot.y - CARD_HEIGHT / 2) < CARD_HEIGHT / 2 - DOT_SPACING && !is_in_patch(dot, 0);
}

static inline Color dot_color(Place dot) { return DOT_COLORS[(int)((dot.x + dot.y) / 96) % 3]; }

// A number from 0 to 255 that's fixed for each square of the floor.
static inline int grain(double x, double y) {
  uint32_t hash = (uint32_t)(int)floor(x) * 0x9E3779B1u ^ (uint32_t)(int)floor(y) * 0x85EBCA6Bu;
  return (hash ^ hash >> 15) * 0xC2B2AE35u >> 24;
}

static inline Color color_at(Place p) {
  double inset = fmin(fmin(p.x, CARD_WIDTH - p.x), fmin(p.y, CARD_HEIGHT - p.y));
  if (inset < 0) {
    if (grain(p.y / 4, p.x / 4) < 3) return DOT_COLORS[0];  // A drip of paint.
    int gray = 130 + 15 * sin(p.x / 70) * cos(p.y / 90) + grain(p.x / 1.5, p.y / 1.5) / 12;
    return (Color){{gray + 6, gray, gray - 8}};
  }
  if (inset < BORDER) return BORDER_COLOR;
  if (is_in_patch(p, 0)) return PATCH_COLOR;

  Place dot = dot_near(p);
  double dx = p.x - dot.x, dy = p.y - dot.y;
  return has_dot(dot) && dx * dx + dy * dy < DOT_RADIUS * DOT_RADIUS ? dot_color(dot) : GROUND_COLOR;
}

// Returns the place on the floor that a point shows, in a photo of 3 by 2 that's `width` wide.
static inline Place seen_at(double x, double y, int width) {
  const double tilt = 0.3, spin = 0.07, distance = 1500, bowing = 0.08, focal_length = 0.95;
  double dx = x / width - 0.5, dy = y / width - 1.0 / 3;
  double spread = (1 + bowing * (dx * dx + dy * dy) / (0.25 + 1.0 / 9)) / focal_length;
  double depth = distance / (1 + dy * spread * tan(tilt));
  double across = dx * spread * depth, down = dy * spread * depth / cos(tilt) + 35;
  return (Place){across * cos(spin) + down * sin(spin) + CARD_WIDTH / 2,
                 down * cos(spin) - across * sin(spin) + CARD_HEIGHT / 2};
}

// The reverse of `seen_at`.
static inline Place shown_at(Place p, int width) {
  Place point = {width / 2.0, width / 3.0};
  for (int pass = 0; pass < 200; pass++) {
    Place seen = seen_at(point.x, point.y, width);
    point.x += (p.x - seen.x) * width / 4000;
    point.y += (p.y - seen.y) * width / 4000;
  }
  return point;
}

// Returns an RGB photo that's `width` by two thirds of that, and slightly soft. The caller frees it.
static inline uint8_t *shoot(int width) {
  static const Place samples[] = {{-0.25, 0.25}, {0.25, 1.25}, {0.75, -0.25}, {1.25, 0.75}};
  int height = width * 2 / 3;
  uint8_t *pixels = malloc((size_t)width * height * 3), *next = pixels;
  if (!pixels) abort();
  for (int y = 0; y < height; y++) {
    for (int x = 0; x < width; x++) {
      int sums[3] = {0};
      for (int i = 0; i < 4; i++) {
        Color color = color_at(seen_at(x + samples[i].x, y + samples[i].y, width));
        for (int c = 0; c < 3; c++) sums[c] += color.channels[c];
      }
      for (int c = 0; c < 3; c++) *next++ = (sums[c] + 2) / 4;
    }
  }
  return pixels;
}
