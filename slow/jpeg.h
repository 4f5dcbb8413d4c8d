// What saving an RGB photo as a baseline JPEG does to it, with the standard tables and 4:2:0 color.
#include <math.h>
#include <stdint.h>
#include <string.h>

static const int LUMA_STEPS[64] = {
  16, 11, 10, 16, 24, 40, 51, 61, 12, 12, 14, 19, 26, 58, 60, 55,
  14, 13, 16, 24, 40, 57, 69, 56, 14, 17, 22, 29, 51, 87, 80, 62,
  18, 22, 37, 56, 68, 109, 103, 77, 24, 35, 55, 64, 81, 104, 113, 92,
  49, 64, 78, 87, 103, 121, 120, 101, 72, 92, 95, 98, 112, 100, 103, 99,
};

// The rest of this table is 99.
static const int CHROMA_STEPS[64] = {
  17, 18, 24, 47, [8] = 18, 21, 26, 66, [16] = 24, 26, 56, [24] = 47, 66,
};

static inline uint8_t to_byte(double value) { return value < 0 ? 0 : value > 255 ? 255 : value + 0.5; }

// Takes each row's cosine transform or its inverse, and makes that a column.
static void transform(double block[64], int is_inverse) {
  static double cosines[64];
  if (!cosines[0]) {
    for (int at = 0; at < 64; at++) {
      cosines[at] = (at < 8 ? sqrt(0.125) : 0.5) * cos((2 * (at % 8) + 1) * (at / 8) * M_PI / 16);
    }
  }

  double turned[64] = {0};
  for (int row = 0; row < 8; row++) {
    for (int to = 0; to < 8; to++) {
      for (int from = 0; from < 8; from++) {
        turned[8 * to + row] += cosines[is_inverse ? 8 * from + to : 8 * to + from] * block[8 * row + from];
      }
    }
  }
  memcpy(block, turned, sizeof turned);
}

static void quantize(double block[64], const int steps[64], int quality) {
  transform(block, 0), transform(block, 0);
  for (int at = 0; at < 64; at++) {
    int step = ((steps[at] ? steps[at] : 99) * (200 - 2 * quality) + 50) / 100;
    if (step < 1) step = 1;
    block[at] = round(block[at] / step) * step;
  }
  transform(block, 1), transform(block, 1);
}

// Leaves any pixels that are past the last whole square of 16 as they were.
static void save_as_jpeg(uint8_t *pixels, int width, int height, int quality) {
  for (int top = 0; top + 16 <= height; top += 16) {
    for (int left = 0; left + 16 <= width; left += 16) {
      double luma[4][64], blue[64] = {0}, red[64] = {0};
      for (int at = 0; at < 256; at++) {
        int x = at % 16, y = at / 16;
        uint8_t *p = pixels + 3 * ((top + y) * width + left + x);
        double gray = 0.299 * p[0] + 0.587 * p[1] + 0.114 * p[2];
        luma[y / 8 * 2 + x / 8][y % 8 * 8 + x % 8] = round(gray) - 128;
        blue[y / 2 * 8 + x / 2] += (p[2] - gray) / 1.772 / 4;
        red[y / 2 * 8 + x / 2] += (p[0] - gray) / 1.402 / 4;
      }

      for (int block = 0; block < 4; block++) quantize(luma[block], LUMA_STEPS, quality);
      quantize(blue, CHROMA_STEPS, quality), quantize(red, CHROMA_STEPS, quality);
      for (int at = 0; at < 256; at++) {
        int x = at % 16, y = at / 16;
        uint8_t *p = pixels + 3 * ((top + y) * width + left + x);
        double gray = round(luma[y / 8 * 2 + x / 8][y % 8 * 8 + x % 8]) + 128;
        double b = round(blue[y / 2 * 8 + x / 2]), r = round(red[y / 2 * 8 + x / 2]);
        p[0] = to_byte(gray + 1.402 * r);
        p[1] = to_byte(gray - 0.344136 * b - 0.714136 * r);
        p[2] = to_byte(gray + 1.772 * b);
      }
    }
  }
}
