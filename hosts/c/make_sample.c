// Writes a sample photo to standard output, as a PPM.
#include <stdio.h>
#include "scene.h"

enum { WIDTH = 1800, HEIGHT = 1200 };

int main(void) {
  uint8_t *pixels = shoot(WIDTH);
  printf("P6\n%d %d\n255\n", WIDTH, HEIGHT);
  size_t rows = fwrite(pixels, WIDTH * 3, HEIGHT, stdout);
  free(pixels);
  return rows != HEIGHT || fflush(stdout) != 0;
}
