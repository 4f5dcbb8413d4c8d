// Squares up a binary PPM photo. A refused shot writes no file.
#include <stdio.h>
#include <stdlib.h>
#include <string.h>
#include "squareup.h"

static const char usage[] =
  "usage: square_ppm [--part LEFT,TOP,WIDTH,HEIGHT] [--bleed PIXELS] [--largest]\n"
  "                  PHOTO VIEW WIDTHxHEIGHT LONG_SIDE MAX_ENLARGEMENT RADIUS X,Y X,Y X,Y X,Y [BOWING]\n"
  "The corners are the painting's top left, top right, bottom right and bottom left.\n"
  "BOWING is the lens's, from -0.25 to 0.25. Without it, the bowing is estimated from the edges.\n"
  "--part shows just that rectangle of the canvas, in the unit of WIDTHxHEIGHT.\n"
  "--bleed adds that many pixels of what's round the part on each side. LONG_SIDE doesn't count them.\n"
  "--largest makes the view as large as the shot allows, up to LONG_SIDE.";

enum { REFUSED = 1, TROUBLE = 2 };

static _Noreturn void give_up(const char *what, const char *detail) {
  fprintf(stderr, "%s%s\n", what, detail);
  exit(TROUBLE);
}

static _Noreturn void refuse(const squareup_Refusal *reason) {
  squareup_Text words = squareup_explain(reason);
  fprintf(stderr, "refused: %.*s\n", (int)words.size, words.data);
  squareup_drop_Text(&words);
  exit(REFUSED);
}

static uint8_t *allocate(size_t size) {
  uint8_t *bytes = malloc(size);
  if (!bytes) give_up("out of memory", "");
  return bytes;
}

// Reads a number that's followed by `separator`, and moves `text` past both.
static double read_number(char **text, char separator) {
  char *end;
  double number = strtod(*text, &end);
  if (end == *text || *end != separator) give_up(usage, "");
  *text = end + 1;
  return number;
}

static int32_t read_integer(char **text, char separator) {
  double number = read_number(text, separator);
  if (!(number >= INT32_MIN && number <= INT32_MAX) || number != (int32_t)number) give_up(usage, "");
  return (int32_t)number;
}

static int32_t read_whole_number(char **text, char separator) {
  int32_t number = read_integer(text, separator);
  if (number < 0) give_up(usage, "");
  return number;
}

static squareup_Point read_point(char *text) {
  double x = read_number(&text, ',');
  return (squareup_Point){.x = x, .y = read_number(&text, '\0')};
}

static squareup_Part read_part(char *text) {
  squareup_Part part;
  part.left = read_whole_number(&text, ',');
  part.top = read_whole_number(&text, ',');
  part.width = read_whole_number(&text, ',');
  part.height = read_whole_number(&text, '\0');
  return part;
}

// Returns a PPM header's next number, which comments may come before, or 0 if there's none.
static int read_header_number(FILE *file) {
  char comment_mark[2];
  while (fscanf(file, " %1[#]%*[^\n]", comment_mark) == 1) {}
  int number;
  return fscanf(file, "%6d", &number) == 1 ? number : 0;
}

static squareup_Photo read_photo(const char *path) {
  FILE *file = fopen(path, "rb");
  if (!file) give_up("can't open ", path);
  if (fgetc(file) != 'P' || fgetc(file) != '6') give_up("not a binary PPM: ", path);
  int width = read_header_number(file);
  int height = read_header_number(file);
  if (width < 1 || height < 1 || read_header_number(file) != 255) give_up("not an 8-bit PPM: ", path);
  fgetc(file);

  size_t size = (size_t)width * height * 3;
  uint8_t *pixels = allocate(size);
  if (fread(pixels, 1, size, file) != size) give_up("can't read all of ", path);
  fclose(file);
  return (squareup_Photo){
    .pixels = {pixels, size}, .width = width, .height = height, .stride = width * 3, .channels = 3,
  };
}

static void write_view(const char *path, squareup_ViewSize size, squareup_MutableBytes view) {
  FILE *file = fopen(path, "wb");
  if (!file || fprintf(file, "P6\n%d %d\n255\n", size.width, size.height) < 0
      || fwrite(view.data, 1, view.size, file) != view.size || fclose(file) != 0) {
    give_up("can't write ", path);
  }
}

static void print_report(const squareup_Report *report) {
  squareup_Corners c = report->outline.corners;
  squareup_Spot spot = report->least_detailed;
  printf("view: %d x %d\n", report->size.width, report->size.height);
  printf("corners: %.1f,%.1f %.1f,%.1f %.1f,%.1f %.1f,%.1f\n", c.top_left.x, c.top_left.y, c.top_right.x,
         c.top_right.y, c.bottom_right.x, c.bottom_right.y, c.bottom_left.x, c.bottom_left.y);
  printf("bowing: %.3f, with edges straight to %.1f pixels\n", report->outline.bowing, report->outline.misfit);
  printf("least detail: at %.0f,%.0f in the photo, enlarged %.2f times\n", spot.in_photo.x, spot.in_photo.y,
         spot.enlargement);
  if (fflush(stdout) != 0 || ferror(stdout)) give_up("can't write the report", "");
}

int main(int argc, char **argv) {
  squareup_PartOrNone part = {0};
  int32_t bleed = 0;
  bool wants_largest = false;
  for (; argc > 2; argc--, argv++) {
    if (strcmp(argv[1], "--largest") == 0) {
      wants_largest = true;
    } else if (strcmp(argv[1], "--part") == 0) {
      part = (squareup_PartOrNone){.is_some = true, .value = read_part(argv[2])};
      argc--, argv++;
    } else if (strcmp(argv[1], "--bleed") == 0) {
      bleed = read_integer(&argv[2], '\0');
      argc--, argv++;
    } else {
      break;
    }
  }

  if (argc != 11 && argc != 12) give_up(usage, "");
  squareup_Canvas canvas;
  canvas.width = read_whole_number(&argv[3], 'x');
  canvas.height = read_whole_number(&argv[3], '\0');
  squareup_Options options = {
    .long_side = read_whole_number(&argv[4], '\0'),
    .max_enlargement = read_number(&argv[5], '\0'),
    .search_radius = read_number(&argv[6], '\0'),
    .part = part,
    .bleed = bleed,
  };
  if (argc == 12) options.bowing = (squareup_F64OrNone){.is_some = true, .value = read_number(&argv[11], '\0')};
  squareup_Corners corners = {
    .top_left = read_point(argv[7]),
    .top_right = read_point(argv[8]),
    .bottom_right = read_point(argv[9]),
    .bottom_left = read_point(argv[10]),
  };
  squareup_Photo photo = read_photo(argv[1]);

  if (wants_largest) {
    squareup_ReportOrRefusal offer = squareup_largest_size(&photo, &corners, &canvas, &options);
    if (offer.kind == squareup_ReportOrRefusal_failed) refuse(&offer.failed);
    squareup_ViewSize offered = offer.ok.size;
    options.long_side = (offered.width > offered.height ? offered.width : offered.height) - 2 * bleed;
  }

  squareup_Part shown = part.is_some ? part.value : (squareup_Part){.width = canvas.width, .height = canvas.height};
  squareup_ViewSizeOrRefusal size = squareup_bleed_view_size(&canvas, &shown, options.long_side, bleed);
  if (size.kind == squareup_ViewSizeOrRefusal_failed) refuse(&size.failed);
  size_t bytes = (size_t)size.ok.width * size.ok.height * photo.channels;
  squareup_MutableBytes view = {allocate(bytes), bytes};

  squareup_ReportOrRefusal report = squareup_square_up(&photo, &corners, &canvas, &options, view);
  if (report.kind == squareup_ReportOrRefusal_failed) refuse(&report.failed);

  write_view(argv[2], report.ok.size, view);
  print_report(&report.ok);
  free(view.data);
  free((void *)photo.pixels.data);
}
