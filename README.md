# squareup

Staff at an Aboriginal desert art center photograph canvases that are laid on the floor, for a catalog
that the artists approve. This library turns each of those photos into a straight-on view of the
painting. It corrects the perspective and the lens's bowing, samples finely enough to keep the dot
work, and refuses a shot that has too little detail.

The center's own C program keeps the files and the permissions. It passes in a photo, four rough corners
and the canvas's measurements. The library traces the canvas's edges, fills the program's buffer with
the view, and reports where the photo had the least detail. It opens no files and keeps nothing between
calls.

**No real photograph has been tried yet, and finding the edges is tested but not proved.** So look at
each view before it goes in the catalog. [LIMITS.md](LIMITS.md) says how to take the photo, and which
shots can be refused or cropped wrongly.

## Try it

These commands build the library and a small caller, draw a sample photo, and square it up:

    stet build --lib c squareup.stet -o dist/c
    cc -O2 -iquote dist/c hosts/c/square_ppm.c dist/c/squareup_rt.c dist/c/libsquareup.a -pthread -o dist/square_ppm
    cc -O2 hosts/c/make_sample.c -lm -o dist/make_sample
    dist/make_sample > dist/photo.ppm
    dist/square_ppm dist/photo.ppm dist/view.ppm 1200x900 900 1 25 350,100 1530,170 1580,1110 160,1010

That squares up a 1200 by 900 mm test card to 900 pixels wide, with no enlargement, from corners
that are within 25 pixels of the true ones. It writes the view to dist/view.ppm, and prints:

    view: 900 x 675
    corners: 336.2,100.4 1535.2,174.3 1576.4,1119.5 161.5,1016.5
    bowing: 0.075, with edges straight to 0.1 pixels
    least detail: at 337,101 in the photo, enlarged 0.94 times

## Call it

`squareup_square_up` does the main job. The photo is 8-bit sRGB, with sides of up to 65,535 pixels. Pass
the whole frame, with 15 pixels or so of floor all round the canvas. Name the corners as the painting
should hang. Corners that run counterclockwise are refused, since they would mirror it.

The options say how many pixels the view has along its longer side, the most that the photo may be
enlarged, and how many pixels a rough corner may be from the true one. Keep that search radius small.
With a radius of 0, the corners are taken as exact.

```c
#include "squareup.h"

squareup_Photo photo = {.pixels = {rgb, 1800 * 1200 * 3}, .width = 1800, .height = 1200,
                        .stride = 1800 * 3, .channels = 3};
squareup_Corners corners = {.top_left = {350, 100}, .top_right = {1530, 170},
                            .bottom_right = {1580, 1110}, .bottom_left = {160, 1010}};
squareup_Canvas canvas = {.width = 1200, .height = 900};
squareup_Options options = {.long_side = 900, .max_enlargement = 1, .search_radius = 25};

static uint8_t view[900 * 675 * 3];  // squareup_view_size(&canvas, 900) gives these sides.
squareup_ReportOrRefusal result =
  squareup_square_up(&photo, &corners, &canvas, &options, (squareup_MutableBytes){view, sizeof view});

if (result.kind == squareup_ReportOrRefusal_failed) {
  squareup_Text why = squareup_explain(&result.failed);
  printf("%.*s\n", (int)why.size, why.data);
  squareup_drop_Text(&why);
}
```

dist/c/squareup.h describes each field and refusal. Threads may call at the same time. A 24-megapixel
photo takes about half a second on four cores, and `squareup_limit_threads` caps how many it uses.
Running out of memory, or passing an output that overlaps the photo, aborts the program.

The library can also [show just a part](#showing-a-part) of the canvas, [leave a bleed](#leaving-a-bleed)
for the printer, and find [the largest size](#the-largest-size) that a shot allows. It does better if
you [give it the lens's bowing](#giving-the-lenss-bowing).

## What's proved

These hold for every input to `square_up`:
- A refusal leaves the output untouched, and crossed corners are always refused.
- A faulty request is refused for its first fault, in this order: the photo's layout, the sizes with
  the part and the bleed, the options, the output's size, a corner outside the photo, and corners that
  are crossed or mirrored. No other request is told that its corners are crossed or mirrored.
- A bleed that reaches past the canvas's measurements is refused.
- A bowing that you give is reported exactly, and the rules below are about the view that it makes.
- With a radius of 0, the corners are used as given. A request with none of those faults is then
  accepted if each pixel of the view is in the photo and is enlarged no more than allowed. If it's
  refused, the reason is true. With a larger radius, that holds once the edges have been found.
- With any bleed cut off, the view has the size that it would have with none, and its proportions
  match the measurements, or the part's, to the nearest pixel. Each pixel that's left is at exactly
  the same place in the photo as with no bleed.
- A part or a bleed doesn't change the corners, bowing and misfit that are reported.
- A pixel of the view has the photo's exact value if the photo is one flat color around it. That means
  the upright box in the photo round a patch that reaches one of the view's pixels each way, along both
  of the view's axes. The patch always reaches at least one of the photo's pixels along each, and
  farther where a steep shot shears them. That's 1.4 pixels if the axes meet at 45 degrees in the photo,
  2 at 30 degrees, and more as they close up.
- No index is out of range, and no whole number overflows.

These hold for every input to `largest_size`, where a size is asked for without its bleed:
- The size that's offered is accepted by `square_up`, with exactly the same report. It's the size that
  you asked for if that would be accepted. Otherwise it's smaller, and one more pixel is refused for
  too little detail. It isn't proved that every still larger size is refused too.
- If the size that you asked for has enough detail, you're never offered a smaller one.
- Asking for over 65,535 pixels of a valid photo is a bad size. Any other faulty request, or an edge
  that isn't found, gets the same refusal as from `square_up`.
- There are just two other refusals. `too_little_detail` means that the smallest view lacks detail.
  `outside_photo` means that the view leaves the photo at the smallest size, at a size with enough
  detail, or at one pixel more than such a size.

These are checked on every call, and it's proved that no view is written otherwise:
- No pixel of the view is mirrored, centered outside the photo, or enlarged more than allowed (to
  within a billionth), and none is enlarged more than the one that's reported.
- The same goes for where neighboring pixels' centers fall in the photo. They keep their clockwise
  order, and are no closer together than the reported enlargement implies (to within a millionth).
- With a radius, most of the points that were traced on each side lie between its corners. None of
  those is farther from the straight edge than 1% of the canvas's longer side (or 2 pixels).
- With a radius, no corner is moved farther than twice the radius, plus 2% of the longest side in the
  photo (or 4 pixels).

**It isn't proved that the edges are found, or that what's traced is the canvas's edge.** A view that
takes in a shadow, or cuts off some of the painting, can meet all of these rules.

**A pixel's color is proved only where the photo is flat.** The other rules are about where each pixel
is taken from. So how dot work comes out, and that a bleed leaves its colors alone, are only tested.

The proofs stop at the formulas that the claims share with the code. Those give a part's place on the
canvas, a pixel's place, size and enlargement in the photo, a traced point's distance from the view's
edge, and which side it's on. They're tested against a simulated camera that shares no code with the
library. The proofs also say nothing of a call that aborts.

## What's only tested

- The tests check that the edges are found, with their notches, tabs and borders. So the 1% limit on
  the real canvas, the misfit, and cropping at a wavy edge's average line are only tested.
- They check that the edge is told from drips, a shadow, a JPEG's marks, a joint and a line beyond the
  radius, that a border is told from the floor beside the frame, and how much blur an edge can take.
- They check that the bowing is estimated and the perspective solved, that no dot is lost and nothing is
  sharpened, and that the number of threads doesn't change the view.
- They check that a part shows the rectangle that was named, that a trimmed margin doesn't tint it, and
  that a part that's the whole canvas gives the same bytes as none.
- They check that a bleed shows what's round the part with no seam, and that a bleed of 0 changes no
  byte. They also limit how long finding the largest size takes.
- Each pixel of the view is assumed to draw on at least one of the photo's. That's only tested, and the
  call would abort if it were false.

The tests use simulated cameras, with noise, blur, JPEG compression, shadows, wavy edges, and marked,
speckled and spattered floors, at up to 24 megapixels.

## Showing a part

Name a rectangle in the measurements' unit, from the canvas's top left as it should hang. The corners
and the measurements are still the whole canvas's, and its edges are found and judged as with no part.

```c
squareup_Part painted = {.left = 12, .top = 12, .width = 1176, .height = 876};
options.part = (squareup_PartOrNone){.is_some = true, .value = painted};
squareup_ViewSizeOrRefusal size = squareup_part_view_size(&canvas, &painted, 900);  // 900 by 670
```

`long_side` then goes along the part's longer side. Only the part has to have enough detail, and only
it and the rough corners have to be in the photo, though a radius above 0 still needs all four edges.
One that's empty, reaches past the canvas or is too thin for a pixel is refused with `bad_size`.

**A part is placed only as well as the edges were found.** It's measured from them, and nothing looks
for the painted area itself. A wavy edge or a bowing that's estimated wrongly shifts it (see
[Hand-cut edges](LIMITS.md#hand-cut-edges)), and 1% of the canvas is a much larger share of a close-up. So give the bowing, trim
a little more than the margin, and look at the view. What's trimmed off doesn't tint the rim, unless
the photo's own pixels mix the two, or the view is enlarged and so interpolated between them.

**A part or a bleed that's close to a wavy edge can show floor.** Whether it's on the canvas goes by
the measurements, and the real edge can dip inside those by up to 1% of the longer side.

## Leaving a bleed

A bleed is that many more pixels on each of the view's four sides, for the printer to cut off. It
shows what's painted round the part, even a trimmed margin, and carries on the part's own rows and
columns with no seam. `long_side` still goes along the part alone.

```c
squareup_Part dots = {.left = 450, .top = 650, .width = 300, .height = 150};
options.part = (squareup_PartOrNone){.is_some = true, .value = dots};
options.long_side = 300;
options.bleed = 35;
squareup_ViewSizeOrRefusal size = squareup_bleed_view_size(&canvas, &dots, 300, 35);  // 370 by 220
```

The output and the reported size include the bleed, and a spot's column and row are counted from its
corner. It has to be in the photo and have enough detail, as the part does. An initializer that leaves
`bleed` out gives none.

**A bleed has to stay on the canvas,** since past it there's only floor. One that doesn't is refused
with `bad_size`, which `squareup_bleed_view_size` tells you with no photo. So a bleed needs a part, with
canvas to spare on all four sides, and the same 35 pixels take more of that in a smaller view. A
negative bleed is a bad size too, as is a side of over 2,147,483,647 pixels.

## The largest size

`squareup_largest_size` takes the same request with no output, and `long_side` as the most that you
want, up to 65,535 without the bleed. It returns the report that `squareup_square_up` will give at
the size to use, which includes the bleed.

```c
options.part = (squareup_PartOrNone){.is_some = true, .value = {450, 700, 300, 150}};  // A close-up.
options.long_side = 65535;
squareup_ReportOrRefusal offer = squareup_largest_size(&photo, &corners, &canvas, &options);
if (offer.kind == squareup_ReportOrRefusal_ok) {
  squareup_ViewSize size = offer.ok.size;
  options.long_side = (size.width > size.height ? size.width : size.height) - 2 * options.bleed;
  // Call squareup_square_up with size.width * size.height * photo.channels bytes of output.
}
```

If you're offered less than you asked for, one more pixel would have too little detail. If it's
leaving the photo that stops the view from being larger, you get `outside_photo` and not a smaller
size. If even the smallest view has too little detail, you get that view's refusal. With a bleed,
that's the smallest view whose bleed is on the canvas.

With a 24-megapixel photo and no enlargement, it takes about half a second on four cores. The time
goes with the pixels in the view that's offered, so allowing ten times the size can take half a minute.
A refusal measures the whole of the smallest view, so check a bleed that staff type: one of 20,000
pixels took 22 seconds to refuse, and the time grows with its square. An ordinary bleed round a part
that almost reaches the canvas's edge is as slow: 35 pixels with 1 mm to spare took 11 to 32 seconds.

## Giving the lens's bowing

Give the bowing whenever you know it, and above all for a long, narrow or hand-cut canvas. A photo
can't tell sides that bulge from a lens that bows, so an estimate can bend the painting with no sign
of it in `misfit`.

```c
options.bowing = (squareup_F64OrNone){.is_some = true, .value = 0.075};
```

It's used and reported exactly, even if it's 0, and no other is tried. The crop, the misfit, the 1%
limit and the enlargement all go by it. With a radius of 0 it's corrected too, between the corners
that you give. One that isn't a number from -0.25 to 0.25 is refused with `bad_options`. An
initializer that leaves it out, as in "Call it", gives none. If you fill in the options field by
field, start from `{0}`.

To learn it, photograph a canvas with truly straight sides, such as a stretched one, so that it fills
most of the frame. Square it up with a radius and no bowing, check that `outline.misfit` is under a
pixel, and keep `outline.bowing`. That number holds for whole frames from the same camera and lens at
the same zoom, so learn one for each zoom that you use.

## Trying those options

The sample caller from "Try it" takes the lens's bowing after the corners, and has a flag for each of
the other options. These commands trim off a margin of 12 mm, at 900 by 670 pixels, and make the largest
close-up of some dots on the near side, which is 346 by 173:

    corners="350,100 1530,170 1580,1110 160,1010"
    dist/square_ppm --part 12,12,1176,876 dist/photo.ppm dist/trimmed.ppm 1200x900 900 1 25 $corners
    dist/square_ppm --part 450,700,300,150 --largest dist/photo.ppm dist/close.ppm 1200x900 65535 1 25 $corners

This makes a close-up of 300 by 150 pixels with a bleed of 35, so the file is 370 by 220:

    dist/square_ppm --part 450,650,300,150 --bleed 35 dist/photo.ppm dist/page.ppm 1200x900 300 1 25 $corners

## Working on the library

`stet prove --thorough` proves the claims, and `stet test --thorough --scripts` runs the tests in about
20 minutes. slow/soft_dots.sh tries 100 soft dot paintings at 6 megapixels, and is run by hand.
[NOTES.md](NOTES.md) has the rules that must always hold.

- squareup.stet has the calls and their claims.
- src/refine.stet turns the rough corners into an outline, and src/edge.stet traces each of its sides.
- src/view.stet checks the view's detail, and fills it.
- Each module's tests are beside it, and the tests of whole shots are in tests/. Their simulated cameras
  and other helpers are in tests/helpers/.
- hosts/c/ has the sample caller and the tests in C.
