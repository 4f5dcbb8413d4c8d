# squareup

A library for C that turns a photograph of a canvas on the floor into a straight-on view of the
painting. Give it the photo, four rough corners and the canvas's measurements. It traces the four
edges, estimates lens bowing from their curvature unless you give it, solves the perspective, fills
your buffer, and reports where the photo had the least detail. It can show just a part of the canvas,
with a bleed for the printer, and find the largest size that a shot allows. It opens no files and
keeps nothing between calls.

## Try it

    stet build --lib c squareup.stet -o dist/c
    cc -O2 -iquote dist/c hosts/c/square_ppm.c dist/c/squareup_rt.c dist/c/libsquareup.a -pthread -o dist/square_ppm
    cc -O2 hosts/c/make_sample.c -lm -o dist/make_sample
    dist/make_sample > dist/photo.ppm
    dist/square_ppm dist/photo.ppm dist/view.ppm 1200x900 900 1 25 350,100 1530,170 1580,1110 160,1010

That squares up a 1200 by 900 mm test card to 900 pixels wide, with no enlargement, from corners
that are within 25 pixels of the true ones. It prints:

    view: 900 x 675
    corners: 336.2,100.4 1535.2,174.3 1576.4,1119.5 161.5,1016.5
    bowing: 0.075, with edges straight to 0.1 pixels
    least detail: at 337,101 in the photo, enlarged 0.94 times

To give the lens's bowing, add it after the corners. These trim off a margin of 12 mm, at 900 by 670
pixels, and make the largest close-up of some dots on the near side, which is 346 by 173:

    corners="350,100 1530,170 1580,1110 160,1010"
    dist/square_ppm --part 12,12,1176,876 dist/photo.ppm dist/trimmed.ppm 1200x900 900 1 25 $corners
    dist/square_ppm --part 450,700,300,150 --largest dist/photo.ppm dist/close.ppm 1200x900 65535 1 25 $corners

This makes a close-up of 300 by 150 pixels with a bleed of 35, so the file is 370 by 220:

    dist/square_ppm --part 450,650,300,150 --bleed 35 dist/photo.ppm dist/page.ppm 1200x900 300 1 25 $corners

## Call it

```c
#include "squareup.h"

squareup_Photo photo = {.pixels = {rgb, 1800 * 1200 * 3}, .width = 1800, .height = 1200,
                        .stride = 1800 * 3, .channels = 3};
squareup_Corners corners = {.top_left = {350, 100}, .top_right = {1530, 170},
                            .bottom_right = {1580, 1110}, .bottom_left = {160, 1010}};
squareup_Canvas canvas = {.width = 1200, .height = 900};
squareup_Options options = {.long_side = 900, .max_enlargement = 1, .search_radius = 25};

static uint8_t view[900 * 675 * 3];  // squareup_view_size(&canvas, 900) gives these sides.
squareup_ReportOrRefusal result =
  squareup_square_up(&photo, &corners, &canvas, &options, (squareup_MutableBytes){view, sizeof view});

if (result.kind == squareup_ReportOrRefusal_failed) {
  squareup_Text why = squareup_explain(&result.failed);
  printf("%.*s\n", (int)why.size, why.data);
  squareup_drop_Text(&why);
}
```

dist/c/squareup.h describes each field and refusal. Threads may call at the same time. A 24-megapixel
photo takes about half a second on four cores, and `squareup_limit_threads` caps how many it uses.
Running out of memory, or passing an output that overlaps the photo, aborts the program.

## Showing a part

Name a rectangle in the measurements' unit, from the canvas's top left as it should hang. The corners
and the measurements are still the whole canvas's, and its edges are found and judged as with no part.

```c
squareup_Part painted = {.left = 12, .top = 12, .width = 1176, .height = 876};
options.part = (squareup_PartOrNone){.is_some = true, .value = painted};
squareup_ViewSizeOrRefusal size = squareup_part_view_size(&canvas, &painted, 900);  // 900 by 670
```

`long_side` then goes along the part's longer side. Only the part has to have enough detail, and only
it and the rough corners have to be in the photo, though a radius above 0 still needs all four edges.
One that's empty, reaches past the canvas or is too thin for a pixel is refused with `bad_size`.

**A part is placed only as well as the edges were found.** It's measured from them, and nothing looks
for the painted area itself. A wavy edge or a bowing that's estimated wrongly shifts it (see
"Hand-cut edges"), and 1% of the canvas is a much larger share of a close-up. So give the bowing, trim
a little more than the margin, and look at the view. What's trimmed off doesn't tint the rim, unless
the photo's own pixels mix the two, or the view is enlarged and so interpolated between them.

**A part or a bleed that's close to a wavy edge can show floor.** Whether it's on the canvas goes by
the measurements, and the real edge can dip inside those by up to 1% of the longer side.

## Leaving a bleed

A bleed is that many more pixels on each of the view's four sides, for the printer to cut off. It
shows what's painted round the part, even a trimmed margin, and carries on the part's own rows and
columns with no seam. `long_side` still goes along the part alone.

```c
squareup_Part dots = {.left = 450, .top = 650, .width = 300, .height = 150};
options.part = (squareup_PartOrNone){.is_some = true, .value = dots};
options.long_side = 300;
options.bleed = 35;
squareup_ViewSizeOrRefusal size = squareup_bleed_view_size(&canvas, &dots, 300, 35);  // 370 by 220
```

The output and the reported size include the bleed, and a spot's column and row are counted from its
corner. It has to be in the photo and have enough detail, as the part does. An initializer that leaves
`bleed` out gives none.

**A bleed has to stay on the canvas,** since past it there's only floor. One that doesn't is refused
with `bad_size`, which `squareup_bleed_view_size` tells you with no photo. So a bleed needs a part, with
canvas to spare on all four sides, and the same 35 pixels take more of that in a smaller view. A
negative bleed is a bad size too, as is a side of over 2,147,483,647 pixels.

## The largest size

`squareup_largest_size` takes the same request with no output, and `long_side` as the most that you
want, up to 65,535 without the bleed. It returns the report that `squareup_square_up` will give at
the size to use, which includes the bleed.

```c
options.part = (squareup_PartOrNone){.is_some = true, .value = {450, 700, 300, 150}};  // A close-up.
options.long_side = 65535;
squareup_ReportOrRefusal offer = squareup_largest_size(&photo, &corners, &canvas, &options);
if (offer.kind == squareup_ReportOrRefusal_ok) {
  squareup_ViewSize size = offer.ok.size;
  options.long_side = (size.width > size.height ? size.width : size.height) - 2 * options.bleed;
  // Call squareup_square_up with size.width * size.height * photo.channels bytes of output.
}
```

If you're offered less than you asked for, one more pixel would have too little detail. If it's
leaving the photo that stops the view from being larger, you get `outside_photo` and not a smaller
size. If even the smallest view has too little detail, you get that view's refusal. With a bleed,
that's the smallest view whose bleed is on the canvas.

With a 24-megapixel photo and no enlargement, it takes about half a second on four cores. The time
goes with the pixels in the view that's offered, so allowing ten times the size can take half a minute.
A refusal measures the whole of the smallest view, so check a bleed that staff type: one of 20,000
pixels took 22 seconds to refuse, and the time grows with its square. An ordinary bleed round a part
that almost reaches the canvas's edge is as slow: 35 pixels with 1 mm to spare took 11 to 32 seconds.

## Giving the lens's bowing

Give the bowing whenever you know it, and above all for a long, narrow or hand-cut canvas. A photo
can't tell sides that bulge from a lens that bows, so an estimate can bend the painting with no sign
of it in `misfit`.

```c
options.bowing = (squareup_F64OrNone){.is_some = true, .value = 0.075};
```

It's used and reported exactly, even if it's 0, and no other is tried. The crop, the misfit, the 1%
limit and the enlargement all go by it. With a radius of 0 it's corrected too, between the corners
that you give. One that isn't a number from -0.25 to 0.25 is refused with `bad_options`. An
initializer that leaves it out, as in "Call it", gives none. If you fill in the options field by
field, start from `{0}`.

To learn it, photograph a canvas with truly straight sides, such as a stretched one, so that it fills
most of the frame. Square it up with a radius and no bowing, check that `outline.misfit` is under a
pixel, and keep `outline.bowing`. That number holds for whole frames from the same camera and lens at
the same zoom, so learn one for each zoom that you use.

## Taking the photo

- Pass the whole frame, since the lens is taken to be centered on it, and leave 15 pixels or so of
  floor all round the canvas. A side that's within a few pixels of the frame, or past it, is refused
  with `edge_not_found`, within the limits under "Borders at the frame".
- Name the corners as the painting should hang. The width is from the top left to the top right.
  Measurements that are swapped aren't refused, and stretch the painting.
- Keep `search_radius` small. The edge is the **outermost** line within it, so that a painted border
  is kept. A mat's rim, a short joint or a hard shadow can be taken for the edge (see below), and
  so can a painted line if the true edge matches the floor. Show `outline.corners`, and look at the view.
  On a spattered floor, a radius of over a tenth of the longer side can get a good shot refused.
- Shoot a stretched canvas from above. In a tilted shot its near side shows, and **can count as
  painting**, as a border does.
- Focus on the canvas. A plain edge can take a blur of about 0.4% of the longer side (as a standard
  deviation) before it may be refused. **With dots at the edges, keep it under 0.1%,** and under 7% of
  the distance between the dots' centers, which is 0.7 mm for dots 10 mm apart. Past that, blurred dots
  can pass for floor, so a shot may be refused, or cropped short with no warning:
  - Up to an eighth of that distance, about 1 simulated shot in 30 was refused or just over 2 mm
    out. It was 1 in 10, and up to 5 mm, where a row of dots ran right along the edge.
  - At 0.1 to 0.2%, with dots 5 to 10 mm across, about 1 in 100 was refused and 1 in 20 over 2 mm out.
  - Past a fifth of that distance, or past 0.2%, about half were refused or over 2 mm out. That has
    cost up to 1.1%.
- A corner is never moved more than twice the radius, plus 2% of the longest side (or 4 pixels, if
  that's more). If the edges meet farther off, the shot is refused with `edge_not_found`.
- If an edge isn't found, use a plainer floor of another color, or give exact corners and a radius
  of 0. Bowing is then corrected only if you give it.

## Telling the edge from other lines

Where a photo can't settle which line is the edge, these rules decide. Past their limits a shot can
be **cropped at the wrong line, with a small misfit**. Levels are of 255, in each channel. Pixels are
for a canvas about 1,200 pixels long, and at 24 megapixels are two to four times as many, except for
a JPEG's blocks and the 3 beyond the radius.
- **A shadow that fades is floor.** That's a gentle darkening, in the floor's own hue, over 10 pixels
  or more. Allow 15 if the photo is soft, or the shadow fades unevenly or takes over half the light.
  A harder shadow can count as a border. A border of just the color of the shadow beside it can be
  cut off with it, and dots at a shaded edge can cost it up to 4 pixels. In a soft photo, a border
  that's a little darker than the floor can pass for a shadow if it's under about 10 pixels wide.
- **A JPEG's marks are floor.** They're changes of up to 16 levels, within 16 pixels or so of bolder
  paint, that don't make the same step all along the side. A border that's as faint and as narrow can
  be lost among them. From quality 85 up, a shot is cropped about as well as before it was saved.
  Below that it may be refused, and from 75 down, vivid dots have put a corner up to 5 pixels out.
  Under 75, rows of dots that line up with the photo's can tint the floor all along a side. That passes
  for a border, and has let in up to 11 pixels of floor.
- **A line beyond the radius gives way to one within it.** That's a line that's over 3 pixels beyond
  the radius at both ends of a side, since an edge can bow or wave between them. So if your corners
  are farther inside the true ones than that, a border can be cut off as a mat would be. A line that's
  within about 15 pixels of the canvas can still get the shot refused, or cost soft dots a few pixels.
- **A line that carries on past both corners is floor.** It has to be straight, look much the same
  there, and pass your corners by 1.25 times the radius plus 25 pixels, or about 65 at a radius of 30.
  If the frame is nearer than the radius at both ends, it has to reach that, be under 6 pixels wide,
  and have much the same floor on both sides. A joint that touches the canvas can shift the crop by up
  to the 1%, or take a border with it if that's within about 15 levels of the floor's color.
- **A border is judged along its whole side.** On a speckled floor, a smooth one is usually kept if
  its color is outside the speckle's range. If it's fainter, the shot is refused, since the speckle
  stops short of the edge that was found. But a border can be cut off if it's within about 8 levels
  of a floor that's plain or lightly speckled, or of any floor in a blurred photo. On a clean floor,
  4 levels are enough. One that's near the speckle's range can also be cut off if it's under 5 pixels
  wide, or as grainy as the floor. Coarse speckle, such as 3 mm at 24 megapixels, often gets a shot
  refused whatever its border.

These good shots are known to go wrong, and REVIEWS.md gives a case of each:
- **A narrow, striped canvas** can lose its end, with no warning, if the radius is over half its
  width. One of 1500 by 66 mm lost 40 mm with a radius of 45, and nothing with 30.
- **A faint, sharp pattern on the floor,** such as squares a few levels apart, can get a shot refused
  or bend the view.
- **Diagonal tiles** can get even a straight canvas refused. A smaller radius helps.
- **A second dot painting** within about 90 pixels can get that side refused, even with a small radius.

## Borders at the frame

With no floor beside it, a painted border looks like a strip of floor. With a radius above 0, these
rules tell them apart:
- **Floor goes on round a corner.** A side is refused if the next side's floor stops at their corner,
  and something else runs from the side to the frame. It's also refused if that strip is dotted over
  a tenth of its area, and three times as thickly as another side's. So a border can still be cut off
  if it's within about 24 levels of the floor's color, or has fewer dots than that, or fades outward
  like a shadow. About 1 in 100 simulated borders that left the frame at a slant was cut off too. A
  floor that changes color just at a corner, close to the frame, can get a good shot refused.
- **With no floor at all, your corners decide.** The shot is refused if all four are within the radius
  of the photo's own, and are under three fifths as far from those as the corners that were found.
  So if you point at the inside of the border, it's cut off. And with a narrow floor, point at the
  canvas and not the frame. Such a shot is still accepted if what was found fits the measurements
  four times as well as the whole photo does, but that can't help a square canvas.

## Dots on the floor's color

Where a border or a patch at the edge has a ground of the floor's color, only its dots show the
canvas. The rule is that **what's dotted more thickly than the floor is paint, and its outermost dots
are the edge.** So the bare ground outside them, usually 2 or 3 mm, is cut off. The limits are:
- It takes at least 8 dots together, about three times as thick as the drips on the floor beside that
  side. Even on a clean floor they should be within 2% of the side's length of each other. Fewer or
  sparser dots are drips, so such a border is **cut off**, and such a patch is a notch.
- A border has to run along most of its side. Shorter dot work that juts out from a plain edge can be
  passed over as a splash on the floor.
- A patch whose dots start more than 1% in from the edge is a notch, and so is one with no dots.
- Drips beside a dotted border can get the shot refused. With 1,000 to the square meter, that was
  about 1 simulated shot in 20 for dots 10 mm apart, and over half for dots 15 mm apart. In about 1 in
  100 they shifted the crop by a few millimeters instead, within the 1%.
- Dots that are over 1.4% of the longer side apart need more floor outside them than that spacing.
- Spatter that's much thicker along the canvas than farther out can pass for a border. So can a floor
  with close, even rows of dots, if little of it is in the photo.
- A notch or a tab in a dotted border can be missed if it's narrower than about 5% of its side.

## Hand-cut edges

A wavy side is cropped at the average line of its whole visible length. `misfit` is how far the
worst side is from that line, as a root mean square in the photo's pixels. Waves of up to 0.6% of a
side's length either way, within the search radius, are accepted, apart from the cases below. If the
view's edge would anywhere be farther from the canvas's than 1% of the longer side (or 2 pixels, if
that's more), the shot is refused with `edge_not_found`, which names the side. With a radius of 0,
none of this is checked.

A photo can't always tell a wave from something else, so there are limits:
- **Stones.** What juts from an edge abruptly, and in other colors than the edge beside it, is taken
  for a stone, and hides that part of the edge. All else is canvas. So a tab of another color, or one
  with a painted line along its base, can be cut off. A stone of the edge's own color, or a stone,
  crack or floorboard joint that blends into the edge, counts as part of it. That can shift the crop,
  even past the 1%, or get the shot refused. On floors with slanting cracks or boards, from a quarter to
  three quarters of wavy canvases were refused. A stone on a wavy corner can get one refused too, since
  a slope is taken to go on under it.
- **Notches and tabs.** Where no edge was traced, a notch that's 2% of the longer side wide, or a tab
  that's 3% wide, is looked for however far past the radius it goes. A notch is known by the floor's
  color, and a tab by the edge's colors along its flanks. About 1 simulated tab in 100 still passed for
  a stone, mostly in soft photos of fine dots, where a stone can also pass for a tab. Drips that lie in
  a notch hid about 1 in 200 of those that were 3% wide.
- **Drips.** Paint with floor all round it is passed over, unless it's dot work (above). So is whatever juts abruptly from a smooth
  edge, in any color, if it's under 3% of the longer side wide and 1% high, or 2% wide and 1.4% high.
  A larger heap of drips, or one on a corner, can count as canvas and get the shot refused. With 1,000
  drips to the square meter, about 1 simulated shot in 70 was refused for that. It was 1 in 10 for a
  900 mm square whose waves were all at the 0.6%. Drips can also hide an edge's worst place, and a few
  shots in a thousand that were near the limit were accepted at up to 1.02%.
- **Rare misses.** Near the limit, about 1.1% has been accepted on boards and in blurred shots.
- **Bowing that isn't given.** Whatever curve the four sides share is taken for the lens's, so a wave
  as long as its side can bend the view. With waves of up to 0.6%, the inside of the painting has
  shifted by 1% of its length at 1200 by 900 mm, 3% at 1500 by 300 and 8% at 1500 by 60. If the bend
  puts a side past the 1%, other amounts are tried, from none to a quarter more. Rarely, such waves
  and a lens that does bow are refused even within the 0.6%.
- **Small features.** A bump or a dent can be missed if it's narrower than about 2% of its side, or
  7% if it's steeper than 45 degrees. On a side that's mostly one smooth curve, so can one that's
  both shorter than an eighth of the side and within 0.6% of that curve. These widths are for a side
  of 640 pixels or more, and are larger shares of a smaller one.

## What's proved

For every input to `square_up`:
- A refusal leaves the output untouched, and crossed corners are always refused.
- A faulty request is refused for its first fault, in this order: the photo's layout, the sizes with
  the part and the bleed, the options, the output's size, a corner outside the photo, and corners that
  are crossed or mirrored. No other request is told that its corners are crossed or mirrored.
- A bleed that reaches past the canvas's measurements is refused.
- A bowing that you give is reported exactly, and the rules below are about the view that it makes.
- With a radius of 0, the corners are used as given. A request with none of those faults is then
  accepted if each pixel of the view is in the photo and is enlarged no more than allowed. If it's
  refused, the reason is true. With a larger radius, that holds once the edges have been found.
- With any bleed cut off, the view has the size that it would have with none, and its proportions
  match the measurements, or the part's, to the nearest pixel. Each pixel that's left is at exactly
  the same place in the photo as with no bleed.
- A part or a bleed doesn't change the corners, bowing and misfit that are reported.
- A pixel of the view has the photo's exact value if the photo is one flat color around it. That means
  the upright box in the photo that reaches one of the view's pixels each way, or about one of the
  photo's where it's enlarged.
- No index is out of range, and no whole number overflows.

For every input to `largest_size`, where a size is asked for without its bleed:
- The size that's offered is accepted by `square_up`, with exactly the same report. It's the size that
  you asked for if that would be accepted. Otherwise it's smaller, and one more pixel is refused for
  too little detail. It isn't proved that every still larger size is refused too.
- If the size that you asked for has enough detail, you're never offered a smaller one.
- Asking for over 65,535 pixels of a valid photo is a bad size. Any other faulty request, or an edge
  that isn't found, gets the same refusal as from `square_up`.
- There are just two other refusals. `too_little_detail` means that the smallest view lacks detail.
  `outside_photo` means that the view leaves the photo at the smallest size, at a size with enough
  detail, or at one pixel more than such a size.

These are checked on every call, and it's proved that no view is written otherwise:
- No pixel of the view is mirrored, centered outside the photo, or enlarged more than allowed (to
  within a billionth), and none is enlarged more than the one that's reported.
- The same goes for where neighboring pixels' centers fall in the photo. They keep their clockwise
  order, and are no closer together than the reported enlargement implies (to within a millionth).
- With a radius, most of the points that were traced on each side lie between its corners. None of
  those is farther from the straight edge than 1% of the canvas's longer side (or 2 pixels).
- With a radius, no corner is moved farther than "Taking the photo" says.

**It isn't proved that the edges are found, or that what's traced is the canvas's edge.** A view that
takes in a shadow, or cuts off some of the painting, can meet all of these rules. REVIEWS.md has cases.

**A pixel's color is proved only where the photo is flat.** The other rules are about where each pixel
is taken from. So how dot work comes out, and that a bleed leaves its colors alone, are only tested.

The proofs stop at the formulas that the claims share with the code. Those give a part's place on the
canvas, a pixel's place, size and enlargement in the photo, a traced point's distance from the view's
edge, and which side it's on. They're tested against a simulated camera that shares no code with the
library. The proofs also say nothing of a call that aborts.

## What's only tested

That a part shows the rectangle that was named, that a trimmed margin doesn't tint it, and that a part
that's the whole canvas gives the same bytes as none. That a bleed shows what's round the part, with
no seam, and that one of 0 changes no byte. How long finding the largest size takes.

Finding the edges, notches, tabs and borders, and so the 1% limit on the real canvas and the misfit.
Telling dots from drips, and a border from the floor beside the frame. Telling the edge from a
shadow, a JPEG's marks, a joint or a line beyond the radius, and how much blur it can take. That the crop is at the average line for
a given bowing. Estimating the bowing, solving the perspective, that no dot is lost, that nothing is
sharpened, and that the number of threads doesn't change the view. So is the assumption that each
pixel of the view draws on at least one of the photo's, which would abort the call if it were false.
The tests use simulated cameras, with noise, blur, JPEG compression, shadows, wavy edges, and marked,
speckled and spattered floors, at up to 24 megapixels. slow/soft_dots.sh tries 100 soft dot paintings
at 6 megapixels, and is run by hand. **No real photograph has been tried.**
