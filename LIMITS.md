# Limits of finding the edges

With a search radius above 0, the library has to tell the canvas from the floor by how they look. This
page says how to take a photo that makes that easy, and where the library can refuse a good shot or crop
it wrongly. The figures all come from simulated photos. [README.md](README.md) says how to call the
library, and gives the limits of a part, a bleed and the largest size.

## Taking the photo

- Pass the whole frame, since the lens is taken to be centered on it, and leave 15 pixels or so of
  floor all round the canvas. A side that's within a few pixels of the frame, or past it, is refused
  with `edge_not_found`, within the limits under "Borders at the frame".
- Name the corners as the painting should hang. The width is from the top left to the top right.
  Measurements that are swapped aren't refused, and stretch the painting.
- Keep `search_radius` small. The edge is the **outermost** line within it, so that a painted border
  is kept. A mat's rim, a short joint or a hard shadow can be taken for the edge (see below), and
  so can a painted line if the true edge matches the floor. Show `outline.corners`, and look at the view.
  On a spattered floor, a radius of over a tenth of the longer side can get a good shot refused.
- Shoot a stretched canvas from above. In a tilted shot its near side shows, and **can count as
  painting**, as a border does.
- Focus on the canvas. A plain edge can take a blur of about 0.4% of the longer side (as a standard
  deviation) before it may be refused. **With dots at the edges, keep it under 0.1%,** and under 7% of
  the distance between the dots' centers, which is 0.7 mm for dots 10 mm apart. Past that, blurred dots
  can pass for floor, so a shot may be refused, or cropped short with no warning:
  - Up to an eighth of that distance, about 1 simulated shot in 30 was refused or just over 2 mm
    out. It was 1 in 10, and up to 5 mm, where a row of dots ran right along the edge.
  - At 0.1 to 0.2%, with dots 5 to 10 mm across, about 1 in 100 was refused and 1 in 20 over 2 mm out.
  - Past a fifth of that distance, or past 0.2%, about half were refused or over 2 mm out. That has
    cost up to 1.1%.
- A corner is never moved more than twice the radius, plus 2% of the longest side (or 4 pixels, if
  that's more). If the edges meet farther off, the shot is refused with `edge_not_found`.
- If an edge isn't found, use a plainer floor of another color, or give exact corners and a radius
  of 0. Bowing is then corrected only if you give it.

## Telling the edge from other lines

Where a photo can't settle which line is the edge, these rules decide. Past their limits a shot can
be **cropped at the wrong line, with a small misfit**. Levels are of 255, in each channel. Pixels are
for a canvas about 1,200 pixels long, and at 24 megapixels are two to four times as many, except for
a JPEG's blocks and the 3 beyond the radius.
- **A shadow that fades is floor.** That's a gentle darkening, in the floor's own hue, over 10 pixels
  or more. Allow 15 if the photo is soft, or the shadow fades unevenly or takes over half the light.
  A harder shadow can count as a border. A border of just the color of the shadow beside it can be
  cut off with it, and dots at a shaded edge can cost it up to 4 pixels. In a soft photo, a border
  that's a little darker than the floor can pass for a shadow if it's under about 10 pixels wide.
- **A JPEG's marks are floor.** They're changes of up to 16 levels, within 16 pixels or so of bolder
  paint, that don't make the same step all along the side. A border that's as faint and as narrow can
  be lost among them. From quality 85 up, a shot is cropped about as well as before it was saved.
  Below that it may be refused, and from 75 down, vivid dots have put a corner up to 5 pixels out.
  Under 75, rows of dots that line up with the photo's can tint the floor all along a side. That passes
  for a border, and has let in up to 11 pixels of floor.
- **A line beyond the radius gives way to one within it.** That's a line that's over 3 pixels beyond
  the radius at both ends of a side, since an edge can bow or wave between them. So if your corners
  are farther inside the true ones than that, a border can be cut off as a mat would be. A line that's
  within about 15 pixels of the canvas can still get the shot refused, or cost soft dots a few pixels.
- **A line that carries on past both corners is floor.** It has to be straight, look much the same
  there, and pass your corners by 1.25 times the radius plus 25 pixels, or about 65 at a radius of 30.
  If the frame is nearer than the radius at both ends, it has to reach that, be under 6 pixels wide,
  and have much the same floor on both sides. A joint that touches the canvas can shift the crop by up
  to the 1%, or take a border with it if that's within about 15 levels of the floor's color.
- **A border is judged along its whole side.** On a speckled floor, a smooth one is usually kept if
  its color is outside the speckle's range. If it's fainter, the shot is refused, since the speckle
  stops short of the edge that was found. But a border can be cut off if it's within about 8 levels
  of a floor that's plain or lightly speckled, or of any floor in a blurred photo. On a clean floor,
  4 levels are enough. One that's near the speckle's range can also be cut off if it's under 5 pixels
  wide, or as grainy as the floor. Coarse speckle, such as 3 mm at 24 megapixels, often gets a shot
  refused whatever its border.

## Good shots that are known to go wrong

- **A narrow, striped canvas** can lose its end, with no warning, if the radius is over half its
  width. One of 1500 by 66 mm lost 40 mm with a radius of 45, and nothing with 30.
- **A faint, sharp pattern on the floor,** such as squares a few levels apart, can get a shot refused
  or bend the view.
- **Diagonal tiles** can get a straight canvas refused, depending on where their joints cross its
  edges. One overhead shot on them is tested, and is right. But of 100 simulated shots with a slight
  tilt and the tiles shifted at random, 17 were refused with a radius of 30, and none with a radius of
  10. None was cropped wrongly.
- **A second dot painting** within about 90 pixels can get that side refused, even with a small radius.

## Borders at the frame

With no floor beside it, a painted border looks like a strip of floor. With a radius above 0, these
rules tell them apart:
- **Floor goes on round a corner.** A side is refused if the next side's floor stops at their corner,
  and something else runs from the side to the frame. It's also refused if that strip is dotted over
  a tenth of its area, and three times as thickly as another side's. So a border can still be cut off
  if it's within about 24 levels of the floor's color, or has fewer dots than that, or fades outward
  like a shadow. About 1 in 100 simulated borders that left the frame at a slant was cut off too. A
  floor that changes color just at a corner, close to the frame, can get a good shot refused.
- **With no floor at all, your corners decide.** The shot is refused if all four are within the radius
  of the photo's own, and are under three fifths as far from those as the corners that were found.
  So if you point at the inside of the border, it's cut off. And with a narrow floor, point at the
  canvas and not the frame. Such a shot is still accepted if what was found fits the measurements
  four times as well as the whole photo does, but that can't help a square canvas.

## Dots on the floor's color

Where a border or a patch at the edge has a ground of the floor's color, only its dots show the
canvas. The rule is that **what's dotted more thickly than the floor is paint, and its outermost dots
are the edge.** So the bare ground outside them, usually 2 or 3 mm, is cut off. The limits are:
- It takes at least 8 dots together, about three times as thick as the drips on the floor beside that
  side. Even on a clean floor they should be within 2% of the side's length of each other. Fewer or
  sparser dots are drips, so such a border is **cut off**, and such a patch is a notch.
- A border has to run along most of its side. Shorter dot work that juts out from a plain edge can be
  passed over as a splash on the floor.
- A patch whose dots start more than 1% in from the edge is a notch, and so is one with no dots.
- Drips beside a dotted border can get the shot refused. With 1,000 to the square meter, that was
  about 1 simulated shot in 20 for dots 10 mm apart, and over half for dots 15 mm apart. In about 1 in
  100 they shifted the crop by a few millimeters instead, within the 1%.
- Dots that are over 1.4% of the longer side apart need more floor outside them than that spacing.
- Spatter that's much thicker along the canvas than farther out can pass for a border. So can a floor
  with close, even rows of dots, if little of it is in the photo.
- A notch or a tab in a dotted border can be missed if it's narrower than about 5% of its side.

## Hand-cut edges

A wavy side is cropped at the average line of its whole visible length. `misfit` is how far the
worst side is from that line, as a root mean square in the photo's pixels. Waves of up to 0.6% of a
side's length either way, within the search radius, are accepted, apart from the cases below. If the
view's edge would anywhere be farther from the canvas's than 1% of the longer side (or 2 pixels, if
that's more), the shot is refused with `edge_not_found`, which names the side. With a radius of 0,
none of this is checked.

A photo can't always tell a wave from something else, so there are limits:
- **Stones.** What juts from an edge abruptly, and in other colors than the edge beside it, is taken
  for a stone, and hides that part of the edge. All else is canvas. So a tab of another color, or one
  with a painted line along its base, can be cut off. A stone of the edge's own color, or a stone,
  crack or floorboard joint that blends into the edge, counts as part of it. That can shift the crop,
  even past the 1%, or get the shot refused. On floors with slanting cracks or boards, from a quarter to
  three quarters of wavy canvases were refused. A stone on a wavy corner can get one refused too, since
  a slope is taken to go on under it.
- **Notches and tabs.** Where no edge was traced, a notch that's 2% of the longer side wide, or a tab
  that's 3% wide, is looked for however far past the radius it goes. A notch is known by the floor's
  color, and a tab by the edge's colors along its flanks. About 1 simulated tab in 100 still passed for
  a stone, mostly in soft photos of fine dots, where a stone can also pass for a tab. Drips that lie in
  a notch hid about 1 in 200 of those that were 3% wide.
- **Drips.** Paint with floor all round it is passed over, unless it's dot work (above). So is whatever juts abruptly from a smooth
  edge, in any color, if it's under 3% of the longer side wide and 1% high, or 2% wide and 1.4% high.
  A larger heap of drips, or one on a corner, can count as canvas and get the shot refused. With 1,000
  drips to the square meter, about 1 simulated shot in 70 was refused for that. It was 1 in 10 for a
  900 mm square whose waves were all at the 0.6%. Drips can also hide an edge's worst place, and a few
  shots in a thousand that were near the limit were accepted at up to 1.02%.
- **Rare misses.** Near the limit, about 1.1% has been accepted on boards and in blurred shots.
- **Bowing that isn't given.** Whatever curve the four sides share is taken for the lens's, so a wave
  as long as its side can bend the view. With waves of up to 0.6%, the inside of the painting has
  shifted by 1% of its length at 1200 by 900 mm, 3% at 1500 by 300 and 8% at 1500 by 60. If the bend
  puts a side past the 1%, other amounts are tried, from none to a quarter more. Rarely, such waves
  and a lens that does bow are refused even within the 0.6%.
- **Small features.** A bump or a dent can be missed if it's narrower than about 2% of its side, or
  7% if it's steeper than 45 degrees. On a side that's mostly one smooth curve, so can one that's
  both shorter than an eighth of the side and within 0.6% of that curve. These widths are for a side
  of 640 pixels or more, and are larger shares of a smaller one.
