# Reviews

Bugs 1, 5, 6 and 7 below have been mended, as has the floorboard's joint. README.md gives the rest as limits.

## 2027-01-08, of 1c33217

Four bugs. Unless a case says otherwise, the photo is 1800 by 1200 with no noise, and the floor is
(140, 135, 125). The canvas is (28, 22, 20), measures 1200 by 900, and runs from (300, 150) to
(1500, 1050). Ask for 1000 pixels, with those exact corners, an enlargement of 1 and a radius of 30.

### 1. A soft shadow is taken for canvas, with no warning
- **Input:** a shadow under the bottom side fades evenly to nothing over 40 pixels. In columns 300 to
  1499 and rows y of 1050 to 1089, multiply the floor by 1 − 0.5 × (1 − (y + 0.5 − 1050) / 40).
- **Right:** the bottom is at 1050, or the shot is refused. The view never goes past the canvas's
  edges (NOTES.md, rule 7), and README.md excepts only a *hard* shadow.
- **Seen:** accepted with the bottom at 1086.4 and a misfit of 0.0. So the view has 36 mm of floor, and
  the painting is squashed by 4%. Shadows of 20 and 30 pixels let in 16.5 and 27.6. Noise of ±2 or ±4
  changes little, and nor does a clean photo of three times the size. A radius of 10 gets it right.

### 2. The end of a narrow striped canvas is cut off, with no warning
- **Input:** the canvas measures 1500 by 66, and runs from (150, 550) to (1650, 616). Column x is
  (225, 175, 70) where x / 10, rounded down, is odd, and otherwise (60, 80, 150). The radius is 45, a
  bowing of 0 is given, and the corners are (146, 519), (1640, 544), (1648, 639), (143, 641).
- **Right:** the left side is at 150 (rules 7 and 9), as it is with exact corners. Each corner is within
  32 pixels of the true one, and neither stripe is like the floor.
- **Seen:** accepted with the left side at 190.0 and a misfit of 0.05, so 40 mm of the painting is lost.
  It's rare: of 300 random sets of corners within that radius, 4 were over 1% out, and 40 were refused.
  None was that far out with a radius of 30, or on a canvas 100 high.

### 3. A faint pattern on the floor gets a good shot refused, or bent
- **Input:** the floor is a checkerboard of 8-pixel squares, 3 levels darker and lighter than its
  usual color. The square at (0, 0) is darker.
- **Right:** accepted at the true corners (rule 10). The whole edge is a sharp step of over 100 levels.
- **Seen:** refused, since the top edge "can't be made out". With squares of 32 it's accepted, with a
  false bowing of 0.016, a misfit of 4.3 and the bottom left corner at (291.7, 1044.1), 10 pixels off.
  Squares of 8, 16 or 32 in random shades within ±12 were refused 30 times of 30. README.md warns of
  floorboards, but not of marks this faint. Smooth mottling was accepted, as were random squares of 8
  to 16 under noise of ±6.

### 4. With the printer's own bleed of 35, the largest size can take half a minute
- **Input:** any 6000 by 4000 photo, with the corners (600, 200), (5400, 200), (5400, 3800), (600, 3800)
  and a radius of 0. Ask for the largest size up to 65,535 of the part (1, 1, 1198, 898), with a bleed of 35.
- **Right:** a refusal in about two seconds at most, which is what the ticket for the largest size
  asked at 24 megapixels with no enlargement. README.md says half a second, and blames slow refusals
  on a mistyped bleed. Checking the bleed, as it advises, wouldn't catch this.
- **Seen:** the right refusal, after 11 s on four cores. Trimming 2 from a canvas of 3000 by 2000 took
  15 s, and 1 from 1800 by 1800 took 32 s. With no bleed, the first takes 0.5 s.

### For the owner to decide
Each of these was accepted with no warning. README.md gives the first four as limits.
- A floorboard's joint 25 mm above the canvas was taken for its top, with a misfit of 0.
- A 20 mm border of the floor's color, with dots 40 mm apart, lost 6 to 20 mm a side, with a misfit of 0.2.
- With no bowing given, a 1500 by 300 canvas whose long sides bulge 8 mm is bent for a false bowing of 0.11.
- Swapped measurements stretch the painting.
- A cream strip of 20 mm under the bottom edge, as a stretched canvas's near side would show in a tilted
  shot, counts as painting. Should "Taking the photo" warn of that?
- "A bleed has to stay on the canvas" goes by the measurements. With a top edge that waves 5 mm, the part
  (400, 35, 400, 300) at 400 pixels with a bleed of 35 has floor in its top five rows.

### Tried, with nothing found
- 6,000 random cameras, parts and bleeds, with 1 to 4 channels and padded rows. Each of the 3,035 sizes
  that were offered was accepted, had no seam at all, kept a one-pixel dot, and had its worst spot where
  a separate camera model put it. In 1,500 of the requests, no size up to 59 past the offer was accepted.
- 800 shots of dots, stripes, rings and borders, tilted, turned, bowed and noisy. All were accepted,
  with corners within about 3 pixels. Gray, sharpened and steep shots, round corners, uneven light and
  15 pixels of floor did nearly as well, and a corner that was folded under was always refused.
- Radii from 1e-300 to 1e308 at 24 megapixels took a second at most. 20,000 requests with tiny photos or
  tiny outlines caused no abort. No refusal touched the output.

## 2027-01-08, second review, of 3d59c6a

Five more bugs, all in finding edges. The code hasn't changed, so the four above are still open. The
photo, floor, canvas and request are as above, unless a case says otherwise. Cream is (245, 240, 225).
"Dotted" means cream in each pixel where (x mod 10 − 4.5)² + (y mod 10 − 4.5)² < 3.5².

### 5. On a speckled floor, a plainly visible border is cut off, with no warning
- **Input:** the canvas's outer 20 pixels are (170, 160, 140). The floor is in squares of 3 pixels, as
  concrete's grain might be, and each has one random number from −20 to 20 added to all its channels.
- **Right:** the true corners, or a refusal (NOTES.md, rule 7). README.md excepts an edge that *matches*
  the floor. This border is smooth, and has more red and green than any pixel of the floor.
- **Seen:** accepted from (320, 170) to (1480, 1030) with a misfit of 0.0, on every floor that was drawn.
  The whole border is lost. So is one of (190, 180, 160) at ±30. With tilted cameras at 24 megapixels
  and a radius of 30 mm, 5 of 5 lost it too. At ±15 the shot is refused, and at ±10 it's right.

### 6. Saving a good photo as a JPEG lets in floor, or gets it refused
- **Input:** the canvas is (190, 85, 45), dotted. Save the photo as a JPEG of quality 90 with the usual
  4:2:0 color, and decode it. I used Go's image/jpeg both ways.
- **Right:** the true corners, as before it was saved (rules 7 and 10). Most cameras' photos are JPEGs,
  and README.md doesn't warn of them.
- **Seen:** accepted with the left side at 287.8 and a misfit of 0.4, so the view has 12 mm of floor.
  Quality 95 does the same, 75 lets floor in on all four sides, and 98 is right. Giving the bowing or a
  radius of 10 doesn't help. Of 30 requests from slightly tilted, soft and noisy cameras, quality 95 got
  28 refused. With ochre dots on the dark ground, 14 were refused and 9 more were 5 to 13 mm out. None
  of those failed before it was saved.
- **Extent:** it's milder at 24 megapixels. There the red canvas was up to 5 mm out at qualities 80 and
  90, with 5 of 24 refused, and the dark one was right. A plain cream margin was always right.

### 7. A line that's outside the search radius is taken for the edge, with no warning
- **Input:** the canvas lies on a mat of the usual floor color, which shows for 40 pixels all round.
  Beyond that the floor is (90, 60, 45).
- **Right:** the true corners. They were given exactly, and README.md says that the edge is the
  outermost line *within* the radius, which is 30. Rule 11 would allow the move, but rule 7 doesn't.
- **Seen:** accepted from (260, 110) to (1540, 1090) with a misfit of 0.0, so the view has 40 mm of mat
  on every side. A mat of 45 is right. With a radius of 10, a dark line 15 pixels out was taken too.

### 8. A straight canvas on diagonal tiles is refused
- **Input:** the floor is (84, 81, 75) wherever (x + y) mod 300 or (x − y) mod 300 is from 0 to 5.
- **Right:** accepted at the true corners. Rule 10 lets a crack refuse only a *wavy* canvas. No joint
  runs beside an edge or blends into one.
- **Seen:** refused, since the top edge "can't be made out", whether the canvas is dark, red or cream.
  A radius of 10 gets it right. With tilted cameras and the tiles shifted at random, 10 of 20 were
  refused, and 2 of 5 at 24 megapixels.

### 9. Another dot painting, twice the radius away, gets a good shot refused
- **Input:** the canvas is dotted. A second one like it fills the same rows from column 1560 to the
  frame, which leaves 60 pixels of clean floor between them.
- **Right:** accepted at the true corners (rule 10). README.md asks for only 15 pixels of floor.
- **Seen:** refused, since the right edge "can't be made out", even with a radius of 5. With the radius
  of 30, a gap of 80 is refused and one of 90 is accepted. Plain canvases are accepted 45 apart, and a
  gap of 60 mm was accepted 5 times of 5 at 24 megapixels.

### For the owner to decide
- A top edge that ripples 7 mm either way every 40 mm, under a cream border, is cropped at its crests
  and not its average line. The misfit is 0.1 and not about 5 (rule 9). README.md's "Small features"
  allows that, and ripples 50 mm long are right. Should a pinked or scalloped edge be measured?
- If the sample caller's write fails partway, it says so, but the view that was in that file is lost.

### Tried, with nothing found
- Floors of gravel, carpet, woven mat, black cloth and two colors, under a canvas that stands out from
  them. A patch of sun, a ruler or color card beside the canvas, tape, stones on the corners, fraying,
  and long waves under blocks of color or ragged paint. All were accepted, within 4 mm.
- Canvases down to 80 pixels long, bowing of ±0.24, radii from 0.5 to 400, and 15 pixels of floor at up
  to 57 megapixels. Measurements from 12 by 9 to 2,000,000,000 by 1,500,000,000 gave the same bytes.
- Sixteen threads at once, a fork while they ran, and flush-to-zero arithmetic gave the same bytes.
  Memory didn't grow over 600 calls from new threads.
- The sample caller read a pipe, comments in a header and its own output correctly.

All the photos were simulated, as before.
