# Reviews

## 2027-01-08, of 1c33217

Four bugs. Unless a case says otherwise, the photo is 1800 by 1200 with no noise, and the floor is
(140, 135, 125). The canvas is (28, 22, 20), measures 1200 by 900, and runs from (300, 150) to
(1500, 1050). Ask for 1000 pixels, with those exact corners, an enlargement of 1 and a radius of 30.

### 1. A soft shadow is taken for canvas, with no warning
- **Input:** a shadow under the bottom side fades evenly to nothing over 40 pixels. In columns 300 to
  1499 and rows y of 1050 to 1089, multiply the floor by 1 − 0.5 × (1 − (y + 0.5 − 1050) / 40).
- **Right:** the bottom is at 1050, or the shot is refused. The view never goes past the canvas's
  edges (NOTES.md, rule 7), and README.md excepts only a *hard* shadow.
- **Seen:** accepted with the bottom at 1086.4 and a misfit of 0.0. So the view has 36 mm of floor, and
  the painting is squashed by 4%. Shadows of 20 and 30 pixels let in 16.5 and 27.6. Noise of ±2 or ±4
  changes little, and nor does a clean photo of three times the size. A radius of 10 gets it right.

### 2. The end of a narrow striped canvas is cut off, with no warning
- **Input:** the canvas measures 1500 by 66, and runs from (150, 550) to (1650, 616). Column x is
  (225, 175, 70) where x / 10, rounded down, is odd, and otherwise (60, 80, 150). The radius is 45, a
  bowing of 0 is given, and the corners are (146, 519), (1640, 544), (1648, 639), (143, 641).
- **Right:** the left side is at 150 (rules 7 and 9), as it is with exact corners. Each corner is within
  32 pixels of the true one, and neither stripe is like the floor.
- **Seen:** accepted with the left side at 190.0 and a misfit of 0.05, so 40 mm of the painting is lost.
  It's rare: of 300 random sets of corners within that radius, 4 were over 1% out, and 40 were refused.
  None was that far out with a radius of 30, or on a canvas 100 high.

### 3. A faint pattern on the floor gets a good shot refused, or bent
- **Input:** the floor is a checkerboard of 8-pixel squares, 3 levels darker and lighter than its
  usual color. The square at (0, 0) is darker.
- **Right:** accepted at the true corners (rule 10). The whole edge is a sharp step of over 100 levels.
- **Seen:** refused, since the top edge "can't be made out". With squares of 32 it's accepted, with a
  false bowing of 0.016, a misfit of 4.3 and the bottom left corner at (291.7, 1044.1), 10 pixels off.
  Squares of 8, 16 or 32 in random shades within ±12 were refused 30 times of 30. README.md warns of
  floorboards, but not of marks this faint. Smooth mottling was accepted, as were random squares of 8
  to 16 under noise of ±6.

### 4. With the printer's own bleed of 35, the largest size can take half a minute
- **Input:** any 6000 by 4000 photo, with the corners (600, 200), (5400, 200), (5400, 3800), (600, 3800)
  and a radius of 0. Ask for the largest size up to 65,535 of the part (1, 1, 1198, 898), with a bleed of 35.
- **Right:** a refusal in about two seconds at most, which is what the ticket for the largest size
  asked at 24 megapixels with no enlargement. README.md says half a second, and blames slow refusals
  on a mistyped bleed. Checking the bleed, as it advises, wouldn't catch this.
- **Seen:** the right refusal, after 11 s on four cores. Trimming 2 from a canvas of 3000 by 2000 took
  15 s, and 1 from 1800 by 1800 took 32 s. With no bleed, the first takes 0.5 s.

### For the owner to decide
Each of these was accepted with no warning. README.md gives the first four as limits.
- A floorboard's joint 25 mm above the canvas was taken for its top, with a misfit of 0.
- A 20 mm border of the floor's color, with dots 40 mm apart, lost 6 to 20 mm a side, with a misfit of 0.2.
- With no bowing given, a 1500 by 300 canvas whose long sides bulge 8 mm is bent for a false bowing of 0.11.
- Swapped measurements stretch the painting.
- A cream strip of 20 mm under the bottom edge, as a stretched canvas's near side would show in a tilted
  shot, counts as painting. Should "Taking the photo" warn of that?
- "A bleed has to stay on the canvas" goes by the measurements. With a top edge that waves 5 mm, the part
  (400, 35, 400, 300) at 400 pixels with a bleed of 35 has floor in its top five rows.

### Tried, with nothing found
- 6,000 random cameras, parts and bleeds, with 1 to 4 channels and padded rows. Each of the 3,035 sizes
  that were offered was accepted, had no seam at all, kept a one-pixel dot, and had its worst spot where
  a separate camera model put it. In 1,500 of the requests, no size up to 59 past the offer was accepted.
- 800 shots of dots, stripes, rings and borders, tilted, turned, bowed and noisy. All were accepted,
  with corners within about 3 pixels. Gray, sharpened and steep shots, round corners, uneven light and
  15 pixels of floor did nearly as well, and a corner that was folded under was always refused.
- Radii from 1e-300 to 1e308 at 24 megapixels took a second at most. 20,000 requests with tiny photos or
  tiny outlines caused no abort. No refusal touched the output.
