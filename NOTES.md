# Notes

## Open questions
- Should a border be kept if its outer edge is over 3 pixels beyond the radius? It looks just like a
  mat, which rule 20 leaves out, so it's cut off. Rule 7 is taken to hold where the true corners are
  within the radius, as the caller promises.

## Rules that must always hold
1. The painting is never mirrored.
2. Its proportions match the measurements, or those of the part that's named, to the nearest pixel.
   A bleed isn't counted in them.
3. A refused shot leaves the output untouched, and crossed corners are always refused.
4. Nothing in the view is enlarged more than allowed, and the report names the view's worst spot.
   Here and below, the view includes its bleed.
5. An area of flat color keeps its exact value.
6. No dot is lost, however much the photo is reduced, except in the outer half of the view's
   outermost pixels. Flat color comes first there, so that half fades to no weight to keep the floor out.
7. The view reaches the canvas's straight edges, or shows just the part that's named and its bleed.
   It never goes past those edges, and nothing is made up.
   A painted border counts as canvas or the shot is refused, within the limits in README.md. That
   includes any that's plain to see against a speckled floor, even if only by being smoother.
   A border that runs out of the frame is refused with a radius above 0, naming a side that has no floor.
8. A wavy edge never costs more of the painting, or lets in more floor, than 1% of the canvas's
   longer side, or 2 pixels of the photo if that's more. The shot is refused instead, naming the side.
   A tiny tab, up to the sizes in README.md, is a drip and not part of the edge. README.md also gives
   the rare misses.
9. The misfit tells how far the whole visible edge is from the view's. Such a tiny tab is a drip
   here too, and doesn't count.
10. A good shot is accepted, and a refusal gives a true reason. A wavy canvas may be refused where a
    crack or a board runs into its edge, and README.md lists the other good shots that can be.
11. A refined corner is within twice the search radius of the rough one, plus 2% of the longest side
    or 4 pixels.
12. A bowing that the caller gives is the one that the view is made with, and no other is tried.
13. What's dotted more thickly than the floor around the canvas is paint, even on the floor's color.
    A plain patch of the floor's color at the edge is a notch.
14. A part or a bleed changes nothing about how the edges are found, judged and reported. A part
    that's the whole canvas gives the same bytes and report as no part, and a bleed of 0 as no bleed.
15. A size that's offered as the largest is never then refused, and gives the report that was offered.
    One more pixel is refused for too little detail, unless it's the most that was asked for.
    It's asked for by its longer side less twice the bleed.
16. A view is never made smaller to hide that it leaves the photo.
17. Cutting the bleed off leaves just the rectangle that was named, at the size that was asked for.
    Inside its outermost pixels, it's within one level of the view with no bleed.
18. A shadow that fades away into the floor is floor. The shot is cropped at the canvas or refused.
    Here and below, that's within the limits in README.md, and a refusal names a side that's in doubt.
19. A JPEG's marks are never the edge. From quality 85 up, a good shot whose dots reach the edge is
    accepted at its true edges. Below that, it may be refused instead.
20. Where the edge shows within the radius, a line that's over 3 pixels beyond the radius along its
    whole length isn't chosen instead. Bowed and wavy edges are still followed beyond it.
21. A line that runs beside the canvas, and carries on across the floor past both its corners, is
    floor. The shot is cropped at the canvas or refused.
22. A soft edge isn't a shadow or a JPEG's marks. Dots that reach it, or a flat border round them, are
    cropped at the canvas, within the blur that README.md gives for dots.

## Other rules
- "Detail" means resolution, not focus. A blurred photo with enough pixels is accepted, unless its
  edges are too soft to place (README.md).
- Corners that run counterclockwise are refused, since nothing says which way up the painting goes.
- An edge that can't be seen is refused, unless some other line is within the search radius.
- A bleed that reaches past the canvas is a bad size. That includes any bleed above 0 with no part, or
  round a part that touches the canvas's edge.
- Photos are 8-bit sRGB, with sides of up to 65,535 pixels.
- The longer side has exactly the pixels that were asked for, and a tie on the shorter one rounds up.
- Enlargement is measured in the direction that's stretched most, so a steep shot can't pass on its
  width alone.
- Pixels are averaged as light, so small white dots on a dark ground keep their brightness. A fourth
  channel is averaged in the same way, and isn't treated as transparency.
- Nothing is sharpened: no value is brighter or darker than those that it's made from.
- A rough corner has to be in the photo, and so does the center of every pixel of the view.
- An edge has to show along three fifths of its length.
- The 1% is measured on the canvas, so it's fewer pixels on the far side of a tilted shot. Refusals
  start at 0.95%, to allow for a crest between the places that are measured, and at 0.97% where a
  side is carried on to its corner. If several sides are too far out, the one that's so along more of
  its length is named.
- If a corner would move too far, or the edges make no outline, a side of the corner that moved
  farthest is named. It's the one that moved more there.
- Bowing beyond 0.25 isn't estimated or corrected. What's left over shows in `misfit`, and counts
  toward the 1%.
- The view's outermost pixels can have a trace of the floor, where the photo's own pixels mix the two
  or the view is enlarged. The same goes for what's just outside a part or its bleed.
- The largest size is chosen by detail alone. It's refused as outside the photo if that view leaves
  the photo, or if more was asked for and the view with one more pixel does. That a still larger view
  would leave it doesn't matter.
- If the smallest view lacks detail, that's the largest size's refusal, unless the size asked for is
  accepted. That holds even where a slightly larger view has enough, as on a pincushion.
- The same input always gives the same view, on any number of threads.
