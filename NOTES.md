# Notes

## Rules that must always hold
The view includes its bleed, unless a rule says otherwise.

1. The painting is never mirrored.
2. Its proportions match the measurements, or those of the part that's named, to the nearest pixel.
   A bleed isn't counted in them.
3. A refused shot leaves the output untouched, and crossed corners are always refused.
4. Nothing in the view is enlarged more than allowed, and the report names the view's worst spot.
5. An area of flat color keeps its exact value.
6. No dot is lost, however much the photo is reduced, except in the outer half of the view's
   outermost pixels. Flat color comes first there, so that half fades to no weight to keep the floor out.
7. The view reaches the canvas's straight edges, or shows just the part that's named and its bleed.
   It never goes past those edges, and nothing is made up. Within the limits in LIMITS.md, a shot is
   cropped at the canvas, or else refused by naming a side that's in doubt.
   - **Canvas** includes a painted border, even one that shows against a speckled floor only by being
     smoother. It includes whatever is dotted more thickly than the floor, even on the floor's color,
     and the soft edge of blurred dots or of a flat border round them. With a radius above 0, a border
     that runs out of the frame is refused, naming a side that has no floor.
   - **Floor** includes a shadow that fades away, a JPEG's marks, and a line beside the canvas that
     carries on past both its corners. A plain patch of the floor's color at the edge is a notch. Where
     an edge shows within the radius, a line that's over 3 pixels beyond the radius along its whole
     length is floor too, so a border whose outer edge is that far out may be cut off.
8. A wavy edge never costs more of the painting, or lets in more floor, than 1% of the canvas's
   longer side, or 2 pixels of the photo if that's more. The shot is refused instead, naming the side.
   The misfit tells how far the whole visible edge is from the view's. For both, a tiny tab is a drip
   and not part of the edge. LIMITS.md gives its sizes, and the rare misses.
9. A good shot is accepted, and a refusal gives a true reason. Good shots include dots that reach the
   edge in a JPEG of quality 85 or more, or within the blur that LIMITS.md gives for dots. LIMITS.md
   lists those that can be refused, such as a wavy canvas where a crack or a board runs into its edge.
10. A refined corner is within twice the search radius of the rough one, plus 2% of the longest side
    or 4 pixels.
11. A bowing that the caller gives is the one that the view is made with, and no other is tried.
12. A part and its bleed only choose what's shown, so the edges are found, judged and reported for the
    whole canvas. Cutting the bleed off leaves just the rectangle that was named, at the size that was
    asked for. Inside its outermost pixels, that's within one level of the view with no bleed.
13. A size that's offered as the largest is never then refused, and gives the report that was offered.
    One more pixel is refused for too little detail, unless it's the most that was asked for. A view is
    never made smaller to hide that it leaves the photo.

## Other rules
- "Detail" means resolution, not focus. A blurred photo with enough pixels is accepted, unless its
  edges are too soft to place.
- The longer side has exactly the pixels that were asked for, and a tie on the shorter one rounds up.
- Enlargement is measured in the direction that's stretched most, so a steep shot can't pass on its
  width alone.
- Pixels are averaged as light, so small white dots on a dark ground keep their brightness, and no
  value is brighter or darker than those that it's made from. A fourth channel is averaged in the same
  way, and isn't treated as transparency.
- An edge has to show along three fifths of its length. One that doesn't is refused, unless some other
  line is within the search radius.
- The 1% is measured on the canvas, so it's fewer pixels on the far side of a tilted shot. Refusals
  start at 0.95%, to allow for a crest between the places that are measured, and at 0.97% where a
  side is carried on to its corner. If several sides are too far out, the one that's so along more of
  its length is named.
- If a corner would move too far, or the edges make no outline, a side of the corner that moved
  farthest is named. It's the one that moved more there.
- Bowing beyond 0.25 isn't estimated or corrected. What's left over shows in `misfit`, and counts
  toward the 1%.
- The view's outermost pixels can have a trace of the floor, or of what's just outside a part or its
  bleed, where the photo's own pixels mix the two or the view is enlarged.
- If the smallest view lacks detail, the largest size is refused even where a slightly larger view has
  enough, as on a pincushion. The exception is a request whose own size would be accepted.
