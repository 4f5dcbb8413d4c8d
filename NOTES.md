# Notes

## Open questions
- **Does "detail" include focus?** Here it means resolution: how many of the photo's pixels cover
  a part of the canvas. A blurred photo with enough pixels is accepted.
- **Should corners that run counterclockwise be put right?** They're refused. Two different
  mistakes give that order, their cures are half a turn apart, and nothing in a painting says which
  way up its artist wants it.
- **What if an edge can't be seen,** as with a black ground on a black floor? Unless some other
  line is within the search radius, the shot is refused, and the caller can give exact corners.
- **Are 8 bits for each channel enough?** Photos are taken to be 8-bit sRGB, as a JPEG decodes.

## Rules that must always hold
1. The painting is never mirrored.
2. Its proportions match the measurements to the nearest pixel.
3. A refused shot leaves the output untouched, and crossed corners are always refused.
4. No part of the painting is enlarged more than allowed, and the report names the worst part.
5. An area of flat color keeps its exact value.
6. No dot is lost, however much the photo is reduced.
7. The view reaches the canvas's visible edges: no painted border is cut off, and no part is made up.

## Other rules
- The longer side has exactly the pixels that were asked for, and a tie on the shorter one rounds up.
- Enlargement is measured in the direction that's stretched most, so a steep shot can't pass on its
  width alone.
- Pixels are averaged as light, so small white dots on a dark ground keep their brightness. A fourth
  channel is averaged in the same way, and isn't treated as transparency.
- Nothing is sharpened: no value is brighter or darker than those that it's made from.
- A rough corner has to be in the photo, and so does the center of every pixel of the view.
- An edge has to show along three fifths of its length, within 0.3% of that length (or 1.5 pixels)
  of a smooth arc.
- A wavy edge is cropped at its average line, and a canvas whose own sides curve is read as lens
  bowing. Neither is refused, and nor is bowing beyond 0.25. What's left over shows in `misfit`.
- The view's outermost pixels can have a trace of the floor, where the photo's own pixels mix the two.
- The same input always gives the same view, on any number of threads.
