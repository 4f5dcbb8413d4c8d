# Notes

## Open questions
- **Does "detail" include focus?** Here it means resolution: how many of the photo's pixels cover
  a part of the canvas. A blurred photo with enough pixels is accepted.
- **Should corners that run counterclockwise be put right?** They're refused. Two different
  mistakes give that order, their cures are half a turn apart, and nothing in a painting says which
  way up its artist wants it.
- **What if an edge can't be seen,** as with a black ground on a black floor? The shot is refused,
  so that a guess never passes for a measurement. The caller can then give exact corners.
- **Are 8 bits for each channel enough?** Photos are taken to be 8-bit sRGB, as a JPEG decodes.

## Rules that must always hold
1. The painting is never mirrored.
2. Its proportions match the measurements to the nearest pixel.
3. A refused shot leaves the output untouched, and crossed corners are always refused.
4. No part of the painting is enlarged more than allowed, and the report names the worst part.
5. An area of flat color keeps its exact value.
6. No dot is lost, however much the photo is reduced.
7. The view is of the canvas, edge to edge: no painted border is cut off, and no part is made up.
