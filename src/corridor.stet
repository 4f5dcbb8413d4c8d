// The strip along a chord in which its edge is looked for, and the lengths that go with its size.

import ./arc { Arc }
import ./beads { Scale }
import ./chord { Chord, least_spacing }
import ./geometry { Point }
import ./image { Image }
import ./lens { max_bowing }

// How near an arc a step has to be to count toward it, as a share of the edge's length.
const arc_tolerance = 0.003

// A strip that's wider than the gaps in dot work, as a share of the edge's length.
const clear_margin = 0.012

// An edge has to be seen on this many walks, so a third of it can be hidden or too faint.
pub fn least_sightings(walk_count: Size) -> Size { walk_count * 3 / 5 }

// Lengths are in pixels.
pub data Corridor {
  // How far a rough corner may be from the true one.
  radius: F64,
  // How far an edge's ends can be from the chord's, and how much it can bow between them.
  max_offset: F64,
  max_bulge: F64,
  // How near an arc a step has to be.
  tolerance: F64,
  // How much bare floor is expected outside an edge.
  clearance: F64,
  // How far the edge may be from the view's.
  allowance: F64,
  // How far apart the walks are, and how many are between the chord's ends.
  spacing: F64,
  walk_count: Size,
}

pub fn Corridor.new(image: Image, chord: Chord, radius: F64, allowance: F64) -> Corridor {
  length = chord.length()
  tolerance = max(1.5, arc_tolerance * length)

  // A lens bows a line in proportion to its distance from the center, and to its length squared.
  center = Point { x: F64(image.width), y: F64(image.height) } / 2.0
  distance = ((center - chord.start).cross(chord.direction()).abs() + radius) / (1.0 - max_bowing)
  bulge = max_bowing * distance * length * length / (4.0 * center.dot(center))

  walk_count = chord.walk_count()
  Corridor {
    radius,
    // The edge meets the chord's end at a slant, so it can pass a little farther off than its
    // corner.
    max_offset: 1.25 * radius + tolerance,
    max_bulge: bulge + 2.0 * tolerance,
    tolerance,
    clearance: max(8.0, clear_margin * length),
    allowance,
    spacing: max(least_spacing, length / F64(walk_count)),
    walk_count,
  }
}

pub fn Corridor.allows(self, arc: Arc) -> Bool {
  max(arc.start.abs(), arc.end.abs()) <= @max_offset and arc.bulge.abs() <= @max_bulge
}

// Returns how far outward an edge could be.
pub fn Corridor.outermost(self, along: F64) -> F64 {
  Arc { start: @max_offset, end: @max_offset, bulge: @max_bulge }.outward(along)
}

// An edge has to be followed until it's plainly too far out.
pub fn Corridor.reach(self, along: F64) -> F64 {
  @outermost(along) + max(@clearance, 1.25 * @allowance)
}

pub fn Corridor.scale(self) -> Scale { Scale { spacing: @spacing, allowance: @allowance } }
