// A parabola beside a chord, which is how a straight edge or a short piece of a wavy one looks.

import vectors { Vec3, vec3 }
import ./chord { Place }
import ./median { median }

// How far outward it is at each end of the chord, and how much farther in the middle.
pub data Arc { start: F64, end: F64, bulge: F64 }

fn terms(along: F64) -> Vec3<F64> { vec3(1.0 - along, along, 4.0 * along * (1.0 - along)) }

pub fn Arc.outward(self, along: F64) -> F64 { terms(along).dot(vec3(@start, @end, @bulge)) }

// Is positive for a place that's outside the arc.
pub fn Arc.miss(self, place: Place) -> F64 { place.outward - @outward(place.along) }

pub fn Arc.median_miss(self, places: [Place]) -> F64? {
  median(places.map(place => @miss(place).abs()))
}

// Fits an arc by least squares. Returns none unless the places are on three or more walks.
pub fn Arc.through(places: [Place]) -> Arc? {
  var a = Vec3<F64>.zero(), b = a, c = a, sums = a
  for place in places {
    row = terms(place.along)
    (a, b, c) = (a + row * row.x, b + row * row.y, c + row * row.z)
    sums += row * place.outward
  }

  determinant = a.dot(b.cross(c))
  if determinant < 1e-12 { return none }
  Arc {
    start: sums.dot(b.cross(c)) / determinant,
    end: sums.dot(c.cross(a)) / determinant,
    bulge: sums.dot(a.cross(b)) / determinant,
  }
}
