// Made-up trails, for the tests of what trims and extends one.

import /src/chord { Place }
import /src/color { Color }
import /src/steps { Paint, Step }
import /src/trail { Sighting }

// Has a step from the floor on each of 256 walks.
pub fn trail_of(outward_on: fn(Int) -> F64) -> List<Sighting> {
  (floor, paint) = (Color.zero() + 140.0, Color.zero() + 30.0)
  List.filled_by(256, walk => Sighting {
    walk,
    step: Step {
      place: Place { along: (F64(walk) + 0.5) / 256.0, outward: outward_on(walk) },
      change: Color.zero(),
      outside: floor,
      leeway: 40.0,
      threshold: 4.0,
      inside: Paint { first: paint, darkest: paint, lightest: paint },
    },
    borders_floor: true,
    kind: :from_floor,
  })
}
