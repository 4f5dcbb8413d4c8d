// Points, and the four corners of a canvas.

// A position in pixels, with x to the right and y downward. A picture's top left corner is at
// (0, 0), so the center of its first pixel is at (0.5, 0.5).
pub data Point { x: F64, y: F64 }

pub Point is vector

pub fn Point.dot(self, other: Point) -> F64 { @x * other.x + @y * other.y }

// Is positive if `other` points clockwise from this, as seen in a picture.
pub fn Point.cross(self, other: Point) -> F64 { @x * other.y - @y * other.x }

pub fn Point.length(self) -> F64 { @dot(self).sqrt() }

// Returns this direction after a quarter turn clockwise.
pub fn Point.turned(self) -> Point { Point { x: -@y, y: @x } }

// Where the painting's corners are in the photo. They're named as the painting should hang,
// whichever way it lay on the floor.
pub data Corners { top_left: Point, top_right: Point, bottom_right: Point, bottom_left: Point }

pub fn Corners.in_order(self) -> [Point; 4] { [@top_left, @top_right, @bottom_right, @bottom_left] }

pub fn Corners.longest_side(self) -> F64 {
  [a, b, c, d] = @in_order()
  max(max((b - a).length(), (c - b).length()), max((d - c).length(), (a - d).length()))
}

// Is positive if the path from `from` to `to` turns clockwise at `at`.
fn turn(from: Point, at: Point, to: Point) -> F64 { (at - from).cross(to - at) }

// Whether c and d are on opposite sides of the line through a and b, as they are when the sides of
// the outline a, b, c, d make a bow tie.
spec fn separates(a: Point, b: Point, c: Point, d: Point) -> Bool {
  (turn(a, b, c) > 0.0 and turn(d, a, b) < 0.0) or (turn(a, b, c) < 0.0 and turn(d, a, b) > 0.0)
}

pub spec fn Corners.are_crossed(self) -> Bool {
  [a, b, c, d] = @in_order()
  separates(a, b, c, d) or separates(b, c, d, a) or separates(c, d, a, b) or separates(d, a, b, c)
}

// Whether the outline turns right at each of its corners, as seen in a picture, where y is
// downward.
spec fn turns_right(a: Point, b: Point, c: Point, d: Point) -> Bool {
  is_right_turn(d, a, b)
    and is_right_turn(a, b, c)
    and is_right_turn(b, c, d)
    and is_right_turn(c, d, a)
}

spec fn is_right_turn(from: Point, at: Point, to: Point) -> Bool {
  (at.x - from.x) * (to.y - at.y) - (at.y - from.y) * (to.x - at.x) > 0.0
}

pub type Winding = clockwise | counterclockwise | tangled

// A rectangle that's seen from its front has corners that all turn clockwise. No camera makes a
// tangled outline of one, which is an outline that's crossed, dented or flat.
pub fn Corners.winding(self) -> Winding {
  claim if @are_crossed() { result is :tangled }
  claim (result is :clockwise) == turns_right(@top_left, @top_right, @bottom_right, @bottom_left)

  [a, b, c, d] = @in_order()
  turns = [turn(d, a, b), turn(a, b, c), turn(b, c, d), turn(c, d, a)]
  if turns.all(amount => amount > 0.0) { return :clockwise }
  if turns.all(amount => amount < 0.0) { :counterclockwise } else { :tangled }
}

// Where a small square lands after a mapping: its center, and its top and left sides as directions.
pub data Patch { center: Point, across: Point, down: Point }

// Returns how wide the patch is in its narrowest direction, which is its least singular value.
// That's negative if the patch is a mirror image of the square.
pub fn Patch.least_width(self) -> F64 {
  turning = Point { x: @across.x + @down.y, y: @across.y - @down.x }
  mirroring = Point { x: @across.x - @down.y, y: @across.y + @down.x }
  (turning.length() - mirroring.length()) / 2.0
}
