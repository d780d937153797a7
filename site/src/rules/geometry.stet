// Points and lines in the window. They're whole tenths of a millimeter from its top left corner, so
// that the rules about them are exact.

pub const width = 6000
pub const height = 5400

// A point on a slanting line has to be rounded, so it counts as on the line if it's this close.
const knot_radius = 2

pub type X = Int where 0 <= it <= width
pub type Y = Int where 0 <= it <= height

pub data Point { x: X, y: Y }
pub data Line { from: Point, to: Point }

fn squared_distance(a: Point, b: Point) -> Int {
  (a.x - b.x) * (a.x - b.x) + (a.y - b.y) * (a.y - b.y)
}

// It's rounded up, so that a thread never takes more silk than is counted for it.
pub fn distance(a: Point, b: Point) -> Int {
  claim result >= 0 and result * result >= squared_distance(a, b)
  claim result == 0 or (result - 1) * (result - 1) < squared_distance(a, b)

  square = squared_distance(a, b)
  root = square.isqrt()
  if root * root == square { root } else { root + 1 }
}

pub fn Line.length(self) -> Int { distance(@from, @to) }

// This is positive if the point is on the right of someone who walks the line, and negative if it's
// on their left. Its size is the line's length times the point's distance from it.
pub fn Line.side_of(self, point: Point) -> Int {
  (@to.x - @from.x) * (point.y - @from.y) - (@to.y - @from.y) * (point.x - @from.x)
}

pub fn Line.passes_within(self, radius: u16, point: Point) -> Bool {
  limit = Int(radius) * radius
  span = squared_distance(@from, @to)
  along = (point.x - @from.x) * (@to.x - @from.x) + (point.y - @from.y) * (@to.y - @from.y)
  if along <= 0 { return squared_distance(@from, point) <= limit }
  if along >= span { return squared_distance(@to, point) <= limit }
  @side_of(point) * @side_of(point) <= limit * span
}

pub fn Line.touches(self, point: Point) -> Bool { @passes_within(knot_radius, point) }

// Whether the spot that's `part / whole` of the way along the line is within 0.2 mm of the point.
// All lengths are multiplied by `whole`, so that nothing is rounded.
spec fn is_near(line: Line, part: Int, whole: Int, point: Point) -> Bool {
  x = whole * (point.x - line.from.x) - part * (line.to.x - line.from.x)
  y = whole * (point.y - line.from.y) - part * (line.to.y - line.from.y)
  0 <= part <= whole and whole > 0 and x * x + y * y <= whole * whole * 4
}

// The claims on Web use `touches` just as its code does, so this says what that means: some spot
// between the line's ends is within 0.2 mm of the point.
pub proof fn touching_is_being_near(line: Line, point: Point) {
  require line.touches(point)
  claim any part: Int {
    any whole: Int { is_near(line, part, whole, point) }
  }

  spec (dx, dy) = (line.to.x - line.from.x, line.to.y - line.from.y)
  spec (px, py) = (point.x - line.from.x, point.y - line.from.y)
  spec (span, along, side) = (dx * dx + dy * dy, px * dx + py * dy, dx * py - dy * px)

  // The nearest spot is one of the ends, or else straight across from the point.
  if along <= 0 {
    prove is_near(line, 0, 1, point)
  } else if along >= span {
    prove is_near(line, 1, 1, point)
  } else {
    straight_across(line, point, along, span, side)
  }
}

proof fn straight_across(line: Line, point: Point, along: Int, span: Int, side: Int) {
  spec (dx, dy) = (line.to.x - line.from.x, line.to.y - line.from.y)
  spec x = span * (point.x - line.from.x) - along * dx
  spec y = span * (point.y - line.from.y) - along * dy

  require x == -(side * dy) and y == side * dx
  require 0 < along < span and span == dx * dx + dy * dy and side * side <= 4 * span

  claim is_near(line, along, span, point)

  squares_add_up(x, y, dx, dy, side, span)
}

proof fn squares_add_up(x: Int, y: Int, dx: Int, dy: Int, side: Int, span: Int) {
  require x == -(side * dy) and y == side * dx and span == dx * dx + dy * dy

  claim x * x + y * y == side * side * span
}
