// Points and lines in the window. They're whole tenths of a millimeter from its top left corner, so
// that the rules about them are exact.

pub const width = 6000
pub const height = 5400

// A point on a slanting line has to be rounded, so it counts as on the line if it's this close.
const knot_radius = 2

pub type X = Int where 0 <= it <= width
pub type Y = Int where 0 <= it <= height

pub data Point { x: X, y: Y }
pub data Line { from: Point, to: Point }

fn squared_distance(a: Point, b: Point) -> Int {
  (a.x - b.x) * (a.x - b.x) + (a.y - b.y) * (a.y - b.y)
}

// It's rounded up, so that a thread never takes more silk than is counted for it.
pub fn distance(a: Point, b: Point) -> Int {
  claim result >= 0 and result * result >= squared_distance(a, b)
  claim result == 0 or (result - 1) * (result - 1) < squared_distance(a, b)

  square = squared_distance(a, b)
  root = square.isqrt()
  if root * root == square { root } else { root + 1 }
}

pub fn Line.length(self) -> Int { distance(@from, @to) }

// This is positive if the point is on the right of someone who walks the line, and negative if it's
// on their left. Its size is the line's length times the point's distance from it.
pub fn Line.side_of(self, point: Point) -> Int {
  (@to.x - @from.x) * (point.y - @from.y) - (@to.y - @from.y) * (point.x - @from.x)
}

pub fn Line.passes_within(self, radius: u16, point: Point) -> Bool {
  limit = Int(radius) * radius
  span = squared_distance(@from, @to)
  along = (point.x - @from.x) * (@to.x - @from.x) + (point.y - @from.y) * (@to.y - @from.y)
  if along <= 0 { return squared_distance(@from, point) <= limit }
  if along >= span { return squared_distance(@to, point) <= limit }
  @side_of(point) * @side_of(point) <= limit * span
}

pub fn Line.touches(self, point: Point) -> Bool { @passes_within(knot_radius, point) }
