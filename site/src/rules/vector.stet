// Directions and in-between places, in the same units as a Point, with y pointing down.
import ./geometry { Line, Point }

pub data Vector { x: F64 = 0.0, y: F64 = 0.0 }
pub Vector is vector

pub fn Vector.of(point: Point) -> Vector { Vector { x: F64(point.x), y: F64(point.y) } }

// Angles are in radians, clockwise from the right.
pub fn Vector.toward(angle: F64) -> Vector { Vector { x: angle.cos(), y: angle.sin() } }

pub fn Vector.angle(self) -> F64 { @y.atan2(@x) }
pub fn Vector.length(self) -> F64 { (@x * @x + @y * @y).sqrt() }
pub fn Vector.cross(self, other: Vector) -> F64 { @x * other.y - @y * other.x }
pub fn Vector.mix(self, other: Vector, share: F64) -> Vector { self + (other - self) * share }

// The nearest point in the window.
pub fn Vector.point(self) -> Point {
  Point {
    x: @x.round().to_int_clamped(0, geometry.width),
    y: @y.round().to_int_clamped(0, geometry.height),
  }
}

pub fn along(line: Line, share: F64) -> Vector {
  Vector.of(line.from).mix(Vector.of(line.to), share)
}

pub fn nearest_on(line: Line, place: Vector) -> Vector {
  (way, offset) = (Vector.of(line.to) - Vector.of(line.from), place - Vector.of(line.from))
  along(line, ((way.x * offset.x + way.y * offset.y) / way.length().powi(2)).clamp(0.0, 1.0))
}

// How far it is from `start`, along a heading of length 1, to where the line would be crossed from
// its right to its left if it went on forever. It's infinite for a heading that goes the other way.
pub fn distance_to(line: Line, start: Point, heading: Vector) -> F64 {
  closing = heading.cross(Vector.of(line.to) - Vector.of(line.from))
  if closing > 0.0 { F64(line.side_of(start)) / closing } else { F64.infinity() }
}

// A number from 0 to 1 that looks random, but is always the same for the same arguments.
pub fn scatter(a: Int, b: Int) -> F64 {
  wave = (F64(a) * 12.9898 + F64(b) * 78.233 + 1.0).sin() * 43758.5453
  wave - wave.floor()
}
