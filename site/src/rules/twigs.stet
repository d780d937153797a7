// The twigs that are wedged into the window frame, and the outline that she can stretch round them.
import ./geometry { Line, Point, distance, height, width }
import ./vector { Vector }

pub const most_twigs = 9

// How far a twig's tip may be from the nearest side of the window.
const shortest = 200
const longest = 1300

// She needs this much room on every side of the hub.
const least_room = 900

// A twig is known by its tip, which is where she ties her frame.
pub data Twigs { tips: List<Point> } where tips.size <= most_twigs

pub const first_twigs = Twigs {
  tips: [
    Point { x: 1500, y: 520 },
    Point { x: 4750, y: 640 },
    Point { x: 5480, y: 3400 },
    Point { x: 3100, y: 4950 },
    Point { x: 520, y: 3500 },
  ],
}

// Does nothing if there are no twigs left. A new one goes first, since she waits on the last.
pub fn Twigs.add(edit self, point: Point) {
  if @tips.size < most_twigs { @tips.insert(0, nearest_tip(point)) }
}

pub fn Twigs.remove(edit self, tip: Point) {
  if @tips.find(tip) is some(index) { @tips.remove(index) }
}

pub fn Twigs.tip_near(self, point: Point, radius: Int) -> Point? {
  @tips.filter(tip => distance(tip, point) <= radius).min_by(tip => distance(tip, point))
}

// The nearest place to this point that a twig can reach.
pub fn nearest_tip(point: Point) -> Point {
  inside = Point {
    x: point.x.clamp(shortest, width - shortest),
    y: point.y.clamp(shortest, height - shortest),
  }

  edge = nearest_edge(inside)
  reach = distance(edge, inside)
  if reach <= longest { return inside }
  vector.along(Line { from: edge, to: inside }, F64(longest) / F64(reach)).point()
}

fn nearest_edge(point: Point) -> Point {
  if min(point.x, width - point.x) < min(point.y, height - point.y) {
    Point { x: if point.x < width / 2 { 0 } else { width }, y: point.y }
  } else {
    Point { x: point.x, y: if point.y < height / 2 { 0 } else { height } }
  }
}

// A twig from its root to its tip. It leans toward the middle of the window.
pub fn stem(tip: Point) -> Line {
  claim result.from.x is 0 | geometry.width or result.from.y is 0 | geometry.height

  edge = nearest_edge(tip)
  outward = Vector.of(edge) - Vector.of(Point { x: width / 2, y: height / 2 })
  lean = F64(distance(edge, tip)) / F64(width / 2)
  Line { from: (Vector.of(edge) + outward * lean).point(), to: tip }
}

// All that she can stand on before there's any silk: the window's four sides, and then the twigs.
pub fn Twigs.wood(self) -> List<Line> {
  claim result.size == 4 + @tips.size
  claim runs(result[0], 0, 0, width, 0) and runs(result[1], width, 0, width, height)
  claim runs(result[2], width, height, 0, height) and runs(result[3], 0, height, 0, 0)
  claim every i, tip in @tips { result[4 + i] == stem(tip) and result[4 + i].to == tip }

  corners = [
    Point { x: 0, y: 0 },
    Point { x: width, y: 0 },
    Point { x: width, y: height },
    Point { x: 0, y: height },
  ]

  sides(corners) + @tips.map(stem)
}

spec fn runs(line: Line, from_x: Int, from_y: Int, to_x: Int, to_y: Int) -> Bool {
  line.from.x == from_x and line.from.y == from_y and line.to.x == to_x and line.to.y == to_y
}

pub fn sides(corners: [Point]) -> List<Line> {
  List.filled_by(corners.size, i => Line { from: corners[i], to: corners[(i + 1) % corners.size] })
}

// The tips that a thread would touch if it were pulled tight round them all, in clockwise order.
pub fn Twigs.outline(self) -> List<Point> {
  ordered = @tips.sorted_by(tip => (tip.y, tip.x))
  half_outline(ordered) + half_outline(ordered.reversed())
}

// This is one pass of Andrew's monotone chain. It leaves its last point to the other pass.
fn half_outline(points: [Point]) -> List<Point> {
  var chain = List<Point>()
  for point in points {
    while chain is [.., from, to] and Line { from, to }.side_of(point) <= 0 { chain.pop() }
    chain.push(point)
  }

  chain.pop()
  chain
}

// The outline's center of gravity, or none if the twigs leave too little room for a web.
pub fn Twigs.hub(self) -> Point? {
  frame = sides(@outline())
  if frame.size < 3 { return none }
  var moment = Vector {}, weight = 0.0
  for side in frame {
    (from, to) = (Vector.of(side.from), Vector.of(side.to))
    moment += (from + to) * from.cross(to)
    weight += 3.0 * from.cross(to)
  }

  hub = (moment / weight).point()
  if frame.any(side => side.passes_within(least_room, hub)) { none } else { hub }
}
