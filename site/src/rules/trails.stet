// Her map of the knots in a web, by which she finds the shortest way from one to another.
import ./geometry { Point }
import ./vector { Vector }
import ./web { Strand }

// A walk to a point, along the strand that has this index.
pub data Leg { along: Size, to: Point }

data Knot { point: Point, place: Vector, strands: List<Size> = [] }

pub type Trails {
  knots: List<Knot> = [],
  knot_at: Map<Point, Size> = Map(),
  knots_on: List<List<Size>> = [],
}

pub fn Trails.new() -> Trails { Trails {} }

// Adds the strands that have been laid since the last call.
pub fn Trails.learn(edit self, strands: [Strand]) {
  for index in @knots_on.size..strands.size {
    @knots_on.push([])
    for end in [strands[index].line.from, strands[index].line.to] {
      knot = @mark(end, strands[..index])
      @join(knot, index)
    }
  }
}

// Finds the knot at a point, or makes one on the first strand that passes through it.
fn Trails.mark(edit self, point: Point, strands: [Strand]) -> Size {
  if @knot_at.get(point) is some(known) { return known }
  knot = @knots.size
  @knots.push(Knot { point, place: Vector.of(point) })
  @knot_at[point] = knot
  if strands.find_where(strand => strand.line.touches(point)) is some(index) { @join(knot, index) }
  knot
}

fn Trails.join(edit self, knot: Size, strand: Size) {
  @knots[knot].strands.push(strand)
  @knots_on[strand].push(knot)
}

// One way of arriving at a knot. `estimate` adds the straight line from there to the goal.
data Arrival { knot: Size, from: Size, along: Size?, walked: F64, estimate: F64 }

fn is_more_promising(a: Arrival, b: Arrival) -> Bool { a.estimate < b.estimate }

// This is an A* search. It gives none if no whole strands lead there.
pub fn Trails.way(edit self, from: Point, to: Point, strands: [Strand]) -> List<Leg>? {
  start = @mark(from, strands)
  goal = @mark(to, strands)
  var reached = Map<Size, Arrival>(), open = Heap<Arrival>()
  open.push(
    Arrival { knot: start, from: start, along: none, walked: 0.0, estimate: 0.0 },
    is_more_promising,
  )
  while open.pop(is_more_promising) is some(arrival) {
    if reached.has(arrival.knot) { continue }
    reached[arrival.knot] = arrival
    if arrival.knot == goal { return @retrace(reached, goal) }
    @explore(arrival, goal, strands, edit open)
  }

  none
}

fn Trails.explore(self, arrival: Arrival, goal: Size, strands: [Strand], edit open: Heap<Arrival>) {
  here = @knots[arrival.knot]
  for strand in here.strands {
    // Every knot on the strand that she came by has been offered already.
    if arrival.along == strand or not strands[strand].is_whole() { continue }
    for knot in @knots_on[strand] {
      walked = arrival.walked + (@knots[knot].place - here.place).length()
      estimate = walked + (@knots[goal].place - @knots[knot].place).length()
      open.push(
        Arrival { knot, from: arrival.knot, along: strand, walked, estimate },
        is_more_promising,
      )
    }
  }
}

fn Trails.retrace(self, reached: Map<Size, Arrival>, goal: Size) -> List<Leg> {
  var legs = List<Leg>(), knot = goal
  while reached.get(knot) is some(arrival) and arrival.along is some(along) {
    legs.push(Leg { along, to: @knots[knot].point })
    knot = arrival.from
  }

  legs.reversed()
}
