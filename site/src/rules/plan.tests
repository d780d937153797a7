import random
import ../testing/webs { any_point, taught }
import ./geometry { distance }
import ./twigs { first_twigs }

fn first_plan(memory: Memory) -> Plan {
  plan_web(first_twigs, memory, :mending) else panic("the first twigs leave room for a web")
}

// Where a sector's threads of one material end. A wedge may share a knot, which is listed once.
fn knots_in(plan: Plan, sector: Sector, material: Material) -> List<Point> {
  var knots = List<Point>()
  for thread in plan.threads {
    if thread.material == material and not knots.has(thread.line.to) { knots.push(thread.line.to) }
  }

  knots.sorted_by(point => (point.x, point.y)).filter(point => {
    // The small turn keeps a spoke that's on an edge from being rounded into the sector before.
    Sector.at((Vector.of(point) - Vector.of(plan.hub)).angle() + 0.01) == sector
  })
}

fn reach_in(plan: Plan, sector: Sector) -> Int {
  knots_in(plan, sector, :sticky).map(point => distance(plan.hub, point)).max() else 0
}

test "her first web is whole, and has room" {
  plan = first_plan(Memory {})
  expect plan.scale == 100 and plan.cramped.is_empty()
  expect Sector.all.all(sector => 1540 <= reach_in(plan, sector) <= 1652)
}

test "a catch enlarges the sector where it struck, and the far side draws in" {
  sector = each(Sector.all)
  far_side = Sector.all[(Int(sector) + 4) % 8]
  (before, after) = (first_plan(Memory {}), first_plan(taught(1, :fly, :caught, sector)))
  expect reach_in(after, sector) > reach_in(before, sector) + 100
  expect reach_in(after, far_side) < reach_in(before, far_side)
}

test "an escape puts more turns in the same space, and leaves the far side alone" {
  sector = each(Sector.all)
  far_side = Sector.all[(Int(sector) + 4) % 8]
  (before, after) = (first_plan(Memory {}), first_plan(taught(1, :gnat, :escaped, sector)))
  expect knots_in(after, sector, :sticky).size >= knots_in(before, sector, :sticky).size + 6
  expect (reach_in(after, sector) - reach_in(before, sector)).abs() < 25
  expect knots_in(after, far_side, :sticky) == knots_in(before, far_side, :sticky)
}

test "a tear adds spokes to its sector" {
  plan = first_plan(taught(1, :beetle, :tore, :top))
  expect knots_in(plan, :top, :spoke).size == 5 and knots_in(plan, :bottom, :spoke).size == 3
}

test "a sector that outgrows the frame is cramped" {
  expect first_plan(taught(5, :moth, :caught, :top)).cramped == [Sector.top]
}

// How far the spiral reaches along each spoke in a sector, leaving out the two on its edges.
fn reaches_inside(plan: Plan, sector: Sector) -> List<Int> {
  knots = knots_in(plan, sector, :sticky)
  knots_in(plan, sector, :spoke).filter_map(end => {
    angle = (Vector.of(end) - Vector.of(plan.hub)).angle()
    if Sector.at(angle - 0.01) != sector { return none }
    spoke = Line { from: plan.hub, to: end }
    knots.filter(knot => spoke.touches(knot)).map(knot => distance(plan.hub, knot)).max()
  })
}

test "a sector is cramped if its spokes are, though a corner of the frame lies between them" {
  tips = [(2684, 5064), (1228, 694), (1723, 632), (1347, 1300), (5655, 2124)]
  twigs = Twigs { tips: tips.map(((x, y)) => Point { x, y }) }
  before =
    plan_web(twigs, taught(3, :fly, :caught, :upper_left), :mending) else panic("there's room")
  after =
    plan_web(twigs, taught(4, :fly, :caught, :upper_left), :mending) else panic("there's room")
  expect reaches_inside(after, :upper_left).max() == reaches_inside(before, :upper_left).max()
  expect after.cramped.has(:upper_left)
}

// Generated values are mostly small, so this spreads the twigs over the whole window.
test "a catch enlarges its sector along every spoke, unless she's short of room or silk" {
  set_time_limit(120s)
  var rng = random.new(11), unwarned = 0
  while unwarned < 300 {
    var twigs = Twigs { tips: [] }
    for _ in 0..3 + rng.below(4) { twigs.add(any_point(edit rng)) }
    (sector, meals) = (Sector.all[rng.below(8)], rng.below(5))
    after = plan_web(twigs, taught(meals + 1, :fly, :caught, sector), :mending) else continue
    if after.cramped.has(sector) or after.scale < 100 { continue }
    unwarned += 1
    before =
      plan_web(twigs, taught(meals, :fly, :caught, sector), :mending) else panic("there's room")
    (was, now) = (reaches_inside(before, sector), reaches_inside(after, sector))
    expect now.size == 2 and now[0] > was[0] and now[1] > was[1]
  }
}

test "a fine mesh on an empty stomach makes a smaller web" {
  plan = first_plan(Memory {
    lessons: Sector.all.flat_map(it => taught(2, :gnat, :escaped, it).lessons),
  })

  expect plan.scale < 100
  expect plan.supply - 10_000 < plan.threads.sum(thread => thread.silk()) <= plan.supply
}
