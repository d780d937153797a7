// Fits her design between the twigs, as a list of threads to lay. It's only a proposal, since a Web
// decides whether each thread can be laid.
import ./design { Design, design_of, silk_reserve, silk_supply }
import ./entries { Rules }
import ./geometry { Line, Point }
import ./memory { Memory }
import ./sector { Sector, sector_angle }
import ./spiral { Band }
import ./twigs { Twigs, sides }
import ./vector { Vector, along, scatter }
import ./web { Material, Strand }

// She leaves the silk dry within this distance of the hub, where she sits.
pub const free_zone = 340.0

// The spiral stops short of the frame, at this share of a spoke's length.
const usable_share = 0.95

pub data Plan {
  hub: Point,
  threads: List<Strand>,

  // The silk that she has for these threads, and what she keeps back for mends.
  supply: Size,
  reserve: Size,

  // The spiral's size, as a percentage. It's under 100 if she can't afford the whole design.
  scale: Int,

  // The sectors that she'd make larger if the frame weren't in the way.
  cramped: List<Sector>,
}

// It's none if the twigs leave too little room.
pub fn plan_web(twigs: Twigs, memory: Memory, rules: Rules) -> Plan? {
  hub = try twigs.hub()
  designs = Sector.all.map(sector => design_of(memory, sector))
  reserve = silk_reserve(memory, rules)
  supply = silk_supply(memory) - reserve

  frame = sides(twigs.outline())
  braces = corner_braces(frame)
  rim = sides(braces.flat_map(brace => [brace.from, brace.to]))
  fans = Sector.all.map(sector => {
    spoke_angles(sector, designs[Int(sector)].spokes).map(angle => spoke_to(rim, hub, angle))
  })

  spokes = fans.flat_map(fan => fan)
  dry = made_of(:frame, frame + braces)
    + made_of(:spoke, laying_order(spokes, designs[..4].sum(design => design.spokes)))
    + made_of(:hub, spiral.wind(spokes.map(spoke => Band {
      spoke,
      outer: 200.0,
      inner: 70.0,
      turns: 3,
    })))

  (scale, sticky) = affordable_spiral(spokes, designs, supply - dry.sum(thread => thread.silk()))

  // The spoke on a sector's edge is as much its neighbor's, so it doesn't count.
  cramped = Sector.all.filter(sector => {
    fans[Int(sector)][1..].any(spoke => wanted_on(spoke, designs, it => it.reach) > room_on(spoke))
  })

  Plan { hub, threads: dry + made_of(:sticky, sticky), supply, reserve, scale, cramped }
}

// Where the spiral's edge would be, if she had all the room and silk that she wanted.
pub fn wanted_edge(hub: Point, memory: Memory) -> List<Vector> {
  designs = Sector.all.map(sector => design_of(memory, sector))
  List.filled_by(90, step => {
    angle = F64(4 * step).to_radians()
    Vector.of(hub) + Vector.toward(angle) * blend(designs, angle, design => design.reach)
  })
}

fn made_of(material: Material, lines: [Line]) -> List<Strand> {
  lines.map(line => Strand { line, material })
}

// A short thread across each corner of the frame.
fn corner_braces(frame: [Line]) -> List<Line> {
  List.filled_by(frame.size, i => Line {
    from: along(frame[i], 0.82).point(),
    to: along(frame[(i + 1) % frame.size], 0.18).point(),
  })
}

// A sector's first spoke is exactly on its edge, and the others stray a little.
fn spoke_angles(sector: Sector, count: Int) -> List<F64> {
  List.filled_by(count, i => {
    stray = if i == 0 { 0.0 } else { 0.3 * (scatter(Int(sector), i) - 0.5) }
    sector.first_angle() + sector_angle * (F64(i) + stray) / F64(count)
  })
}

// The rim goes clockwise, so a spoke ends on the side that starts on its left and ends on its
// right.
fn spoke_to(rim: [Line], hub: Point, angle: F64) -> Line {
  (center, heading) = (Vector.of(hub), Vector.toward(angle))
  facing = rim.first_where(it => {
    heading.cross(Vector.of(it.from) - center) < 0.0
      and heading.cross(Vector.of(it.to) - center) >= 0.0
  })

  side = facing else panic("the rim surrounds the hub")
  Line { from: hub, to: (center + heading * vector.distance_to(side, hub, heading)).point() }
}

// There's no hub until a thread crosses the whole frame, so the first spoke and the one `opposite`
// it are laid as one. She then works on the two halves in turn, which keeps the pull even.
fn laying_order(spokes: [Line], opposite: Int) -> List<Line> {
  var order: List<Line> = [Line { from: spokes[0].to, to: spokes[opposite].to }]
  for i in 1..spokes.size {
    if i < opposite { order.push(spokes[i]) }
    if opposite + i < spokes.size { order.push(spokes[opposite + i]) }
  }

  order
}

fn room_on(spoke: Line) -> F64 { F64(spoke.length()) * usable_share }

// If silk is short she keeps the mesh, and makes the whole spiral smaller.
fn affordable_spiral(spokes: [Line], designs: [Design], silk: Int) -> (Int, List<Line>) {
  for shrunk in 0..100 by 2 {
    scale = 100 - shrunk
    threads = spiral.wind(spokes.map(spoke => sticky_band(spoke, designs, scale)))
    if threads.sum(thread => thread.length()) <= silk { return (scale, threads) }
  }

  (0, [])
}

fn sticky_band(spoke: Line, designs: [Design], scale: Int) -> Band {
  reach = min(wanted_on(spoke, designs, it => it.reach), room_on(spoke))
  depth = (reach - free_zone) * F64(scale) / 100.0
  turns = (depth / wanted_on(spoke, designs, it => it.gap)).round().to_int_clamped(low: 1)
  Band { spoke, outer: free_zone + depth, inner: free_zone, turns }
}

fn wanted_on(spoke: Line, designs: [Design], measure: fn(Design) -> Int) -> F64 {
  blend(designs, (Vector.of(spoke.to) - Vector.of(spoke.from)).angle(), measure)
}

// A measure has its sector's own value in the middle of it, and eases into its neighbors'.
fn blend(designs: [Design], angle: F64, measure: fn(Design) -> Int) -> F64 {
  place = angle / sector_angle
  before = place.floor().to_int_clamped()
  share = place - place.floor()
  eased = share * share * (3.0 - 2.0 * share)
  F64(measure(designs[before.floor_mod(8)])) * (1.0 - eased)
    + F64(measure(designs[(before + 1).floor_mod(8)])) * eased
}
