// What becomes of an insect. There's no luck in it: it depends on the threads where it strikes.
import ./design { threads_to_hold }
import ./entries { Rules }
import ./geometry { Line, Point }
import ./insects { Insect, Outcome, Strike }
import ./memory { Memory }
import ./mending { Hole, mend_hole, patch_for }
import ./sector { Sector }
import ./vector { Vector }
import ./weaver { Orb }
import ./web { Strand, Web }

// An insect that's this close to a sticky thread is in the mesh, even if it touches nothing.
const near_miss = 80.0

// `laid` is how many strands there were when it struck. No later one holds it.
pub data Catch { insect: Insect, point: Point, laid: Size }

// A night's web, and what the insects and her mends have done to it so far.
pub type Hunt {
  pub readonly web: Web,
  pub readonly hub: Point,
  memory: Memory,
  rules: Rules,
  catches: List<Catch> = [],

  // Each tear's hole, by its place among the night's strikes.
  pub readonly holes: Map<Int, Hole> = Map(),
}
  claim every prey in @catches { prey.laid <= @web.strands.size }

// The strikes are taken as they were recorded. So if the web has been spun again after a damaged
// night, one may find no threads.
pub fn Hunt.new(orb: Orb, strikes: [Strike]) -> Hunt {
  spec spun = orb.web.strands
  claim result.hub == orb.plan.hub and result.memory == orb.memory and result.rules == orb.rules
  claim result.web.supply == orb.web.supply and result.web.wood() == orb.web.wood()

  // A night from before she could mend never gains a thread.
  claim result.web.strands.size >= spun.size
  claim if orb.rules == :original { result.web.strands.size == spun.size }

  // Each thread of her first spinning stays where it was, and is lost just if a tear reached it.
  claim every i, was in spun {
    result.web.strands[i] == Strand { ..was, torn: result.web.strands[i].torn }
      and result.web.strands[i].is_whole() == (was.is_whole() and not is_reached(was, strikes))
  }

  claim result.catches.map(it => (it.insect, it.point))
    == strikes.filter(it => it.outcome == :caught).map(it => (it.insect, it.point))

  var hunt = Hunt { web: orb.web, hub: orb.plan.hub, memory: orb.memory, rules: orb.rules }
  for i, hit in strikes { hunt.record(i, hit) }
  hunt
}

spec fn is_reached(strand: Strand, strikes: [Strike]) -> Bool {
  any hit in strikes { hit.outcome == :tore and strand.is_taken_by(hit.point) }
}

// A mend is settled along with its tear, so no fate depends on how fast the insects come.
fn Hunt.record(edit self, index: Int, hit: Strike) {
  spec before = old @web.strands
  claim identical(self, Hunt { ..old self, web: @web, catches: @catches, holes: @holes })
  claim @web.supply == old @web.supply and @web.wood() == old @web.wood()
  claim @web.strands.size >= before.size
  claim every i, was in before {
    @web.strands[i] == Strand { ..was, torn: @web.strands[i].torn }
      and @web.strands[i].is_whole()
        == (was.is_whole() and not (hit.outcome == :tore and was.is_taken_by(hit.point)))
  }

  // She only lays threads that this tear took, between their old ends.
  claim every i in before.size..@web.strands.size {
    hit.outcome == :tore
      and @rules == :mending
      and @web.strands[i].is_scar()
      and any was in before {
        was.is_taken_by(hit.point) and was.line == @web.strands[i].line
      }
  }

  // Only the threads that are there as an insect strikes can hold it.
  spec caught = Catch { insect: hit.insect, point: hit.point, laid: before.size }
  claim @catches == if hit.outcome == :caught { old @catches + [caught] } else { old @catches }

  // No mend brings back a catch that has fallen, and only a tear brings one down.
  claim every prey in old @catches {
    if is_held(prey, @web.strands, @hub) {
      is_held(prey, before, @hub)
    } else {
      hit.outcome == :tore or not is_held(prey, before, @hub)
    }
  }

  if hit.outcome == :caught {
    @catches.push(Catch { insect: hit.insect, point: hit.point, laid: @web.strands.size })
  } else if hit.outcome == :tore {
    patch = patch_for(@web, hit.point)
    @web.tear(hit.point)
    @holes[index] = match @rules {
      :original => Hole { taken: patch.size }
      :mending => mend_hole(edit @web, @hub, patch)
    }
  }
}

// What would become of the next insect.
pub fn Hunt.meet(self, insect: Insect, point: Point) -> Strike {
  grip = threads_to_hold(insect, sector_of(point, @hub), @memory, @rules)
  strike(insect, point, @hub, @web.whole(), grip)
}

fn sector_of(point: Point, hub: Point) -> Sector {
  Sector.at((Vector.of(point) - Vector.of(hub)).angle())
}

// `strands` are those that are still whole, and it takes `grip` of them to hold the insect.
pub fn strike(insect: Insect, point: Point, hub: Point, strands: [Strand], grip: Int) -> Strike {
  require grip >= 2
  claim result.insect == insect and result.point == point
  claim if result.outcome == :escaped { insect is :gnat | :fly }
  claim if result.outcome == :tore { insect is :moth | :beetle }

  // Only sticky silk stops an insect.
  claim result.outcome == :missed or any strand in strands { strand.material == :sticky }

  offsets = strands.filter_map(strand => sticky_offset(point, hub, strand))
  touched = offsets.count(offset => lies_across(insect, offset))
  outcome = if touched >= grip {
    Outcome.caught
  } else if touched == 0 and offsets.all(offset => offset > near_miss) {
    Outcome.missed
  } else if insect.is_heavy {
    Outcome.tore
  } else {
    Outcome.escaped
  }

  Strike { insect, point, sector: sector_of(point, hub), outcome }
}

// The catches that are still in the web.
pub fn Hunt.hanging(self) -> List<Catch> {
  // A catch hangs for just as long as one of the threads that caught it is left.
  claim every prey in result { @catches.has(prey) }
  claim every prey in @catches { result.has(prey) == is_held(prey, @web.strands, @hub) }

  @catches.filter(prey => {
    @web.strands[..prey.laid].any(thread => thread.is_whole() and holds(thread, prey, @hub))
  })
}

spec fn is_held(prey: Catch, strands: [Strand], hub: Point) -> Bool {
  any i, thread in strands {
    i < prey.laid and thread.is_whole() and holds(thread, prey, hub)
  }
}

fn holds(thread: Strand, prey: Catch, hub: Point) -> Bool {
  sticky_offset(prey.point, hub, thread) is some(offset) and lies_across(prey.insect, offset)
}

fn lies_across(insect: Insect, offset: F64) -> Bool { offset <= F64(insect.span) / 2.0 }

// Follows a ray from the hub through the point. If the strand is a sticky thread that crosses it,
// this gives the distance from the point to there.
fn sticky_offset(point: Point, hub: Point, strand: Strand) -> F64? {
  (ray, line) = (Line { from: hub, to: point }, strand.line)

  // The spiral runs clockwise. Where two threads meet on the ray, only the first one counts.
  if strand.material != :sticky or ray.side_of(line.from) >= 0 or ray.side_of(line.to) < 0 {
    return none
  }

  outward = Vector.of(point) - Vector.of(hub)
  radius = outward.length()
  (vector.distance_to(line, hub, outward / radius) - radius).abs()
}
