// What becomes of an insect. There's no luck in it: it depends on the threads where it strikes.
import ./geometry { Line, Point }
import ./insects { Insect, Outcome, Strike }
import ./sector { Sector }
import ./vector { Vector }
import ./web { Strand, Web, are_joined }

const hole_radius = 240

// An insect that's this close to a sticky thread is in the mesh, even if it touches nothing.
const near_miss = 80.0

pub fn is_torn(strand: Strand, strikes: [Strike]) -> Bool {
  strand.material == :sticky
    and strikes.any(it => it.outcome == :tore and strand.line.passes_within(hole_radius, it.point))
}

// What's left of a web after these strikes.
pub fn left_whole(web: Web, strikes: [Strike]) -> List<Strand> {
  // Both ends of every thread that's left are on wood, or on an earlier thread that's left too.
  claim are_joined(result)
  claim every strand in result { web.strands.has(strand) }

  // Only sticky threads are ever lost, and only to a tear.
  claim every strand in web.strands {
    result.has(strand) or (strand.material == :sticky and any it in strikes { it.outcome == :tore })
  }

  web.strands.filter(strand => not is_torn(strand, strikes))
}

// `strands` are those that are still whole.
pub fn strike(insect: Insect, point: Point, hub: Point, strands: [Strand]) -> Strike {
  claim result.insect == insect and result.point == point
  claim if result.outcome == :escaped { insect is :gnat | :fly }
  claim if result.outcome == :tore { insect is :moth | :beetle }

  // Only sticky silk stops an insect.
  claim result.outcome == :missed or any strand in strands { strand.material == :sticky }

  offsets = strands.filter_map(strand => sticky_offset(point, hub, strand))
  touched = offsets.count(offset => lies_across(insect, offset))
  outcome = if touched >= insect.grip {
    Outcome.caught
  } else if touched == 0 and offsets.all(offset => offset > near_miss) {
    Outcome.missed
  } else if insect.is_heavy {
    Outcome.tore
  } else {
    Outcome.escaped
  }

  Strike { insect, point, sector: Sector.at((Vector.of(point) - Vector.of(hub)).angle()), outcome }
}

// The catches that are still in the web after these strikes.
pub fn left_hanging(web: Web, hub: Point, strikes: [Strike]) -> List<Strike> {
  claim every prey in result { prey.outcome == :caught and strikes.has(prey) }

  // No catch hangs where all its threads have been torn away.
  claim every prey in result {
    every thread in web.strands {
      not holds(thread, prey, hub)
        or any other in web.strands { holds(other, prey, hub) and not is_torn(other, strikes) }
    }
  }

  // A catch stays while one of its threads is left, and only a tear can bring it down.
  claim every prey in strikes {
    if prey.outcome == :caught and not result.has(prey) {
      (any it in strikes { it.outcome == :tore })
        and every thread in web.strands { not holds(thread, prey, hub) or is_torn(thread, strikes) }
    }
  }

  strikes.filter(prey => prey.outcome == :caught and not has_fallen(prey, web, hub, strikes))
}

// A web that's spun again after a damaged night may have no thread where a catch was recorded. No
// tear has brought that one down, so it stays.
fn has_fallen(prey: Strike, web: Web, hub: Point, strikes: [Strike]) -> Bool {
  threads = web.strands.filter(thread => holds(thread, prey, hub))
  not threads.is_empty() and threads.all(thread => is_torn(thread, strikes))
}

fn holds(thread: Strand, prey: Strike, hub: Point) -> Bool {
  sticky_offset(prey.point, hub, thread) is some(offset) and lies_across(prey.insect, offset)
}

fn lies_across(insect: Insect, offset: F64) -> Bool { offset <= F64(insect.span) / 2.0 }

// Follows a ray from the hub through the point. If the strand is a sticky thread that crosses it,
// this gives the distance from the point to there.
fn sticky_offset(point: Point, hub: Point, strand: Strand) -> F64? {
  (ray, line) = (Line { from: hub, to: point }, strand.line)

  // The spiral runs clockwise. Where two threads meet on the ray, only the first one counts.
  if strand.material != :sticky or ray.side_of(line.from) >= 0 or ray.side_of(line.to) < 0 {
    return none
  }

  outward = Vector.of(point) - Vector.of(hub)
  radius = outward.length()
  (vector.distance_to(line, hub, outward / radius) - radius).abs()
}
