// What becomes of an insect. There's no luck in it: it depends on the threads where it strikes.
import ./geometry { Line, Point }
import ./insects { Insect, Outcome, Strike }
import ./sector { Sector }
import ./vector { Vector }
import ./web { Strand, Web, are_joined }

const hole_radius = 240

// An insect that's this close to a sticky thread is in the mesh, even if it touches nothing.
const near_miss = 80.0

pub fn is_torn(strand: Strand, strikes: [Strike]) -> Bool {
  strand.material == :sticky
    and strikes.any(it => it.outcome == :tore and strand.line.passes_within(hole_radius, it.point))
}

// What's left of a web after these strikes.
pub fn left_whole(web: Web, strikes: [Strike]) -> List<Strand> {
  // Both ends of every thread that's left are on wood, or on an earlier thread that's left too.
  claim are_joined(result)
  claim every strand in result { web.strands.has(strand) }

  // Only sticky threads are ever lost, and only to a tear.
  claim every strand in web.strands {
    result.has(strand) or (strand.material == :sticky and any it in strikes { it.outcome == :tore })
  }

  web.strands.filter(strand => not is_torn(strand, strikes))
}

// `strands` are those that are still whole.
pub fn strike(insect: Insect, point: Point, hub: Point, strands: [Strand]) -> Strike {
  claim result.insect == insect and result.point == point
  claim if result.outcome == :escaped { insect is :gnat | :fly }
  claim if result.outcome == :tore { insect is :moth | :beetle }

  // Only sticky silk stops an insect.
  claim result.outcome == :missed or any strand in strands { strand.material == :sticky }

  offsets = sticky_offsets(point, hub, strands)
  touched = offsets.count(offset => offset <= F64(insect.span) / 2.0)
  outcome = if touched >= insect.grip {
    Outcome.caught
  } else if touched == 0 and offsets.all(offset => offset > near_miss) {
    Outcome.missed
  } else if insect.is_heavy {
    Outcome.tore
  } else {
    Outcome.escaped
  }

  Strike { insect, point, sector: Sector.at((Vector.of(point) - Vector.of(hub)).angle()), outcome }
}

// Follows a ray from the hub through the point, and gives the distance from the point to each
// sticky thread that crosses it.
fn sticky_offsets(point: Point, hub: Point, strands: [Strand]) -> List<F64> {
  ray = Line { from: hub, to: point }
  outward = Vector.of(point) - Vector.of(hub)
  radius = outward.length()

  // The spiral runs clockwise. Where two threads meet on the ray, only the first one counts.
  crossing = strands.filter(it => {
    it.material == :sticky and ray.side_of(it.line.from) < 0 and ray.side_of(it.line.to) >= 0
  })

  crossing.map(it => (vector.distance_to(it.line, hub, outward / radius) - radius).abs())
}
