// Winds a spiral over spokes that don't all want the same number of turns. Where a sector needs
// extra turns, they start and end as wedges, like the turnbacks in a real web.
import ./geometry { Line, Point }
import ./vector { scatter }

// The stretch of a spoke that the spiral covers, as distances from the hub.
pub data Band { spoke: Line, outer: F64, inner: F64, turns: Int } where turns >= 1

// The threads in the order that they're laid, which is clockwise and from the outside in.
pub fn wind(bands: [Band]) -> List<Line> {
  var threads = List<Line>()
  var turns_done = List.filled(bands.size, 0)
  var previous: Point? = none, was_fresh = false
  for rank in lap_ranks(bands.map(band => band.turns).max() else 0) {
    for i, band in bands {
      is_fresh = rank < band.turns
      if is_fresh { turns_done[i] += 1 }
      here = knot(bands, i, turns_done[i] - 1)

      // Two old knots already have a thread between them.
      if previous is some(from) and (is_fresh or was_fresh) {
        threads.push(Line { from, to: here })
      }

      previous = here
      was_fresh = is_fresh
    }
  }

  threads
}

// A spoke with n turns gets a fresh knot on the laps whose rank is below n. The golden ratio
// spreads those laps evenly for every n, and the first lap has rank 0, so it ties every spoke.
fn lap_ranks(laps: Int) -> List<Int> {
  keys = List.filled_by(laps, lap => (F64(lap) * 0.618034).floor_mod(1.0))
  keys.map(key => keys.count(other => other < key))
}

fn knot(bands: [Band], index: Int, turn: Int) -> Point {
  band = bands[index]
  wobble = 0.22 * scatter(index, turn)
  wound = (F64(turn) + F64(index) / F64(bands.size) + wobble) / F64(band.turns)
  radius = band.outer - (band.outer - band.inner) * wound
  vector.along(band.spoke, radius / F64(band.spoke.length())).point()
}
