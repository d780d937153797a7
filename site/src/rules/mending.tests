import random
import ../testing/saves { entries_of, sample_nights }
import ../testing/webs {
  any_point, beetles, hunt_of, hunt_of_entries, keepsakes, memory_of, orb_of, play, right,
}
import ./entries { Night, damaged_night }
import ./geometry { Line }
import ./hunt { Hunt }
import ./insects { Insect, Outcome, Strike }
import ./twigs { Twigs }
import ./vector { Vector }
import ./weaver { Orb, spin }

fn outcomes(night: Night) -> List<Outcome> { night.strikes.map(it => it.outcome) }

fn tears(hunt: Hunt) -> List<(Int, Int)> {
  hunt.holes.map((_, hole) => (Int(hole.taken), Int(hole.mended)))
}

test "she lays a beetle's 15 threads again, and they catch a fly" {
  night = play([], [(Insect.beetle, right), (Insect.fly, right)])
  hunt = hunt_of([night])
  expect outcomes(night) == [Outcome.tore, :caught] and tears(hunt) == [(15, 15)]
  expect (hunt.web.mending_silk() + 5) / 10 == 386 and (hunt.web.used + 500) / 1000 == 171
  expect hunt.hanging().size == 1
}

test "five beetles at one spot use up her silk" {
  hunts = List.filled_by(6, count => hunt_of([play([], beetles(count))]))
  expect tears(hunts[5]) == [(15, 15), (15, 15), (15, 15), (15, 5), (5, 0)]
  expect (hunts[4].web.used - hunts[3].web.used + 5) / 10 == 147
  expect (hunts[5].web.used + 50) / 100 == 1798
  expect hunts[5].web.whole().size == hunts[0].web.whole().size - 15
}

test "a catch falls with the last of its own threads, though both holes are mended" {
  insects = [
    (Insect.fly, right),
    (Insect.beetle, Point { x: 4332, y: 2555 }),
    (Insect.beetle, Point { x: 3857, y: 2555 }),
    (Insect.fly, right),
  ]

  hunts = List.filled_by(4, i => hunt_of([play([], insects[..=i])]))
  expect hunts.map(it => it.hanging().size) == [1, 1, 0, 1]
  expect outcomes(play([], insects)) == [Outcome.caught, :tore, :tore, :caught]
  expect hunts[3].holes.all((_, hole) => hole.mended == hole.taken)
}

test "a night under the original rules leaves its hole open" {
  hunt = hunt_of([Night { ..play([], beetles(1)), rules: :original }])
  expect tears(hunt) == [(15, 0)] and hunt.web.used == 166_736
  expect hunt.meet(:fly, right).outcome == :missed
}

test "after a damaged night, mends are worked out afresh, and a tear may take nothing" {
  fed = play([], List.filled(5, (Insect.fly, right)))
  night = play([fed], [(Insect.beetle, Point { x: 5082, y: 2555 }), (Insect.beetle, right)])
  expect outcomes(night) == [Outcome.tore, :tore]
  expect tears(hunt_of([fed, night])).all(((taken, mended)) => taken == mended > 0)
  expect tears(hunt_of_entries([damaged_night, :whole(night)])) == [(0, 0), (15, 15)]
}

// A plain model, from README.md's rules. It has a place for each thread of her first spinning.
data Model { threads: List<Line>, is_there: List<Bool>, silk_left: Int }

// Returns the threads that she lays.
fn Model.tear_and_mend(edit self, point: Point) -> List<Line> {
  var laid = List<Line>(), has_stopped = false
  for i, thread in copy @threads {
    if not @is_there[i] or not thread.passes_within(240, point) { continue }
    if thread.length() > @silk_left { has_stopped = true }
    if has_stopped {
      @is_there[i] = false
    } else {
      @silk_left -= thread.length()
      laid.push(thread)
    }
  }

  laid
}

fn Model.left(self) -> List<Line> {
  var lines = List<Line>()
  for i, thread in @threads {
    if @is_there[i] { lines.push(thread) }
  }

  lines
}

// Five holes overlap, so that one tear takes scars and first threads together.
fn expect_mends_as_modeled(orb: Orb, edit rng: random.Rng) -> List<Strike> {
  spiral = orb.web.strands.filter(it => it.material == :sticky).map(it => it.line)
  var strikes = List<Strike>(), before = Hunt(orb, [])
  var model = Model {
    threads: spiral,
    is_there: List.filled(spiral.size, true),
    silk_left: orb.web.supply - orb.web.used,
  }

  middle = Vector.of(spiral[rng.below(spiral.size)].from)
  for i in 0..5 {
    point = (middle + Vector { x: rng.float() - 0.5, y: rng.float() - 0.5 } * 600.0).point()
    strikes.push(Strike { ..before.meet(:beetle, point), outcome: :tore })
    hunt = Hunt(orb, strikes)
    (web, laid) = (hunt.web, model.tear_and_mend(point))
    expect web.strands[before.web.strands.size..].map(it => it.line) == laid
    expect web.supply - web.used == model.silk_left
    expect web.mending_silk() == web.used - orb.web.used
    left = web.whole().filter(it => it.material == :sticky).map(it => it.line)
    expect left.size == model.left().size and Set.of(left) == Set.of(model.left())

    hole = hunt.holes.get(i) else panic("each tear has a hole")
    walk = web.route[hole.set_out..]
    expect hole.mended == laid.size and walk[0] == hunt.hub and walk.last() == hunt.hub
    expect (walk.size == 1) == laid.is_empty()
    before = hunt
  }

  strikes
}

test "she mends as a plain model does, and goes from the hub and back" {
  set_time_limit(120s)
  nights = sample_nights().map(night => Night { ..night, rules: :mending })
  orb = orb_of(keepsakes(entries_of(nights))[each(0..11)])
  var rng = random.new(orb.web.used)
  for _ in 0..12 { _ = expect_mends_as_modeled(orb, edit rng) }
}

test "so she does through a summer of changing twigs, tears, catches and escapes" {
  set_time_limit(120s)
  var rng = random.new(3), nights = List<Night>()
  while nights.size < 100 {
    var night = Night { twigs: Twigs { tips: [] }, rules: :mending }
    for _ in 0..3 + rng.below(7) { night.twigs.add(any_point(edit rng)) }
    orb = spin(night.twigs, memory_of(nights), :mending) else continue
    for strike in expect_mends_as_modeled(orb, edit rng) {
      night.strikes.push(Strike { ..strike, outcome: Outcome.all[rng.below(4)] })
    }

    nights.push(night)
  }
}
