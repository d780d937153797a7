import random
import ../testing/saves { sample_entries }
import ../testing/webs { beetles, hunt_of, keepsakes, night_of, orb_of, play, right }
import ./entries { Night }

const middle = Point { x: 3000, y: 3000 }

// Ten sticky threads to the right of the hub, of which the first is at x = 4000.
fn ladder(gap: Int) -> List<Strand> {
  List.filled_by(10, i => {
    x = 4000 + gap * i
    Strand {
      line: Line { from: Point { x, y: 2800 }, to: Point { x, y: 3200 } },
      material: :sticky,
    }
  })
}

fn fate(insect: Insect, x: geometry.X, strands: [Strand]) -> Outcome {
  strike(insect, Point { x, y: 3000 }, middle, strands, insect.grip).outcome
}

test "a wide mesh holds a fly, lets a gnat through and is torn by a beetle" {
  expect fate(:fly, 4370, ladder(90)) == :caught
  expect fate(:gnat, 4370, ladder(90)) == :escaped
  expect fate(:beetle, 4370, ladder(90)) == :tore
  expect fate(:gnat, 4055, ladder(110)) == :escaped
}

test "a moth is held by four threads, and tears three" {
  expect fate(:moth, 4405, ladder(90)) == :caught
  expect fate(:moth, 4360, ladder(90)) == :tore
}

test "a fine mesh holds them all" { expect fate(each(Insect.all), 4200, ladder(45)) == :caught }

test "an insect misses outside the spiral, at the hub and on the far side" {
  expect fate(each(Insect.all), each(5100, 3500, 3000, 1630), ladder(90)) == :missed
}

test "dry silk holds nothing" {
  expect fate(:fly, 4370, ladder(90).map(it => Strand { ..it, material: :hub })) == :missed
}

test "a tear leaves a hole that the next insect flies through" {
  tear = strike(:beetle, Point { x: 4360, y: 3000 }, middle, ladder(90), 7)
  whole = ladder(90).filter(strand => not strand.is_taken_by(tear.point))
  expect tear.sector == :right and whole.size == 5
  expect fate(:fly, 4360, whole) == :missed
  expect not Strand { ..ladder(90)[4], material: :spoke }.is_taken_by(tear.point)
}

// An insect strikes at x = 4000, and there's a sticky thread at each of these distances from it.
fn fate_among(insect: Insect, offsets: [Int]) -> Outcome {
  threads = offsets.map(offset => Strand {
    line: Line {
      from: Point { x: 4000 + offset, y: 2800 },
      to: Point { x: 4000 + offset, y: 3200 },
    },
    material: :sticky,
  })

  fate(insect, 4000, threads)
}

// The numbers are those in README.md's table, with half of each insect's width as its reach.
test "an insect is held by just enough threads, if they all lie across it" {
  (insect, needed, reach, otherwise) = each(
    (Insect.gnat, 2, 50, Outcome.escaped),
    (Insect.fly, 2, 110, Outcome.escaped),
    (Insect.moth, 4, 160, Outcome.tore),
    (Insect.beetle, 7, 170, Outcome.tore),
  )

  side = each(-1, 1)
  one_short = List.filled_by(needed - 1, i => 5 * i)
  expect fate_among(insect, one_short) == otherwise
  expect fate_among(insect, one_short + [side * reach]) == :caught
  expect fate_among(insect, one_short + [side * (reach + 1)]) == otherwise
}

test "a gnat that touches nothing has escaped if it came within 8 mm of a thread" {
  expect fate_among(:gnat, [80]) == :escaped and fate_among(:gnat, [81]) == :missed
}

test "a beetle that brushes one thread tears it" {
  expect fate_among(:beetle, [170]) == :tore and fate_among(:beetle, [171]) == :missed
}

test "only a tear makes a hole, and it takes the threads within 24 mm" {
  outcome = each(Outcome.all)
  hit = Strike { insect: :moth, point: Point { x: 4000, y: 3000 }, sector: :right, outcome }
  web = Hunt(orb_of(keepsakes(sample_entries())[0]), [hit]).web
  expect web.strands.any(it => not it.is_whole()) == (outcome == :tore)
  expect ladder(80)[3].is_taken_by(hit.point)
  expect not ladder(80)[3].is_taken_by(Point { x: 3999, y: 3000 })
}

test "the insects of a saved diary meet the same fates if they're released again" {
  for keepsake in keepsakes(sample_entries()) {
    (orb, strikes) = (orb_of(keepsake), night_of(keepsake).strikes)
    for i, saved in strikes {
      expect Hunt(orb, strikes[..i]).meet(saved.insect, saved.point) == saved
    }
  }
}

// Whether a thread crosses the line from the hub within half an insect's width of its middle.
fn is_under(prey: Strike, hub: Point, thread: Strand) -> Bool {
  (from, to) = (Vector.of(thread.line.from), Vector.of(thread.line.to))
  outward = Vector.of(prey.point) - Vector.of(hub)
  (before, after) = (outward.cross(from - Vector.of(hub)), outward.cross(to - Vector.of(hub)))
  if thread.material != :sticky or before >= 0.0 or after < 0.0 { return false }
  crossing = from.mix(to, before / (before - after))
  (crossing - Vector.of(prey.point)).length() <= F64(prey.insect.span) / 2.0 + 0.000001
}

// Five insects strike close together, so that their holes and their threads overlap.
test "a catch hangs for just as long as one of the threads that caught it is left" {
  set_time_limit(120s)
  var keepsake = copy keepsakes(sample_entries())[each(0, 3, 9)]
  keepsake.entry = :whole(Night { ..night_of(keepsake), rules: each(Rules.all) })
  orb = orb_of(keepsake)
  var rng = random.new(keepsake.number), fallen = 0, hanging_by_one = 0
  for _ in 0..150 {
    (x, y) = (1600 + rng.below(2400), 1200 + rng.below(2400))
    var hunt = Hunt(orb, []), catches = List<(Strike, List<Strand>)>()
    for i in 0..5 {
      (insect, point) =
        (Insect.all[rng.below(4)], Point { x: x + rng.below(400), y: y + rng.below(400) })
      before = hunt.web.whole()
      hit = hunt.meet(insect, point)
      hunt.record(i, hit)
      if hit.outcome == :caught {
        catches.push((hit, before.filter(thread => is_under(hit, orb.plan.hub, thread))))
      }

      whole = hunt.web.whole()
      held = catches.filter(((_, threads)) => threads.any(thread => whole.has(thread)))
      expect hunt.hanging().map(it => (it.insect, it.point))
        == held.map(it => (it.0.insect, it.0.point))
      fallen += catches.size - held.size
      hanging_by_one += held.count(((_, threads)) => threads.count(it => whole.has(it)) == 1)
    }
  }

  expect fallen > 0 and hanging_by_one > 0
}

test "a recorded catch doesn't hang if its web has been spun again with no thread there" {
  fly = Strike { insect: :fly, point: Point { x: 4900, y: 2555 }, sector: :right, outcome: :caught }
  held = Strike { ..fly, point: Point { x: 4032, y: 2555 } }
  hunt = Hunt(orb_of(keepsakes(sample_entries())[0]), [fly, held])
  expect hunt.hanging().map(it => it.point) == [held.point]
}

test "four threads hold a beetle where she has three extra spokes, unless the night is an old one" {
  first = play([], beetles(2))
  rules = each(Rules.all)
  hunt = hunt_of([first, Night { twigs: first.twigs, rules }])
  (braced, bare) = (hunt.meet(:beetle, right), hunt.meet(:beetle, Point { x: 2232, y: 2555 }))
  expect first.strikes.all(it => it.outcome == :tore) and bare.outcome == :tore
  expect (braced.outcome == :caught) == (rules == :mending)
  for hit in [braced, bare] {
    expect hunt.web.strands.count(thread => is_under(hit, hunt.hub, thread)) == 4
  }
}
