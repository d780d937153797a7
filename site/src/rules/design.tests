import ../testing/webs { memory_of }
import ./entries { Entry, Night, removed_night }
import ./geometry { Point }
import ./insects { Insect, Outcome, Strike }
import ./memory { recall }
import ./twigs { Twigs, first_twigs }

fn night_with(insect: Insect, outcome: Outcome) -> Night {
  strike = Strike { insect, point: Point { x: 3000, y: 1500 }, sector: :top, outcome }
  Night { twigs: first_twigs, strikes: [strike] }
}

test "a fly enlarges its sector, draws the others in and gives her more silk" {
  fed = memory_of([night_with(:fly, :caught)])
  expect design_of(fed, :top) == Design { reach: 1650 + 294, gap: 90, spokes: 3 }
  expect design_of(fed, :left) == Design { reach: 1650 - 70, gap: 90, spokes: 3 }
  expect silk_supply(fed) == 180_000 + 9056
}

test "an escape tightens its own sector, and a tear gives it spokes" {
  expect design_of(memory_of([night_with(:gnat, :escaped)]), :top) == Design { ..plain, gap: 72 }
  expect design_of(memory_of([night_with(:gnat, :escaped)]), :upper_left) == plain
  expect design_of(memory_of([night_with(:beetle, :tore)]), :top) == Design { ..plain, spokes: 5 }
}

test "a meal fades each night, and is forgotten after six" {
  var nights: List<Night> = [night_with(:moth, :caught)]
  for strength in [18, 15, 12, 9, 6, 3, 0] {
    expect memory_of(nights).felt(:caught, :top) == strength
    nights.push(Night { twigs: first_twigs })
  }
}

test "twigs, misses and the exact spots leave no trace in her memory" (
  kept: List<Entry>,
  other: Twigs,
  point: Point,
) {
  altered = kept.map(entry => match entry {
    :whole(night) => Entry.whole(Night {
      twigs: other,
      strikes: night.strikes.filter(it => it.outcome != :missed).map(it => Strike { ..it, point }),
    })
    :damaged(_, _) => Entry.whole(Night { twigs: other })
    :removed(traces, _) => removed_night(traces)
  })

  expect recall(altered) == recall(kept)
}

test "a larger meal gives her more reach and more silk" {
  fed = Insect.all.map(insect => memory_of([night_with(insect, :caught)]))
  expect fed.map(it => design_of(it, :top).reach - 1650) == [164, 294, 400, 486]
  expect fed.map(it => silk_supply(it) - 180_000) == [4660, 9056, 13_211, 17_142]
}

test "each strike counts once, under its own outcome and sector" {
  beetle = night_with(:beetle, :caught).strikes[0]
  busy = Night {
    twigs: first_twigs,
    strikes: [
      beetle,
      beetle,
      Strike { ..beetle, sector: :left },
      Strike { ..beetle, outcome: :tore },
    ],
  }

  remembered = memory_of([night_with(:gnat, :caught), busy])
  expect remembered.felt(:caught, :top) == 5 + 24 + 24 and remembered.felt(:caught, :left) == 24
  expect remembered.felt(:tore, :top) == 6 and remembered.felt(:escaped, :top) == 0
  expect remembered.meals() == 5 + 3 * 24
}

test "she keeps back 40 cm for each tear until she forgets it, and 2 m at most" {
  var nights = List<Night>()
  for reserve in [4000, 8000, 12_000, 16_000, 20_000, 20_000] {
    nights.push(night_with(:moth, :tore))
    expect silk_reserve(memory_of(nights), :mending) == reserve
    expect silk_reserve(memory_of(nights), :original) == 0
  }

  for reserve in [20_000, 16_000, 12_000, 8000, 4000, 0] {
    nights.push(night_with(:gnat, :escaped))
    expect silk_reserve(memory_of(nights), :mending) == reserve
  }
}

test "each extra spoke saves a thread against a moth or a beetle, down to two" {
  torn = night_with(:beetle, :tore)
  (nights, grips) = each(
    (List<Night>(), [2, 2, 4, 7]),
    ([torn, night_with(:gnat, :escaped)].list(), [2, 2, 3, 6]),
    ([torn].list(), [2, 2, 2, 5]),
    ([torn, torn].list(), [2, 2, 2, 4]),
  )

  memory = memory_of(nights)
  expect Insect.all.map(it => threads_to_hold(it, :top, memory, :mending)) == grips
  expect Insect.all.map(it => threads_to_hold(it, :left, memory, :mending)) == [2, 2, 4, 7]
  expect Insect.all.map(it => threads_to_hold(it, :top, memory, :original)) == [2, 2, 4, 7]
}
