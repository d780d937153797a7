const middle = Point { x: 3000, y: 3000 }

// Ten sticky threads to the right of the hub, of which the first is at x = 4000.
fn ladder(gap: Int) -> List<Strand> {
  List.filled_by(10, i => {
    x = 4000 + gap * i
    Strand {
      line: Line { from: Point { x, y: 2800 }, to: Point { x, y: 3200 } },
      material: :sticky,
    }
  })
}

fn fate(insect: Insect, x: geometry.X, strands: [Strand]) -> Outcome {
  strike(insect, Point { x, y: 3000 }, middle, strands).outcome
}

test "a wide mesh holds a fly, lets a gnat through and is torn by a beetle" {
  expect fate(:fly, 4370, ladder(90)) == :caught
  expect fate(:gnat, 4370, ladder(90)) == :escaped
  expect fate(:beetle, 4370, ladder(90)) == :tore
  expect fate(:gnat, 4055, ladder(110)) == :escaped
}

test "a moth is held by four threads, and tears three" {
  expect fate(:moth, 4405, ladder(90)) == :caught
  expect fate(:moth, 4360, ladder(90)) == :tore
}

test "a fine mesh holds them all" { expect fate(each(Insect.all), 4200, ladder(45)) == :caught }

test "an insect misses outside the spiral, at the hub and on the far side" {
  expect fate(each(Insect.all), each(5100, 3500, 3000, 1630), ladder(90)) == :missed
}

test "dry silk holds nothing" {
  expect fate(:fly, 4370, ladder(90).map(it => Strand { ..it, material: :hub })) == :missed
}

test "a tear leaves a hole that the next insect flies through" {
  tear = strike(:beetle, Point { x: 4360, y: 3000 }, middle, ladder(90))
  whole = ladder(90).filter(strand => not is_torn(strand, [tear]))
  expect tear.sector == :right and whole.size == 5
  expect fate(:fly, 4360, whole) == :missed
  expect not is_torn(Strand { ..ladder(90)[4], material: :spoke }, [tear])
}
