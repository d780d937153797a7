import ./geometry { Point }

const meal = Strike {
  insect: :fly,
  point: Point { x: 3000, y: 1500 },
  sector: :top,
  outcome: :caught,
}

test "a night takes five insects, is kept once, and leaves its twigs for the next" {
  var diary = Diary()
  for _ in 0..6 { diary.record(meal) }
  for _ in 0..2 { diary.end_night() }
  for _ in 0..2 { diary.begin_evening() }
  diary.record(meal)
  expect diary.kept() == [Night { twigs: first_twigs, strikes: List.filled(5, meal) }]
  expect diary.tonight == Night { twigs: first_twigs } and diary.phase == :dusk
}

test "night doesn't fall until there's room for a web" {
  var diary = Diary { past: [], tonight: Night { twigs: Twigs { tips: [] } }, phase: :dusk }
  diary.begin_night()
  expect diary.phase == :dusk
  diary.set_twigs(first_twigs)
  diary.begin_night()
  expect diary.phase == :night
}

test "a kept web is spun from what she knew before its own night" {
  var diary = Diary()
  diary.record(meal)
  diary.end_night()
  diary.begin_evening()
  diary.begin_night()
  diary.end_night()
  expect keepsakes(diary.kept()).map(it => (it.number, it.memory.meals())) == [(1, 0), (2, 12)]
}
