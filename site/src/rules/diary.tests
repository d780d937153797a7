import ../testing/saves {
  SampleIndex, entries_of, entry_text, nights_of, old_save_with_tips, sample_entries, sample_nights,
  sample_save, sample_without, save_of_entries,
}
import ../testing/webs { fingerprint, keepsakes }
import ./geometry { Point }

const meal = Strike {
  insect: :fly,
  point: Point { x: 3000, y: 1500 },
  sector: :top,
  outcome: :caught,
}

test "a night takes five insects, is kept once, and leaves its twigs for the next" {
  var diary = Diary()
  for _ in 0..6 { diary.record(meal) }
  for _ in 0..2 { diary.end_night() }
  for _ in 0..2 { diary.begin_evening() }
  diary.record(meal)
  expect nights_of(diary.kept())
    == [Night { twigs: first_twigs, rules: :mending, strikes: List.filled(5, meal) }]
  expect diary.tonight == Night { twigs: first_twigs, rules: :mending } and diary.phase == :dusk
}

test "night doesn't fall until there's room for a web" {
  var diary = Diary { past: [], tonight: Night { twigs: Twigs { tips: [] } }, phase: :dusk }
  diary.begin_night()
  expect diary.phase == :dusk
  diary.set_twigs(first_twigs)
  diary.begin_night()
  expect diary.phase == :night
}

test "a kept web is spun from what she knew before its own night" {
  var diary = Diary()
  diary.record(meal)
  diary.end_night()
  diary.begin_evening()
  diary.begin_night()
  diary.end_night()
  expect keepsakes(diary.kept()).map(it => (it.number, it.memory.meals())) == [(1, 0), (2, 12)]
}

// If this fails, the change redraws the collections that people have saved. Don't paste in the new
// answers: keep spinning their nights the old way, and mark new nights in the save.
test "a saved diary gives the very threads that it always has" {
  expect keepsakes(sample_entries()).map(fingerprint) == [
    "472 strands, 14 torn, 166736, e4002ad3c2dfdb04",
    "519 strands, 20 torn, 173772, 5d740b6753330d28",
    "520 strands, 4 torn, 189574, 97f2570eca96bd78",
    "592 strands, 39 torn, 204029, 2b51cb95a426d5ae",
    "565 strands, 20 torn, 159782, 868817d92b6231f4",
    "622 strands, 0 torn, 180040, 47c5d31b1cd4bc0c",
    "594 strands, 25 torn, 209907, 5bbf5c0d9dd1254e",
    "690 strands, 0 torn, 221079, 386d6bdb4af33a9b",
    "624 strands, 0 torn, 200421, 3bf9712404b06044",
    "620 strands, 44 torn, 198264, c053e321ece1d805",
    "647 strands, 15 torn, 214542, 67054f2b67e48bca",
  ]
}

// The same goes for these, which are the sample's twigs and strikes on nights of mending.
test "a diary of mended nights gives the very threads that it always has" {
  nights = sample_nights().map(night => Night { ..night, rules: :mending })
  expect keepsakes(entries_of(nights)).map(fingerprint) == [
    "486 strands, 14 torn, 170691, e2b32b983945db6b",
    "539 strands, 20 torn, 176298, ec96ee118ec912d4",
    "504 strands, 1 torn, 183950, 14161b498e2ed072",
    "601 strands, 41 torn, 204531, fbbd94a93d7aa100",
    "585 strands, 20 torn, 163357, 4b4d8039fa5c268a",
    "622 strands, 0 torn, 180040, 47c5d31b1cd4bc0c",
    "556 strands, 20 torn, 195205, 65b5f29d55b55bff",
    "645 strands, 0 torn, 205688, a4894da83dbb6a76",
    "624 strands, 0 torn, 200421, 3bf9712404b06044",
    "642 strands, 44 torn, 201410, fd19142b049c02c2",
    "607 strands, 14 torn, 198846, 87415c33d22f2588",
  ]
}

test "a save from before she could mend keeps its rules until she next begins a night" {
  phase = each(Phase.all)
  var diary = json.decode<Diary>(old_save_with_tips(roomy, phase))
  diary.begin_night()
  diary.record(meal)
  diary.end_night()
  diary.begin_evening()
  diary.begin_night()
  expect (nights_of(diary.past)[0].rules == :mending) == (phase == :dusk)
    and diary.tonight.rules == :mending
}

const roomy = `{"x":400,"y":300},{"x":5600,"y":300},{"x":5600,"y":3459}`
const just_too_tight = `{"x":400,"y":300},{"x":5600,"y":300},{"x":5600,"y":3458}`

test "a save with no room for tonight's web can only be read at dusk" {
  phase = each(Phase.all)
  cramped = old_save_with_tips(each("", just_too_tight), phase)
  expect (json.try_decode<Diary>(cramped) is not none) == (phase == :dusk)
  expect json.try_decode<Diary>(old_save_with_tips(roomy, phase)) is not none
}

test "an earlier night with no web doesn't cost the rest of the collection" {
  diary = json.decode<Diary>(old_save_with_tips(roomy, :dawn, past: `{"twigs":{"tips":[]}}`))
  expect diary.kept().size == 2
}

test "whichever dawns are removed, the rest keep their numbers, their webs and her memory" (
  chosen: List<SampleIndex>,
) {
  var diary = json.decode<Diary>(sample_save)
  dawns = keepsakes(sample_entries())
  for i, index in chosen {
    expect diary.remove(dawns[index]) == (index != 10 and not chosen[..i].has(index))
  }

  expect keepsakes(diary.kept())
    == dawns.filter(it => it.number == 11 or not chosen.has(it.number - 1))
  expect recall(diary.kept()) == recall(sample_entries())
}

test "what she'll remember tomorrow is what she'd recall from all the nights" {
  kept = sample_entries()[..each(1..=11)]
  expect json.decode<Diary>(save_of_entries(kept, :night)).next_memory() == recall(kept)
}

// Night 5 had a catch, a tear and a miss.
test "all that's saved of a removed night is what she remembers of it" {
  expect entry_text(sample_without([5]).past[4])
    == `{"twigs":{"tips":[]},"is_damaged":false,"rules":"original","removed":[`
      + `{"insect":"fly","sector":"left","outcome":"caught"},`
      + `{"insect":"beetle","sector":"upper_right","outcome":"tore"}],"strikes":[]}`
}

test "another dawn under the same number isn't removed" {
  var diary = json.decode<Diary>(sample_save)
  dawns = keepsakes(sample_entries())
  other = each(
    Keepsake { ..dawns[5], entry: dawns[6].entry },
    Keepsake { ..dawns[5], memory: dawns[6].memory },
    Keepsake { ..dawns[5], number: 0 },
    Keepsake { ..dawns[5], number: 12 },
  )

  expect not diary.remove(other) and diary.kept() == sample_entries()
}

type Step =
  | set_twigs(Twigs)
  | restore_twigs
  | begin_night
  | record(Strike)
  | end_night
  | begin_evening
  | remove(u8)

test "whatever is done, and in any order, the save reads back" (steps: List<Step>) {
  var diary = Diary()
  for step in steps {
    match step {
      :set_twigs(chosen) => diary.set_twigs(chosen)
      :restore_twigs => diary.set_twigs(first_twigs)
      :begin_night => diary.begin_night()
      :record(strike) => diary.record(strike)
      :end_night => diary.end_night()
      :begin_evening => diary.begin_evening()
      :remove(at) => if keepsakes(diary.kept()).get(at % 3) is some(dawn) { _ = diary.remove(dawn) }
    }

    expect json.try_decode<Diary>(json.encode(diary)) == diary
  }
}
