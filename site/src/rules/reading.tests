import ./diary { Phase, sample_nights, save_with, spoil }
import ./memory { Night, recall }
import ./twigs { first_twigs }

// Ways to damage a night that leave the save as JSON.
type Damage =
  | text_for_number
  | outside_the_window
  | ten_more_twigs
  | six_insects
  | unknown_insect
  | renamed_field
  | brackets_in_text
  | number_for_night
  | null_for_night
  | empty_object

fn damaged_text(night: Night, damage: Damage) -> Text {
  text = json.encode(night)
  strike = `{"insect":"fly","point":{"x":1,"y":1},"sector":"top","outcome":"missed"}`
  with_strikes = spoil(json.encode(Night { twigs: night.twigs }), "[]", "[?]")
  match damage {
    :text_for_number => spoil(text, `[{`, `[{"x":"?","y":1},{`)
    :outside_the_window => spoil(text, `"y":`, `"y":99`)
    :ten_more_twigs => spoil(text, `[`, `[` + `{"x":1,"y":1},`.repeat(10))
    :six_insects => spoil(with_strikes, "?", List.filled(6, strike).join(","))
    :unknown_insect => spoil(with_strikes, "?", spoil(strike, "fly", "wasp"))
    :renamed_field => spoil(text, "twigs", "sticks")
    :brackets_in_text => spoil(with_strikes, "?", `"]},{"`)
    :number_for_night => "3"
    :null_for_night => "null"
    :empty_object => `{}`
  }
}

fn save_from(nights: [Text], phase: Str) -> Text {
  (past, tonight) = (nights[..nights.size - 1].join(","), nights[nights.size - 1])
  `{"past":[` + past + `],"tonight":` + tonight + `,"phase":"` + phase + `"}`
}

// The save was made at the dawn of the last of these nights, and `lost` were then damaged.
fn expect_only_lost(save: Str, nights: [Night], lost: [Int]) {
  reading = read_diary(save)
  expect reading is not none
  diary = reading?.diary else return
  last = nights.size - 1
  expect diary.past.size == last
  for i, night in diary.past {
    if lost.has(i) {
      expect night.is_damaged and recall([night]).lessons.is_empty()
    } else {
      expect night == nights[i]
    }
  }

  if lost.has(last) {
    expect reading?.loss == :everything
    expect diary.tonight == Night { twigs: first_twigs } and diary.phase == :dusk
  } else {
    expect reading?.loss == :nothing
    expect diary.tonight == nights[last] and diary.phase == :dawn
  }
}

type SampleIndex = Int where 0 <= it < 11

test "whichever nights are damaged, and however, the others are kept under their own numbers" (
  earlier: List<(SampleIndex, Damage?)>,
  tonight: (SampleIndex, Damage?),
) {
  sample = sample_nights()
  var nights = List<Night>(), texts = List<Text>(), lost = List<Int>()
  for i, (index, damage) in earlier + [tonight] {
    nights.push(sample[index])
    texts.push(damage.map(it => damaged_text(sample[index], it)) else json.encode(sample[index]))
    if damage is not none { lost.push(i) }
  }

  expect_only_lost(save_from(texts, "dawn"), nights, lost)
}

test "a night that has begun with no room for a web begins again, and one at dusk is left alone" {
  phase = each(Phase.all)
  reading = read_diary(save_with("", phase, past: "3")) else panic("the nights can be told apart")
  expect reading.diary.past.size == 1 and reading.diary.phase == :dusk
  expect reading.diary.tonight.twigs.tips.size == if phase == :dusk { 0 } else { 5 }
  expect (reading.loss == :everything) == (phase != :dusk)
}

test "if just the time of day is wrong, tonight keeps its twigs and its insects" {
  (index, wrong, phase) =
    each((10, "noon", Phase.night), (10, "dusk", Phase.night), (5, "", Phase.dusk))
  night = sample_nights()[index]
  reading = read_diary(save_from([json.encode(night)], wrong)) else panic("there's a night")
  expect reading.diary.tonight == night and reading.diary.phase == phase
  expect reading.loss == :time_of_day
}

test "a text with no nights to tell apart isn't a diary" {
  night = json.encode(sample_nights()[0])
  expect read_diary(
    each(
      "",
      "hello",
      `{}`,
      `{"past":3}`,
      `{"past":["tense"],"future":[]}`,
      `{"moons":[1,2],"phase":"night"}`,
      night,
      "[{night}]",
      `{"past":3,"tonight":` + night + `,"phase":"dawn"}`,
    )
  ) is none
}
