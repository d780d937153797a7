import ../testing/saves {
  SampleIndex, entries_of, entry_text, night_text, old_save_with_tips, sample_entries,
  sample_nights, sample_save, sample_without, save_of_texts, spoil, with_night_2_spoiled,
}
import ../testing/webs { fingerprint, keepsakes }
import ./diary { Phase }
import ./entries { Night, damaged_night, removed_night }
import ./memory { recall }
import ./twigs { first_twigs }

// Ways to damage a night. After the last four, the save is no longer JSON.
type Damage =
  | text_for_number
  | outside_the_window
  | ten_more_twigs
  | six_insects
  | unknown_insect
  | renamed_field
  | brackets_in_text
  | number_for_night
  | null_for_night
  | empty_object
  | bare_word
  | lost_quote
  | lost_brace
  | extra_bracket

fn damaged_text(night: Night, damage: Damage) -> Text {
  text = night_text(night)
  strike = `{"insect":"fly","point":{"x":1,"y":1},"sector":"top","outcome":"missed"}`
  with_strikes = spoil(night_text(Night { twigs: night.twigs }), "[]", "[?]")
  match damage {
    :text_for_number => spoil(text, `[{`, `[{"x":"?","y":1},{`)
    :outside_the_window => spoil(text, `"y":`, `"y":99`)
    :ten_more_twigs => spoil(text, `[`, `[` + `{"x":1,"y":1},`.repeat(10))
    :six_insects => spoil(with_strikes, "?", List.filled(6, strike).join(","))
    :unknown_insect => spoil(with_strikes, "?", spoil(strike, "fly", "wasp"))
    :renamed_field => spoil(text, "twigs", "sticks")
    :brackets_in_text => spoil(with_strikes, "?", `"]},{"`)
    :number_for_night => "3"
    :null_for_night => "null"
    :empty_object => `{}`
    :bare_word => spoil(text, `"x":`, `"x":?`)
    :lost_quote => spoil(text, `"twigs"`, `"twigs`)
    :lost_brace => text[..text.size - 1]
    :extra_bracket => spoil(text, `},`, `}]},`)
  }
}

// The save was made at the dawn of the last of these nights, and `lost` were then damaged.
fn expect_only_lost(save: Str, nights: [Night], lost: [Int]) {
  reading = read_diary(save)
  expect reading is not none
  diary = reading?.diary else return
  last = nights.size - 1
  expect diary.past.size == last
  for i, night in diary.past {
    if lost.has(i) {
      expect night is :damaged(_, _) and recall([night]).lessons.is_empty()
    } else {
      expect night == :whole(nights[i])
    }
  }

  if lost.has(last) {
    expect reading?.loss == :everything
    expect diary.tonight == Night { twigs: first_twigs } and diary.phase == :dusk
  } else {
    expect reading?.loss == :nothing
    expect diary.tonight == nights[last] and diary.phase == :dawn
  }
}

test "whichever nights are damaged, and however, the others are kept under their own numbers" (
  earlier: List<(SampleIndex, Damage?)>,
  tonight: (SampleIndex, Damage?),
) {
  sample = sample_nights()
  var nights = List<Night>(), texts = List<Text>(), lost = List<Int>()
  for i, (index, damage) in earlier + [tonight] {
    nights.push(sample[index])
    texts.push(damage.map(it => damaged_text(sample[index], it)) else night_text(sample[index]))
    if damage is not none { lost.push(i) }
  }

  expect_only_lost(save_of_texts(texts, "dawn"), nights, lost)
}

test "only the six webs after a damaged night change, to what they'd be if it had had no insects" {
  diary = read_diary(with_night_2_spoiled(sample_save))?.diary else panic("it's a diary")
  var unfed = sample_nights()
  unfed[1].strikes.clear()
  (now, before, without) =
    (keepsakes(diary.kept()), keepsakes(sample_entries()), keepsakes(entries_of(unfed)))
  for i in [0, 8, 9, 10] { expect fingerprint(now[i]) == fingerprint(before[i]) }
  for i in 2..8 {
    expect fingerprint(now[i]) == fingerprint(without[i]) and now[i].entry == before[i].entry
    expect now[i].memory != before[i].memory
  }
}

// Some slips change nothing, or leave another night that can be read.
fn expect_others_kept(nights: [Night], index: Int, spoiled: Str) {
  var texts = nights.map(night_text)
  texts[index] = spoiled
  diary = read_diary(save_of_texts(texts, "dawn"))?.diary else panic("no diary with {spoiled}")
  expect diary.past.size == nights.size - 1
  read = diary.past + [Entry.whole(diary.tonight)]
  for i, entry in read { expect i == index or entry == :whole(nights[i]) }

  // A night is never quietly read as less than it was.
  if read_entry(spoiled) is none {
    expect read[index] == :whole(nights[index])
      or read[index] is :damaged(_, _)
      or diary.phase == :dusk
  }
}

fn four_nights() -> List<Night> {
  var nights = [7, 5, 4, 10].map(i => sample_nights()[i])
  for i in 2..4 { nights[i].rules = :mending }
  nights
}

test "no slip of one character, anywhere in a night, costs another night" {
  set_time_limit(120s)
  (nights, index) = (four_nights(), each(0..4))
  text = night_text(nights[index])
  slip = each("", "?", ",", `"`, `{`, `}`, "[", "]")
  for at in 0..text.size {
    expect_others_kept(nights, index, text[..at] + slip + text[at + 1..])
    if at > 0 {
      expect_others_kept(nights, index, text[..at] + slip + text[at..])
    }
  }
}

test "nor does any stretch of a night that's lost or overwritten" (
  from: u16,
  size: u16,
  text_drawn: Text,
) {
  // Junk with a field's name or commas, such as `1,2`, can be the very text of two damaged nights.
  junk = text_drawn.upper_ascii().replace(",", ";")
  (nights, index) = (four_nights(), each(0..4))
  text = night_text(nights[index])
  start = from % text.size
  end = min(start + size, text.size)
  expect_others_kept(nights, index, "?" + junk)
  expect_stretch_read(nights, index, text[..start] + junk + text[end..])
}

// Junk with a `]` can close a night early. That leaves the very text of a shorter night and then
// one that has lost its beginning, so it's read as those two, or as the first if little is left
// over.
fn expect_stretch_read(nights: [Night], index: Int, spoiled: Str) {
  after_list = spoiled.cut_text(`"strikes"`).1?.cut(']').1 else ""
  left_over = after_list.cut('}').1 else ""
  closed = spoiled[..spoiled.size - left_over.size]
  if left_over.is_empty() or json.try_decode<json.RawJson>(closed) is none {
    return expect_others_kept(nights, index, spoiled)
  }

  var texts = nights.map(night_text), expected = entries_of(nights)
  texts[index] = spoiled
  expected[index] = read_entry(closed) else damaged_night
  if index < nights.size - 1 {
    if after_list.contains(",") { expected.insert(index + 1, damaged_night) }
  } else if read_entry(closed) is none {
    // Tonight begins again, and so isn't kept.
    expected.pop()
  }

  expect read_diary(save_of_texts(texts, "dawn"))?.diary.kept() == expected
}

test "a night that junk has closed early can't be told from two nights" {
  nights = four_nights()
  text = night_text(nights[2])
  spoiled = text[..125] + "]" + text[249..]
  expect spoiled == "{night_text(Night { ..nights[2], strikes: [] })},{text[251..]}"
  expect_stretch_read(nights, 2, spoiled)
}

test "nor does a night that has lost its beginning or its end" {
  set_time_limit(120s)
  (nights, index) = (four_nights(), each(0..4))
  text = night_text(nights[index])
  for at in 0..text.size {
    for spoiled in [text[..at], text[at..]] { expect_others_kept(nights, index, spoiled) }
  }
}

test "a scrap of a night isn't counted as another, though it's JSON by itself" {
  nights = four_nights()
  text = night_text(nights[0])
  expect_others_kept(nights, 0, text[..5] + text[48..])
}

// The first and the third have been removed. She remembers two strikes of one, and none of the
// other.
fn four_nights_less_two() -> List<Entry> {
  nights = sample_without([5, 6]).kept()
  [4, 7, 5, 10].map(i => nights[i])
}

test "a slip in a removed night, or beside one, costs no other night and doesn't bring it back" {
  set_time_limit(120s)
  (nights, index) = (four_nights_less_two(), each(0..4))
  slip = each("", "?", ",", `"`, `{`, `}`, "[", "]")
  var texts = nights.map(entry_text)
  text = copy texts[index]
  for at in 0..text.size {
    texts[index] = text[..at] + slip + text[at + 1..]
    diary =
      read_diary(save_of_texts(texts, "dawn"))?.diary else panic("no diary with {texts[index]}")
    read = diary.past + [Entry.whole(diary.tonight)]
    expect read.size == 4
    for i, night in read { expect i == index or night == nights[i] }
    expect read[index].is_removed() == nights[index].is_removed()
      or not texts[index].contains(`"removed"`)
    expect nights[index].is_removed() or not read[index].is_removed()
  }
}

test "a damaged night that has run into a removed one isn't taken for it" {
  texts = four_nights_less_two().map(entry_text)
  save = save_of_texts([texts[1][..60], texts[2][5..], texts[3]], "dawn")
  expect read_diary(save)?.diary.past[0] is some(:damaged(_, _))
}

test "if tonight is marked as removed, it begins again" {
  reading = read_diary(save_of_texts([entry_text(removed_night([]))], each(Phase.all).name))
  expect reading?.loss == :everything and reading?.diary.tonight == Night { twigs: first_twigs }
}

test "a save that's cut short keeps the nights before the cut" {
  set_time_limit(120s)
  nights = four_nights()
  save = save_of_texts(nights.map(night_text), "dawn")
  for size in 0..save.size {
    whole = nights.filter(night => save[..size].contains(night_text(night)))
    diary = read_diary(save[..size])?.diary
    read = diary.map(it => it.past + [Entry.whole(it.tonight)]) else []
    expect read.size >= whole.size and read[..whole.size] == entries_of(whole)
  }
}

test "a night that has begun with no room for a web begins again, and one at dusk is left alone" {
  phase = each(Phase.all)
  reading =
    read_diary(old_save_with_tips("", phase, past: "3")) else panic("the nights can be told apart")
  expect reading.diary.past.size == 1 and reading.diary.phase == :dusk
  expect reading.diary.tonight.twigs.tips.size == if phase == :dusk { 0 } else { 5 }
  expect (reading.loss == :everything) == (phase != :dusk)
}

test "if just the time of day is wrong, tonight keeps its twigs and its insects" {
  (index, wrong, phase) =
    each((10, "noon", Phase.night), (10, "dusk", Phase.night), (5, "", Phase.dusk))
  night = sample_nights()[index]
  reading = read_diary(save_of_texts([night_text(night)], wrong)) else panic("there's a night")
  expect reading.diary.tonight == night and reading.diary.phase == phase
  expect reading.loss == :time_of_day
}

test "a text with no nights to tell apart isn't a diary" {
  night = night_text(sample_nights()[0])
  expect read_diary(
    each(
      "",
      "hello",
      `{}`,
      `{"past":3}`,
      `{"past":["tense"],"future":[]}`,
      `{"moons":[1,2],"phase":"night"}`,
      night,
      "[{night}]",
      `{"past":3,"tonight":` + night + `,"phase":"dawn"}`,
    )
  ) is none
}

test "a backup reads back as the diary that it was made from" (
  past: List<Entry?>,
  tonight: Night?,
) {
  diary = repair(past, tonight, each(Phase.all)).diary
  expect read_backup(backup_of(diary)) == Reading { diary }
}

// What a file may have where a night belongs.
type Filling =
  | whole(SampleIndex)
  | spoiled(SampleIndex, Damage)
  | removed
  | spoiled_removed
  | marked

fn text_of(filling: Filling) -> Text {
  match filling {
    :whole(index) => night_text(sample_nights()[index])
    :spoiled(index, damage) => damaged_text(sample_nights()[index], damage)
    :removed => entry_text(removed_night([]))
    :spoiled_removed => `{"removed":["milk"]}`
    :marked => entry_text(damaged_night)
  }
}

type Fillings = List<Filling> where 1 <= it.size <= 4

test "a file is a backup just if one of its nights is whole, and is then read as a save is" (
  fillings: Fillings,
) {
  file = save_of_texts(fillings.map(text_of), each("dusk", "night", "dawn", "noon"))
  if fillings.any(it => it is :whole(_)) {
    expect read_backup(file) is not none and read_backup(file) == read_diary(file)
  } else {
    expect read_backup(file) is none
  }
}

test "a backup that an editor has marked as UTF-8 reads the same" {
  expect read_backup(concat([[0xef, 0xbb, 0xbf], sample_save])) == read_diary(sample_save)
}

test "a byte that isn't text costs just its own night of a backup" {
  var file = sample_save.bytes.list()
  file[file.find_bytes("4052") else panic("night 2 has that number")] = 0xff
  expect read_backup(file) == read_diary(with_night_2_spoiled(sample_save))
}
