// The saves that tests open: a sample, ways to damage it, and ways to write others.
import json
import ../rules/diary { Diary, Phase, keepsake_of }
import ../rules/entries { Entry, Night }
import ../rules/saved_night { SavedNight }

// A diary that was played on the first release. It has a catch of each insect, every outcome and
// sector, three to nine twigs, a frame with only just enough room, and nights that are short of
// silk.
pub const sample_save: Str = embed "../rules/samples/eleven_nights.json"

pub fn sample_entries() -> List<Entry> { json.decode<Diary>(sample_save).kept() }

pub fn sample_nights() -> List<Night> { nights_of(sample_entries()) }

pub fn entries_of(nights: [Night]) -> List<Entry> { nights.map(night => Entry.whole(night)) }

pub fn nights_of(kept: [Entry]) -> List<Night> {
  kept.map(entry => entry.night() else panic("the night is whole"))
}

pub type SampleIndex = Int where 0 <= it < 11

pub fn sample_without(numbers: [Int]) -> Diary {
  var diary = json.decode<Diary>(sample_save)
  for number in numbers { expect diary.remove(keepsake_of(sample_entries(), number)) }
  diary
}

// Replaces just the first of them.
pub fn spoil(save: Str, right: Str, wrong: Str) -> Text {
  (before, some(after)) = save.cut_text(right) else panic("the save has that text")
  "{before}{wrong}{after}"
}

pub fn with_night_2_spoiled(save: Str) -> Text { spoil(save, `"x":4052`, `"x":"?"`) }

pub fn with_night_11_spoiled(save: Str) -> Text {
  spoil(save, `"beetle","point":{"x":3026`, `"wasp","point":{"x":3026`)
}

pub fn entry_text(entry: Entry) -> Text { json.encode(SavedNight.of(entry)) }
pub fn night_text(night: Night) -> Text { entry_text(:whole(night)) }

// What the page saves during the last of these nights.
pub fn save_of_nights(nights: [Night], phase: Phase) -> Text {
  save_of_entries(entries_of(nights), phase)
}

// The same, where an earlier night may be marked as damaged or removed.
pub fn save_of_entries(kept: [Entry], phase: Phase) -> Text {
  save = save_of_texts(kept.map(entry_text), phase.name)
  expect json.try_decode<Diary>(save) is not none
  save
}

// The same, from the text of each night and of the time of day, any of which may be damaged.
pub fn save_of_texts(nights: [Text], phase: Str) -> Text {
  (past, tonight) = (nights[..nights.size - 1].join(","), nights[nights.size - 1])
  `{"past":[` + past + `],"tonight":` + tonight + `,"phase":"` + phase + `"}`
}

// A save from before she could mend, whose tonight has no insects, and may have no room for a web.
pub fn old_save_with_tips(tips: Str, phase: Phase, past: Str = "") -> Text {
  `{"past":[` + past + `],"tonight":{"twigs":{"tips":[` + tips + `]}},"phase":"` + phase.name + `"}`
}
