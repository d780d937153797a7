// Reads a diary from a text that may be damaged. Each night is read by itself.
import json
import ./diary { Diary, Phase, Reading, repair }
import ./entries { Entry, removed_night }
import ./parts { parts_of }
import ./saved_night { SavedNight, read_entry }

// It's none if the text isn't a diary, or its nights can't be told apart.
pub fn read_diary(text: Str) -> Reading? {
  claim if json.try_decode<Diary>(text) is some(diary) { result == Reading { diary } }

  if json.try_decode<Diary>(text) is some(diary) { return Reading { diary } }
  read_damaged(text)
}

// The same, for a text that's known not to be a whole diary.
pub fn read_damaged(text: Str) -> Reading? {
  parts = try parts_of(text)
  past = parts.past.map(night => read_earlier_night(night))
  tonight = read_entry(parts.tonight)
  phase = json.try_decode<Phase>(parts.phase)

  // Some other file may happen to have a list with the same name.
  if past.all(night => night is none) and tonight is none and phase is none { return none }
  repair(past, tonight?.night(), phase)
}

// Damage doesn't bring back a night that still has its mark of removal. A text that has a place in
// it has run into some other night, which has to be told as damaged.
fn read_earlier_night(text: Str) -> Entry? {
  if read_entry(text) is some(night) { return night }
  if has_removal_mark(text) and not has_place(text) { removed_night([]) } else { none }
}

fn has_removal_mark(text: Str) -> Bool { text.contains(`"removed"`) }

// A twig's tip and a strike's spot are saved as `{"x":1500,"y":520}`. A removed night has neither,
// and no other field has that name.
fn has_place(text: Str) -> Bool { text.contains(`"x"`) }

pub fn backup_of(diary: Diary) -> Text {
  // It reads back as just the same nights, and so gives the same webs and the same memory.
  claim read_diary(result) == Reading { diary }

  json.encode(diary)
}

// It's none unless a night can be read in full, since any file may have a few of a diary's words.
// A byte that isn't UTF-8 only damages the night that it's in.
pub fn read_backup(file: [u8]) -> Reading? {
  spec text = file.utf8_lossy()
  claim if result is not none { has_readable_night(text) and result == read_diary(text) }
  claim if json.try_decode<Diary>(text) is not none { result is not none }

  reading = try read_diary(file.utf8_lossy())
  has_lost_past = reading.diary.past.all(entry => entry.night() is none)
  if has_lost_past and reading.loss == :everything { none } else { reading }
}

// A whole diary has tonight, at least. The mark of a damaged or a removed night doesn't count.
spec fn has_readable_night(text: Str) -> Bool {
  if json.try_decode<Diary>(text) is not none { return true }
  parts = parts_of(text) else return false
  is_readable(parts.tonight) or any part in parts.past { is_readable(part) }
}

spec fn is_readable(part: Str) -> Bool {
  json.try_decode<SavedNight>(part) is some(night)
    and not night.is_damaged
    and night.removed is none
}
