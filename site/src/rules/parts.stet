// Tells the parts of a damaged save apart, without reading them.
import json { Json, RawJson }

// The text of each earlier night, of tonight and of the time of day. One that's lost is empty,
// or has just the scraps that are left of it.
pub data Parts { past: List<Text>, tonight: Text, phase: Text }

pub fn parts_of(save: Str) -> Parts? { parts_by_syntax(save) else parts_by_names(save) }

data Outline is Json { past: List<RawJson>, tonight: RawJson? = none, phase: RawJson? = none }

fn parts_by_syntax(save: Str) -> Parts? {
  outline = try json.try_decode<Outline>(save)
  Parts {
    past: outline.past.map(night => night.json()),
    tonight: outline.tonight?.json() else "",
    phase: outline.phase?.json() else "",
  }
}

const night_start = `{"twigs"`

// One stray quote or bracket would mislead a parser for the rest of the text. So this goes by the
// names of the fields, in the order that the page writes them.
fn parts_by_names(save: Str) -> Parts? {
  text = save.split('{').list().map(piece => piece.trim()).join(`{`)
  (earlier, later) = text.cut_text(`"tonight"`)
  if later is none and not earlier.contains(`"past"`) { return none }
  list = without_ending(without_ending(try earlier.cut('[').1, ","), "]")
  tonight = later?.cut_text(`"phase"`).0.cut_text(night_start).1 else ""
  phase = text.cut_text(`"phase"`).1?.cut(':').1 else ""
  Parts {
    past: if list.is_empty() { [] } else { nights_in(list) },
    tonight: night_at(tonight),
    phase: phase.cut('}').0,
  }
}

fn without_ending(text: Str, ending: Str) -> Str { text.trim().strip_suffix(ending) else text }

fn nights_in(list: Str) -> List<Text> {
  pieces = ",{list},".split_text(night_start).list()
  var nights = lost_in(pieces[0], count_by_names(pieces[0]), true)
  for piece in pieces[1..] {
    night = night_at(piece)
    nights.push(night)
    others = max(count_by_names(piece) - 1, 0)
    nights.append(lost_in(after_strikes(piece), others, is_json(night)))
  }

  nights
}

// If a gap has several nights, there's no telling whose its scraps are.
fn lost_in(gap: Str, named: Int, follows_whole_night: Bool) -> List<Text> {
  count = count_lost(gap, named, follows_whole_night)
  if count == 1 { [gap] } else { List.filled(count, "") }
}

// A night ends with the brace that follows its list of strikes.
fn night_at(piece: Str) -> Text {
  rest = after_strikes(piece).cut('}').1 else ""
  night_start + piece[..piece.size - rest.size]
}

fn after_strikes(piece: Str) -> Str { piece.cut_text(`"strikes"`).1?.cut(']').1 else "" }

// How many nights have lost their start in a gap, of which `named` still have a field's name. Junk
// between two commas is one too, unless it may be the end of a broken night before it.
fn count_lost(gap: Str, named: Int, follows_whole_night: Bool) -> Int {
  items = gap.split(',').list()
  if items.size < 3 { return named }

  // A value such as null has taken a night's place, unless the rest of a night comes after it.
  var count = named, is_between_nights = true
  for item in reverse items[1..items.size - 1] {
    if is_between_nights and is_json(item) {
      count += 1
    } else {
      is_between_nights = item.contains(`"tips"`)
    }
  }

  if follows_whole_night { max(count, 1) } else { count }
}

fn count_by_names(text: Str) -> Int {
  max(text.split_text(`"tips"`).list().size, text.split_text(`"strikes"`).list().size) - 1
}

fn is_json(text: Str) -> Bool { json.try_decode<RawJson>(text) is not none }
