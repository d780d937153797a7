// Tells the parts of a damaged save apart, without reading them.
import json { Json, RawJson }

// The text of each earlier night, of tonight and of the time of day. One that's lost is empty,
// or has just the scraps that are left of it.
pub data Parts { past: List<Text>, tonight: Text, phase: Text }

pub fn parts_of(save: Str) -> Parts? { parts_by_syntax(save) else parts_by_names(save) }

data Outline is Json { past: List<RawJson>, tonight: RawJson? = none, phase: RawJson? = none }

fn parts_by_syntax(save: Str) -> Parts? {
  outline = try json.try_decode<Outline>(save)
  Parts {
    past: outline.past.map(night => night.json()),
    tonight: outline.tonight?.json() else "",
    phase: outline.phase?.json() else "",
  }
}

const night_start = `{"twigs"`

// One stray quote or bracket would mislead a parser for the rest of the text. So this goes by the
// names of the fields, in the order that the page writes them.
fn parts_by_names(save: Str) -> Parts? {
  text = without_spaces_at_braces(save)
  (earlier, later) = text.cut_text(`"tonight"`)
  if later is none and not earlier.contains(`"past"`) { return none }
  list = without_ending(without_ending(try earlier.cut('[').1, ","), "]")
  tonight = later?.cut_text(`"phase"`).0.cut_text(night_start).1 else ""
  phase = text.cut_text(`"phase"`).1?.cut(':').1 else ""
  Parts {
    past: if list.is_empty() { [] } else { nights_in(list) },
    tonight: night_at(tonight),
    phase: phase.cut('}').0,
  }
}

// An editor may have indented the file, and `night_start` wouldn't be found with a space in it.
fn without_spaces_at_braces(text: Str) -> Text {
  text.split('{').list().map(it => it.trim()).join(`{`)
}

expect without_spaces_at_braces(`[ { "twigs": 1 }, { "twigs": 2 } ]`)
  == `[{"twigs": 1 },{"twigs": 2 } ]`

fn without_ending(text: Str, ending: Str) -> Str { text.trim().strip_suffix(ending) else text }

// The list is cut at each night's start. A *piece* runs from there to the next start, so it has the
// rest of one night, and then a *gap*. That's usually just a comma. But a night whose start is
// damaged falls into the gap before it, and what's left of it there is a *scrap*:
//
//     {"twigs":…,"strikes":[…]},{"twi?s":…,"strikes":[…]},{"twigs":…
//             |---------------- one piece ---------------|
//                             |-------- its gap ---------|
fn nights_in(list: Str) -> List<Text> {
  // With a comma at each end, the first gap and the last are like those between two nights.
  pieces = ",{list},".split_text(night_start).list()
  var nights = Gap.before_first_night(pieces[0]).lost_nights()
  for piece in pieces[1..] {
    night = night_at(piece)
    nights.push(night)
    nights.append(Gap.after(night, piece).lost_nights())
  }

  nights
}

// A night ends with the brace that follows its list of strikes.
fn night_at(piece: Str) -> Text {
  rest = after_strikes(piece).cut('}').1 else ""
  night_start + piece[..piece.size - rest.size]
}

fn after_strikes(piece: Str) -> Str { piece.cut_text(`"strikes"`).1?.cut(']').1 else "" }

data Gap {
  // It starts just after the last strike of the night before, so it has that night's last brace.
  text: Str,

  // How many nights have lost their start here, but still have the name of a field.
  named_nights: Int,
  night_before: Str?,
}

fn Gap.before_first_night(text: Str) -> Gap {
  Gap { text, named_nights: count_by_names(text), night_before: none }
}

// The names are counted in the whole piece, less its own night's, since damage to that night's end
// can hide where the gap starts.
fn Gap.after(night: Str, piece: Str) -> Gap {
  Gap {
    text: after_strikes(piece),
    named_nights: max(count_by_names(piece) - 1, 0),
    night_before: night,
  }
}

// One lost night gets the gap as its scraps. With several, there's no telling whose they are.
fn Gap.lost_nights(self) -> List<Text> {
  count = @count_lost()
  if count == 1 { [@text] } else { List.filled(count, "") }
}

fn Gap.count_lost(self) -> Int {
  // What's before the first comma or after the last belongs to a neighbor. So a night with no name
  // left can only be between two commas, which make at least three items.
  items = @text.split(',').list()
  if items.size < 3 { return @named_nights }

  // A value such as null has taken a night's place, unless the rest of a night comes after it. So
  // this goes backward, and is inside a night from its last scrap to the one that has its tips.
  var count = @named_nights, is_between_nights = true
  for item in reverse items[1..items.size - 1] {
    if is_between_nights and is_json(item) {
      count += 1
    } else {
      is_between_nights = item.contains(`"tips"`)
    }
  }

  // Any other junk between two commas was a night too, unless it may be the end of a broken one.
  if @night_before is some(night) and not is_json(night) { count } else { max(count, 1) }
}

// Each night has both of these names once, and may have lost either.
fn count_by_names(text: Str) -> Int {
  max(text.split_text(`"tips"`).list().size, text.split_text(`"strikes"`).list().size) - 1
}

fn is_json(text: Str) -> Bool { json.try_decode<RawJson>(text) is not none }
