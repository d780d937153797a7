// Nights, memories and webs for tests, worked out with no page.
import codec
import random
import sha256 { sha256 }
import ../rules/diary { Keepsake, dawn_numbers, keepsake_of }
import ../rules/entries { Entry, Night, Trace }
import ../rules/geometry { Point }
import ../rules/hunt { Hunt }
import ../rules/insects { Insect, Outcome }
import ../rules/memory { Lesson, Memory, recall }
import ../rules/sector { Sector }
import ../rules/twigs { first_twigs }
import ../rules/weaver { Orb, spin }
import ./saves { entries_of }

pub fn keepsakes(kept: [Entry]) -> List<Keepsake> {
  dawn_numbers(kept).map(number => keepsake_of(kept, number))
}

pub fn night_of(keepsake: Keepsake) -> Night {
  keepsake.entry.night() else panic("the night is whole")
}

pub fn memory_of(nights: [Night]) -> Memory { recall(entries_of(nights)) }

pub fn orb_of(keepsake: Keepsake) -> Orb {
  night = night_of(keepsake)
  spin(night.twigs, keepsake.memory, night.rules) else panic("the night had room for a web")
}

// The web of the last of these nights, after all its strikes.
pub fn hunt_of(nights: [Night]) -> Hunt { hunt_of_entries(entries_of(nights)) }

pub fn hunt_of_entries(kept: [Entry]) -> Hunt {
  keepsake = keepsakes(kept).last() else panic("there's a night")
  Hunt(orb_of(keepsake), night_of(keepsake).strikes)
}

// How many strands a web has, how many are torn, its silk, and a hash of just where each one lies.
// Her route is left out, since no picture shows it.
pub fn fingerprint(keepsake: Keepsake) -> Text {
  web = Hunt(orb_of(keepsake), night_of(keepsake).strikes).web
  strands = web.strands
  rows = strands.map(it => {
    (from, to) = (it.line.from, it.line.to)
    "{it.material.name} {from.x} {from.y} {to.x} {to.y} {not it.is_whole()}"
  })

  hash = codec.hex(sha256(rows.join("\n"))[..8])
  "{strands.size} strands, {strands.count(it => not it.is_whole())} torn, {web.used}, {hash}"
}

// The night after these, with the twigs of a first visit and the fates that these insects meet.
pub fn play(past: [Night], insects: [(Insect, Point)]) -> Night {
  var night = Night { twigs: first_twigs, rules: :mending }
  for (insect, point) in insects {
    night.strikes.push(hunt_of(past + [night]).meet(insect, point))
  }

  night
}

// A spot in the mesh of her first web, 10 cm to the right of its hub.
pub const right = Point { x: 4032, y: 2555 }

pub fn beetles(count: Size) -> List<(Insect, Point)> { List.filled(count, (Insect.beetle, right)) }

pub fn taught(count: Size, insect: Insect, outcome: Outcome, sector: Sector) -> Memory {
  trace = Trace { insect, outcome, sector }
  Memory { lessons: List.filled(count, Lesson { trace, age: 0 }) }
}

pub fn any_point(edit rng: random.Rng) -> Point {
  Point { x: rng.below(geometry.width), y: rng.below(geometry.height) }
}
