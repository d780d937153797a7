// Figures and events, as the page tells them.
import ../rules/diary { Reading, count_dawns }
import ../rules/geometry { Point, distance }
import ../rules/insects { Outcome, Strike }
import ../rules/mending { Hole }
import ../rules/sector { Sector }

// Lengths are given in tenths of a millimeter.
pub fn meters(length: Int) -> Text { "{(F64(length) / 10_000.0).to_fixed(1)} m" }
pub fn centimeters(length: Int) -> Text { "{(F64(length) / 100.0).to_fixed(1)} cm" }
pub fn millimeters(length: Int) -> Text { "{(F64(length) / 10.0).to_fixed(1)} mm" }

// This is exact for a whole number of decimeters.
pub fn round_length(length: Int) -> Text {
  if length < 10_000 { "{length / 100} cm" } else { meters(length) }
}

expect meters(166_736) == "16.7 m"

pub table fate(outcome: Outcome) -> Str {
  :caught  => "caught"
  :escaped => "escaped"
  :tore    => "tore a hole"
  :missed  => "missed"
}

// A miss that's this near the hub's center isn't told by its sector.
const hub_radius = 200

pub fn tell_strike(strike: Strike, hub: Point, hole: Hole?, is_being_mended: Bool) -> Text {
  is_at_hub = strike.outcome == :missed and distance(hub, strike.point) <= hub_radius
  place = if is_at_hub { "hub" } else { strike.sector.label }
  told = "{strike.insect.label} {fate(strike.outcome)} at the {place}"
  if is_being_mended { return "{told}, being mended" }
  if hole is some(torn) and torn.taken > 0 { "{told}, {state_of(torn)}" } else { told }
}

fn state_of(hole: Hole) -> Str {
  if hole.mended == 0 { return "left open" }
  if hole.mended < hole.taken { "partly mended" } else { "mended" }
}

pub fn tell_mends(silk: Int) -> Text {
  if silk == 0 { "No silk went on mends." } else { "{centimeters(silk)} of silk went on mends." }
}

pub fn tally(strikes: [Strike]) -> Text {
  if strikes.is_empty() { return "No insects" }
  var parts = List<Text>()
  for outcome in Outcome.all {
    count = strikes.count(strike => strike.outcome == outcome)
    if count > 0 { parts.push("{count} {fate(outcome)}") }
  }

  parts.join(", ")
}

// It's none if no night was damaged.
pub fn tell_damage(reading: Reading) -> Text? {
  var numbers = List<Text>(), sentences = List<Text>()
  for i, entry in reading.diary.past {
    if entry is :damaged(_, _) { numbers.push("{i + 1}") }
  }

  if not numbers.is_empty() {
    (noun, verb) = if numbers.size == 1 { ("Night", "was") } else { ("Nights", "were") }
    sentences.push("{noun} {list(numbers)} {verb} damaged, and couldn’t be read.")
  }

  tonight = "Night {reading.diary.past.size + 1}"
  match reading.loss {
    :nothing => {}
    :time_of_day => sentences.push("{tonight} was damaged, but only lost its time of day.")
    :everything => sentences.push("{tonight} was damaged, so it begins again at dusk.")
  }

  if sentences.is_empty() { none } else { sentences.join(" ") }
}

pub fn tell_restoring(backup: Reading, replaced: Int) -> Text {
  in_file = count_dawns(backup.diary.kept()).with_noun("dawn")
  damage = tell_damage(backup).map(it => " {it}") else ""
  lost = if replaced == 0 { "but no dawns" } else { "and the {replaced.with_noun("dawn")} here" }
  "The file has {in_file}. It would replace tonight, {lost}.{damage}"
}

pub fn list_sectors(sectors: [Sector]) -> Text { list(sectors.map(sector => sector.label)) }

fn list(labels: [Text]) -> Text {
  if labels.size < 2 { return labels.join("") }
  "{labels[..labels.size - 1].join(", ")} and {labels[labels.size - 1]}"
}

expect list_sectors([Sector.top]) == "top"
expect list_sectors([Sector.right, :lower_left, :top]) == "right, lower left and top"
