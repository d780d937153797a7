// Examples of pieces, gaps and scraps. reading.tests tries damage of every kind.
const night = `{"twigs":{"tips":[]},"strikes":[]}`
const lost_start = `{"twi?s":{"tips":[]},"strikes":[]}`
const broken = `{"twigs":{"tips":[?]},"strikes":[]}`

fn nights_among(texts: [Str]) -> List<Text> { nights_in(texts.join(",")) }

test "a piece is the rest of a night, and then a gap" {
  piece = `:{"tips":[]},"strikes":[]},null,`
  expect night_at(piece) == night
  expect Gap.after(night, piece).text == `},null,`
}

test "a gap that's just a comma has lost nothing" {
  expect nights_among([night, broken, night]) == [night, broken, night]
}

test "a night that has lost its start is a scrap in the gap before it" {
  expect nights_among([night, lost_start, night]) == [night, "},{lost_start},", night]
  expect nights_among([lost_start, night]) == [",{lost_start},", night]
}

test "several nights in one gap keep their places, but not their scraps" {
  expect nights_among([night, "null", lost_start, "3", night]) == [night, "", "", "", night]
}

test "junk between two commas is a night, unless it may be the end of a broken one" {
  expect nights_among([night, "???", night]) == [night, "},???,", night]
  expect nights_among([broken, "???", night]) == [broken, night]
}
