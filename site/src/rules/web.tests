const corner = Point { x: 0, y: 0 }
const top = Point { x: 300, y: 0 }
const side = Point { x: 0, y: 400 }

// She has carried a thread from `side` round the corner to `top`, which are 500 apart.
fn round_the_corner(supply: Size) -> Web {
  var web = Web([Line { from: corner, to: top }, Line { from: corner, to: side }], supply)
  web.fasten()
  web.walk(1, corner)
  web.walk(0, top)
  web
}

test "a thread costs its taut length, and can be walked once it's tied" {
  var web = round_the_corner(500)
  web.tie(:frame)
  expect web.used == 500
  expect web.strands[2] == Strand { line: Line { from: side, to: top }, material: :frame, tied: 2 }
  web.walk(2, Point { x: 150, y: 200 })
  expect web.route == [side, corner, top, Point { x: 150, y: 200 }]
}

test "a thread that she can't afford isn't laid" {
  var web = round_the_corner(499)
  expect web.tie(:frame) fails :out_of_silk
  expect web.used == 0 and web.strands.size == 2
}

test "she can't step off a strand, or onto one that she isn't touching" {
  var web = round_the_corner(500)
  expect web.walk(0, side) fails :no_foothold
  expect web.walk(1, side) fails :no_foothold
}

test "neither end of a thread can hang from a sticky one alone" {
  middle = Point { x: 150, y: 200 }
  (from, to) = each((middle, side), (side, middle))
  first = each(Material.spoke, Material.sticky)
  var web = round_the_corner(1000)
  web.tie(first)
  web.walk(2, from)
  web.fasten()
  web.walk(2, to)
  if first == :sticky {
    expect web.tie(:hub) fails :no_anchor
  } else {
    expect web.tie(:hub) succeeds
  }
}

test "a torn thread can't be walked, and its silk isn't won back" {
  var web = round_the_corner(500)
  web.tie(:sticky)
  web.tear(corner)
  expect web.whole() == web.strands[..2] and web.used == 500
  expect web.walk(2, side) fails :no_foothold
}
