const square: List<Point> = [
  Point { x: 1000, y: 500 },
  Point { x: 5400, y: 500 },
  Point { x: 5400, y: 4500 },
  Point { x: 1000, y: 4500 },
]

test "the outline goes clockwise, and leaves out a twig that's inside it" {
  twigs = Twigs { tips: [square[2], Point { x: 3000, y: 1200 }, square[0], square[3], square[1]] }
  expect twigs.outline() == square
  expect twigs.hub() == Point { x: 3200, y: 2500 }
}

test "no tip is outside the outline" (twigs: Twigs) {
  expect sides(twigs.outline()).all(side => twigs.tips.all(tip => side.side_of(tip) >= 0))
}

test "there's no hub with too few twigs, or too little room between them" {
  expect Twigs { tips: [] }.hub() is none
  expect Twigs { tips: [square[0], square[2]] }.hub() is none
  expect Twigs { tips: [square[0], square[0], square[0]] }.hub() is none
  expect Twigs { tips: [square[0], square[1], Point { x: 3000, y: 1300 }] }.hub() is none
  expect Twigs { tips: [square[0], square[1], square[2]] }.hub() is not none
}

test "a twig is rooted in the window frame, and stays out of the middle" (point: Point) {
  var twigs = Twigs { tips: [] }
  twigs.add(point)
  wood = twigs.wood()
  expect wood[..4].any(side => side.touches(wood[4].from))
  expect wood[..4].any(side => side.passes_within(1300, wood[4].to))
  expect not wood[..4].any(side => side.passes_within(199, wood[4].to))
}

test "a tenth twig is refused" {
  var twigs = Twigs { tips: [] }
  for i in 1..=10 { twigs.add(Point { x: 500 * i, y: 300 }) }
  expect twigs.tips.size == 9
}
