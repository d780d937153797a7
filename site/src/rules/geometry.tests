const slope = Line { from: Point { x: 100, y: 100 }, to: Point { x: 400, y: 500 } }

expect slope.length() == 500
expect distance(Point { x: 0, y: 0 }, Point { x: 1, y: 1 }) == 2

test "a line touches the points along it, and none beside it or past its ends" {
  expect slope.touches(Point { x: 250, y: 300 }) and slope.touches(Point { x: 252, y: 300 })
  expect not slope.touches(Point { x: 253, y: 300 })
  expect not slope.touches(Point { x: 403, y: 504 })
  expect not slope.touches(Point { x: 97, y: 96 })
}

test "a line touches both its ends" (line: Line) {
  expect line.touches(line.from) and line.touches(line.to)
}

test "someone who walks to the right has the bottom of the window on their right" {
  level = Line { from: Point { x: 0, y: 50 }, to: Point { x: 10, y: 50 } }
  expect level.side_of(Point { x: 5, y: 53 }) == 30
}
