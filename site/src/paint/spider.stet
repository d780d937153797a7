// A garden cross spider, seen from above.
import math { pi }
import ../motion/pose { Pose }
import ../rules/vector { Vector }
import ./brush { Brush, at }

// Each pair of legs has its angle from straight ahead, the bend at its knee and its length.
const legs = [(0.62, -0.62, 290.0), (1.12, -0.62, 255.0), (1.8, 0.5, 165.0), (2.25, 0.55, 245.0)]

pub fn paint_spider(brush: Brush, pose: Pose) {
  brush.place(pose.place, pose.heading, 1.0, () => {
    for side in [-1.0, 1.0] {
      for pair in 0..legs.size { paint_leg(brush, pair, side, pose.stride) }
    }

    paint_head(brush)
    paint_abdomen(brush)
  })
}

fn paint_leg(brush: Brush, pair: Int, side: F64, stride: F64) {
  (angle, bend, length) = legs[pair]

  // Each leg swings the opposite way from its neighbors.
  swing = 0.2 * (stride + pi * (F64(pair) + (side + 1.0) / 2.0)).sin()
  hip = at(50.0 - 14.0 * F64(pair), 22.0 * side)
  knee = hip + Vector.toward(side * (angle + swing)) * (0.44 * length)
  ankle = knee + Vector.toward(side * (angle + bend + swing)) * (0.34 * length)
  foot = ankle + Vector.toward(side * (angle + 1.4 * bend + swing)) * (0.24 * length)
  for (from, to, width) in [(hip, knee, 17.0), (knee, ankle, 13.0), (ankle, foot, 9.0)] {
    brush.line(from, to)
    brush.stroke("#4a2a16", width + 6.0)
    brush.line(from, from.mix(to, 0.68))
    brush.stroke("#dca563", width - 2.0)
  }
}

fn paint_head(brush: Brush) {
  for side in [-1.0, 1.0] { brush.line(at(70.0, 11.0 * side), at(102.0, 15.0 * side)) }
  brush.stroke("#b47c42", 12.0)
  brush.oval(at(36.0, 0.0), 50.0, 38.0)
  brush.fill("#a86a38")
  brush.line(at(10.0, 0.0), at(66.0, 0.0))
  brush.stroke("#54301a", 12.0)
}

fn paint_abdomen(brush: Brush) {
  brush.oval(at(-76.0, 0.0), 96.0, 76.0)
  brush.fill("#5a3018")
  brush.oval(at(-73.0, 0.0), 88.0, 69.0)
  brush.fill("#d28a42")
  brush.oval(at(-88.0, 0.0), 72.0, 42.0)
  brush.fill("#8d4c22")

  // These spots make the white cross that she's named for.
  for spot in 0..5 {
    brush.oval(at(-20.0 - 28.0 * F64(spot), 0.0), 13.0 - F64(spot), 9.0 - F64(spot))
  }

  for side in [-1.0, 1.0] { brush.oval(at(-50.0, 28.0 * side), 8.0, 15.0) }
  brush.fill("#fff3da")
}
