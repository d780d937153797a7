// The twigs.
import ../rules/geometry { Point }
import ../rules/twigs { stem }
import ../rules/vector { Vector, scatter }
import ./brush { Brush, at }

const bark = "#3b2a20"
const lit_bark = "#9a7552"

pub fn paint_twig(brush: Brush, tip: Point) {
  line = stem(tip)
  run = Vector.of(tip) - Vector.of(line.from)

  // Nearby twigs look alike, so that one doesn't flicker while it's being dragged.
  seed = tip.x / 1500 + 4 * (tip.y / 1500)
  brush.place(Vector.of(line.from), run.angle(), 1.0, () => {
    for shoot in 0..(run.length() / 240.0).to_int_clamped() {
      paint_shoot(brush, 90.0 + 190.0 * F64(shoot), seed + shoot)
    }

    paint_stem(brush, run.length())
  })
}

fn paint_stem(brush: Brush, length: F64) {
  pieces = 6
  for piece in 0..pieces {
    (from, to) = (joint(length, piece, pieces), joint(length, piece + 1, pieces))
    thickness = 78.0 - 8.0 * F64(piece)
    brush.line(from, to)
    brush.stroke(bark, thickness)
  }

  for piece in 0..pieces {
    brush.line(
      joint(length, piece, pieces) + at(0.0, 12.0),
      joint(length, piece + 1, pieces) + at(0.0, 12.0),
    )
  }

  brush.stroke(lit_bark, 14.0, opacity: 0.7)
  brush.oval(at(length, 0.0), 40.0, 27.0)
  brush.fill(lit_bark)
}

// The stem zigzags a little, but by less than its thickness, so its true line is always on the
// bark.
fn joint(length: F64, index: Int, pieces: Int) -> Vector {
  at(length * F64(index) / F64(pieces), 36.0 * (scatter(index, 11) - 0.5))
}

fn paint_shoot(brush: Brush, distance: F64, seed: Int) {
  side = if seed % 2 == 0 { 1.0 } else { -1.0 }
  angle = side * (0.6 + 0.5 * scatter(seed, 12))
  brush.place(at(distance, 0.0), angle, 0.7 + 0.5 * scatter(seed, 13), () => {
    (base, point) = (at(110.0, 0.0), at(400.0, 0.0))
    brush.curve(base, at(200.0, -150.0), point)
    brush.fill("#4d6b3c")
    brush.curve(base, at(200.0, 150.0), point)
    brush.fill("#36522f")
    brush.line(base, at(340.0, 0.0))
    brush.stroke("#8aa562", 7.0)
    brush.line(at(0.0, 0.0), base)
    brush.stroke(bark, 22.0)
  })
}
