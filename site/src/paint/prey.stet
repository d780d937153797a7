// The insects, on the wing or wrapped in silk.
import ../rules/insects { Insect }
import ../rules/vector { Vector }
import ./brush { Brush, at }

// `length` and `girth` are the body's, and `sweep` is the wings' angle from straight ahead.
data Anatomy { length: F64, girth: F64, color: Str, wing: F64, sweep: F64 }

table anatomy_of(insect: Insect) -> Anatomy {
  :gnat   => Anatomy { length: 38.0, girth: 10.0, color: "#dccfa6", wing: 32.0, sweep: 2.1 }
  :fly    => Anatomy { length: 70.0, girth: 36.0, color: "#4f9f96", wing: 64.0, sweep: 2.4 }
  :moth   => Anatomy { length: 88.0, girth: 27.0, color: "#a88e68", wing: 92.0, sweep: 1.6 }
  :beetle => Anatomy { length: 112.0, girth: 74.0, color: "#a8492f", wing: 92.0, sweep: 1.9 }
}

// It's painted at the origin, facing right. `beat` swings the wings, from -1 to 1.
pub fn paint_insect(brush: Brush, insect: Insect, beat: F64) {
  body = anatomy_of(insect)
  head = at(body.length, 0.0)
  for side in [-1.0, 1.0] {
    brush.curve(head, head * 1.4, head * 1.5 + at(0.0, 0.45 * body.length * side))
    for leg in -1..=1 {
      brush.line(at(0.0, 0.0), at(0.8 * body.length * F64(leg), (body.girth + 26.0) * side))
    }

    brush.stroke(body.color, 3.0 + body.girth / 10.0)
    paint_wing(brush, insect, side * (body.sweep + 0.3 * beat), side)
  }

  brush.oval(at(0.0, 0.0), body.length, body.girth)
  brush.circle(head, 8.0 + 0.4 * body.girth)
  brush.fill(body.color)
  brush.line(at(0.4 * body.length, -0.85 * body.girth), at(0.4 * body.length, 0.85 * body.girth))
  if insect == :beetle { brush.line(head * 0.4, head * -0.97) }
  brush.stroke("#000000", 7.0, opacity: 0.5)
  brush.oval(at(-0.15 * body.length, -0.45 * body.girth), 0.4 * body.length, 0.16 * body.girth)
  brush.fill("#ffffff", opacity: 0.3)
}

fn paint_wing(brush: Brush, insect: Insect, angle: F64, side: F64) {
  body = anatomy_of(insect)
  shoulder = at(0.4 * body.length, 0.0)
  middle = shoulder + Vector.toward(angle) * body.wing
  if insect != :moth {
    brush.oval(middle, body.wing, 0.36 * body.wing, angle: angle)
    return brush.fill("#dfeaff", opacity: 0.55)
  }

  hind = angle + 0.75 * side
  brush.oval(shoulder + Vector.toward(hind) * 78.0, 72.0, 46.0, angle: hind)
  brush.fill("#c4ab84")
  brush.oval(middle, body.wing, 50.0, angle: angle)
  brush.fill("#eadcbc")
  brush.circle(shoulder.mix(middle, 1.3), 15.0)
  brush.fill("#7d6244")
}

pub fn paint_bundle(brush: Brush, insect: Insect, place: Vector) {
  body = anatomy_of(insect)
  (long, short) = (1.3 * body.length + 14.0, 0.7 * body.girth + 22.0)
  brush.place(place, 1.3, 1.0, () => {
    brush.oval(at(0.0, 0.0), long, short)
    brush.fill("#e4e6e6")
    brush.oval(at(0.0, 0.0), 0.8 * long, 0.65 * short)
    brush.fill(body.color, opacity: 0.55)
    for wrap in -3..=3 {
      x = 0.22 * long * F64(wrap)
      half = short * (1.0 - (x / long).powi(2)).sqrt()
      brush.line(at(x - 10.0, -half), at(x + 10.0, half))
    }

    brush.stroke("#ffffff", long / 14.0, opacity: 0.85)
  })
}
