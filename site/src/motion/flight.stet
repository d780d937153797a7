// An insect's flight from the sill to the web, and away into the garden if it isn't caught.
import math { pi }
import ../rules/geometry { Point }
import ../rules/insects { Insect, Outcome }
import ../rules/vector { Vector }

const seconds_to_arrive = 1.1
const seconds_to_leave = 1.8

// `outcome` is none until it strikes. If it has arrived and can't strike yet, it hovers.
pub data Flight { insect: Insect, target: Point, seconds: F64 = 0.0, outcome: Outcome? = none }

pub fn Flight.is_ready_to_strike(self) -> Bool {
  @outcome is none and @seconds >= seconds_to_arrive
}

// It leaves from this moment, however long it has hovered.
pub fn Flight.strike(edit self, outcome: Outcome) {
  @outcome = outcome
  @seconds = seconds_to_arrive
}

// This goes from 0 as it strikes to 1 when the flight is over.
pub fn Flight.gone(self) -> F64 {
  if @outcome is none { return 0.0 }
  ((@seconds - seconds_to_arrive) / seconds_to_leave).clamp(0.0, 1.0)
}

pub fn Flight.place(self) -> Vector {
  target = Vector.of(@target)
  flutter =
    Vector { x: (@seconds * 9.0 + target.y).sin(), y: 0.4 * (@seconds * 13.0).cos() } * 260.0
  if @is_ready_to_strike() {
    return target + flutter * min(@seconds - seconds_to_arrive, 0.5)
  }

  if @seconds >= seconds_to_arrive {
    return target + (Vector { x: 500.0, y: -900.0 } + flutter) * @gone()
  }

  jar = Vector { x: F64(geometry.width) / 2.0, y: F64(geometry.height) + 700.0 }
  share = max(@seconds / seconds_to_arrive, 0.0)
  jar.mix(target, share) + flutter * (share * pi).sin()
}

pub fn Flight.heading(self) -> F64 {
  (Flight { ..self, seconds: @seconds + 0.02 }.place() - @place()).angle()
}
