// Where the spider is, and how she's standing.
import math { pi, tau }
import ../rules/vector { Vector }

// An orb weaver waits at the hub with her head down.
pub const head_down = pi / 2.0

// `stride` is how far her legs are through their cycle, in radians.
pub data Pose { place: Vector, heading: F64 = head_down, stride: F64 = 0.0 }

pub fn Pose.move_to(edit self, place: Vector, seconds: F64) {
  step = place - @place
  if step.length() == 0.0 { return }
  @turn_to(step.angle(), seconds)
  @stride += min(step.length() / 50.0, 40.0 * seconds)
  @place = place
}

// She turns gradually, or she'd flicker as she zigzags along the spiral.
pub fn Pose.turn_to(edit self, heading: F64, seconds: F64) {
  turn = (heading - @heading + pi).floor_mod(tau) - pi
  @heading += turn * min(14.0 * seconds, 1.0)
}
