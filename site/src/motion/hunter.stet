// She runs out to each catch in turn, wraps it, and goes back to the hub.
import ../rules/geometry { Point }
import ../rules/hunt { Catch }
import ../rules/vector { Vector }
import ./pose { Pose, head_down }

const running_speed = 2400.0
const seconds_to_wrap = 1.1

// She stands this far short of a catch, to hold it in her front legs.
const leg_reach = 230.0

pub data Hunter { pose: Pose, unwrapped: List<Catch> = [], seconds_wrapping: F64 = 0.0 }

pub fn Hunter.advance(edit self, hub: Point, seconds: F64) {
  prey = @unwrapped.first() else {
    if @approach(hub, 0.0, seconds) { @pose.turn_to(head_down, seconds) }
    return
  }

  if not @approach(prey.point, leg_reach, seconds) { return }
  @pose.stride += 30.0 * seconds
  @seconds_wrapping += seconds
  if @seconds_wrapping >= seconds_to_wrap {
    @unwrapped.remove(0)
    @seconds_wrapping = 0.0
  }
}

// She gives up on any catch that isn't one of these, since it has fallen.
pub fn Hunter.keep_to(edit self, catches: [Catch]) {
  claim @unwrapped == (old @unwrapped).filter(prey => catches.has(prey))

  if @unwrapped.first() is some(prey) and not catches.has(prey) { @seconds_wrapping = 0.0 }
  @unwrapped.retain(prey => catches.has(prey))
}

// Returns true once she's there.
fn Hunter.approach(edit self, point: Point, short_by: F64, seconds: F64) -> Bool {
  way = Vector.of(point) - @pose.place
  left = way.length() - short_by
  if left < 1.0 { return true }
  @pose.move_to(@pose.place + way * (min(running_speed * seconds, left) / way.length()), seconds)
  false
}

test "she wraps every catch, and ends up at the hub" {
  hub = Point { x: 3000, y: 3000 }
  var hunter = Hunter {
    pose: Pose { place: Vector.of(hub) },
    unwrapped: [Point { x: 4000, y: 3000 }, hub].map(point => {
      Catch { insect: :fly, point, laid: 0 }
    }),
  }

  for _ in 0..10 { hunter.advance(hub, 0.1) }
  expect hunter.pose.place.point() == Point { x: 3770, y: 3000 }
  for _ in 0..40 { hunter.advance(hub, 0.1) }
  expect hunter.unwrapped.is_empty() and hunter.pose.place.point() == hub
}
