// The place in the window that the pointer or the arrow keys have picked out.
import ../paint/brush { at, border, picture }
import ../rules/geometry { Point, height, width }
import ../rules/vector { Vector }
import ./arranging
import ./feeding

const middle = Point { x: width / 2, y: height / 2 }

// How far an arrow key moves the sight, by itself and with Shift.
const long_step = 150.0
const short_step = 10.0

pub var aim: Point? = none

// The id of the pointer that's down. Any other is ignored until that one lifts.
var pressing: Int? = none

pub fn point(event: PointerEvent) {
  if @pressing is some(id) and id != event.id { return }
  target = (at(event.x, event.y) * (picture.x / event.width) - at(border, border)).point()
  @aim = target
  arranging.drag(target)
}

pub fn leave() {
  if @pressing is none { cancel() }
}

pub fn cancel() {
  @aim = none
  @pressing = none
  arranging.put_back()
}

pub fn press(event: PointerEvent) {
  if event.button != 0 or @pressing is not none { return }
  @pressing = event.id
  point(event)
  arranging.grab(@aim else return)
}

// Nothing happens until the pointer lifts, so a finger that scrolls the page releases no insect.
pub fn lift(event: PointerEvent) {
  if @pressing != event.id { return }
  point(event)
  @pressing = none
  arranging.let_go()
  feeding.release(@aim else return)
}

pub fn press_key(event: KeyEvent) {
  if event.alt or event.ctrl or event.meta { return }
  step = if event.shift { short_step } else { long_step }
  match event.key {
    "ArrowLeft" => nudge(at(-step, 0.0))
    "ArrowRight" => nudge(at(step, 0.0))
    "ArrowUp" => nudge(at(0.0, -step))
    "ArrowDown" => nudge(at(0.0, step))
    "Enter" | " " => if not event.repeat and @pressing is none { click_by_key() }
    "Escape" => cancel()
    else => return
  }

  event.prevent_default()
}

fn nudge(offset: Vector) { @aim = (Vector.of(@aim else middle) + offset).point() }

// The first press only shows the sight, so that nothing is wasted on a place that wasn't chosen.
fn click_by_key() {
  target = @aim else return nudge(at(0.0, 0.0))
  arranging.grab(target)
  arranging.let_go()
  feeding.release(@aim else return)
}
