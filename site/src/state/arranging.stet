// Adding, moving and removing twigs. Nothing is saved until a twig is let go.
import ../rules/entries { latest_rules }
import ../rules/geometry { Point, distance }
import ../rules/plan { plan_web }
import ../rules/twigs { Twigs, nearest_tip }
import ./nights

const grab_radius = 300

// A press that strays less than this is still a click.
const click_radius = 80

// The twig in hand. `taken` is where its tip was, or none if it's a new one.
data Grip { taken: Point?, start: Point, now: Point, has_moved: Bool = false }

var grip: Grip? = none

pub live is_holding = @grip is not none

// The twigs as they'd be if the one in hand were let go, and the web that she'd fit between them.
pub live draft = if @grip is some(grip) { with_grip(nights.twigs, grip) } else { nights.twigs }
pub live draft_plan = plan_web(@draft, nights.memory, latest_rules)

fn with_grip(take arranged: Twigs, held: Grip) -> Twigs {
  if held.taken is some(tip) {
    if not held.has_moved { return arranged }
    arranged.remove(tip)
  }

  arranged.add(held.now)
  arranged
}

pub fn tip_under(point: Point) -> Point? { nights.twigs.tip_near(nearest_tip(point), grab_radius) }

pub fn grab(point: Point) {
  if nights.phase == :dusk {
    @grip = Grip { taken: tip_under(point), start: point, now: point }
  }
}

pub fn drag(point: Point) {
  if edit @grip is some(held) {
    held.now = point
    if distance(held.start, point) > click_radius { held.has_moved = true }
  }
}

// A click on a tip, with no drag, takes that twig away.
pub fn let_go() {
  var arranged = copy @draft
  held = @grip.take() else return
  if held.taken is some(tip) and not held.has_moved { arranged.remove(tip) }
  nights.set_twigs(arranged)
}

pub fn put_back() { @grip = none }
