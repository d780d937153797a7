// Setting the twigs: the panel's advice, and the guides that are painted in the window.
import ../motion/pose { Pose }
import ../paint/brush { Brush, guide_color }
import ../paint/silk { silk_color }
import ../paint/spider { paint_spider }
import ../rules/geometry { Point }
import ../rules/plan { wanted_edge }
import ../rules/twigs { most_twigs, nearest_tip, sides, stem }
import ../rules/vector { Vector }
import ../state/aiming
import ../state/arranging
import ../state/nights
import ./words

pub view Dusk() {
  <h2>"Dusk {nights.number}: set the twigs"</h2>
  <p class="lead">
    "Click near the window’s edge to add a twig. Drag a tip to move it, or click it to take it away. "
    "The gold line is the spiral that she wants."
  </p>
  <div class="row">
    <span class="muted">"{arranging.draft.tips.size} of {most_twigs} twigs"</span>
    <button
      class="primary end"
      disabled={arranging.draft_plan is none}
      on.click={nights.begin_night()}
    >
      "Let her spin"
    </button>
  </div>
  <ul class="notes advice" aria-live="polite">
    if arranging.draft_plan is some(draft) {
      if not draft.cramped.is_empty() {
        <li>"She needs more room at the {words.list_sectors(draft.cramped)}."</li>
      }
      if draft.scale < 100 {
        <li>
          "She’s short of silk, and will shrink the spiral to {draft.scale}%. Meals give her more."
          if draft.reserve > 0 {
            " She’s keeping {words.round_length(draft.reserve)} for mends."
          }
        </li>
      }
    } else {
      <li>"She needs at least three twigs, spread well apart."</li>
    }
  </ul>
}

pub fn paint_dusk(brush: Brush) {
  for side in sides(arranging.draft.outline()) {
    brush.line(Vector.of(side.from), Vector.of(side.to))
  }

  brush.dash(silk_color)
  if arranging.draft_plan is some(draft) {
    edge = wanted_edge(draft.hub, nights.memory)
    for i, place in edge { brush.line(place, place.mix(edge[(i + 1) % edge.size], 0.5)) }
    brush.stroke(guide_color, 16.0)
  }

  if arranging.draft.wood().last() is some(perch) {
    paint_spider(brush, Pose { place: Vector.of(perch.to) })
  }

  if not arranging.is_holding and aiming.aim is some(aim) { paint_offer(brush, aim) }
}

// Shows the twig that a press would take hold of, or the one that it would add.
fn paint_offer(brush: Brush, aim: Point) {
  brush.circle(Vector.of(aim), 24.0)
  brush.fill(guide_color)
  if arranging.tip_under(aim) is some(tip) {
    brush.circle(Vector.of(tip), 150.0)
    brush.stroke(guide_color, 16.0)
  } else if nights.twigs.tips.size < most_twigs {
    twig = stem(nearest_tip(aim))
    brush.line(Vector.of(twig.from), Vector.of(twig.to))
    brush.stroke(guide_color, 50.0, opacity: 0.4)
  }
}
