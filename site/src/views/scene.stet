// Moves and paints all that's in front of the garden, once a frame.
import browser
import ../motion/flight { Flight }
import ../motion/playback { Playback }
import ../paint/brush { Brush, at, guide_color, height_for }
import ../paint/prey { paint_bundle, paint_insect }
import ../paint/silk {
  no_breeze, paint_scars, paint_tatters, paint_threads, scar_width, silk_color,
}
import ../paint/spider { paint_spider }
import ../paint/wood { paint_twig }
import ../rules/geometry { Point }
import ../rules/vector { Vector }
import ../rules/web { Strand }
import ../state/aiming
import ../state/arranging
import ../state/feeding
import ../state/nights
import ../state/spinning
import ./dusk { paint_dusk }
import ./words

pub fn animate(canvas: HTMLCanvasElement) {
  var last_frame = await Window.next_frame()
  loop {
    now = await Window.next_frame()

    // A hidden tab gets no frames, so a long gap counts as a short one.
    seconds = min(now - last_frame, 250.0) / 1000.0
    last_frame = now
    spinning.advance(seconds)
    feeding.advance(seconds)

    // At dawn, the portrait covers this canvas.
    if nights.phase == :dawn { continue }
    clock = if spinning.prefers_stillness() { 0.0 } else { now / 1000.0 }
    fit_to_screen(canvas)
    paint(Brush.on(canvas) else return, clock)
  }
}

// Fine threads break up if the browser has to shrink a canvas far, and blur if it has to enlarge
// one.
fn fit_to_screen(canvas: HTMLCanvasElement) {
  density = max(window.device_pixel_ratio, 1.5)
  width = (F64(canvas.client_width) * density).to_int_clamped(325, 1950)
  if canvas.width == width { return }
  canvas.width = width
  canvas.height = height_for(width)
}

// `clock` is in seconds, and drives the breeze and the wingbeats.
fn paint(brush: Brush, clock: F64) {
  for tip in arranging.draft.tips { paint_twig(brush, tip) }
  if nights.phase == :dusk {
    paint_dusk(brush)
  } else if spinning.playback is some(playback) {
    paint_spinning(brush, playback)
  } else if nights.hunt is some(hunt) {
    paint_feeding(brush, feeding.mend?.laid() else hunt.web.strands, clock)
  }
}

fn paint_spinning(brush: Brush, playback: Playback) {
  paint_threads(brush, playback.laid(), no_breeze)
  paint_dragline(brush, playback)
  paint_spider(brush, playback.pose)
}

fn paint_dragline(brush: Brush, playback: Playback) {
  brush.line(playback.dragline() else return, playback.pose.place)
  brush.stroke(silk_color, 10.0)
}

fn paint_feeding(brush: Brush, strands: [Strand], clock: F64) {
  struggling = feeding.hunter?.unwrapped.map(prey => prey.point) else []
  paint_threads(brush, strands, place => quiver(place, struggling, clock))
  paint_scars(brush, strands, scar_width, place => quiver(place, struggling, clock))
  paint_tatters(brush, strands)
  for prey in nights.catches {
    place = Vector.of(prey.point)
    if struggling.has(prey.point) {
      brush.place(
        place,
        0.4 * (clock * 17.0).sin() - 1.5,
        1.0,
        () => paint_insect(brush, prey.insect, wingbeat(clock)),
      )
    } else {
      paint_bundle(brush, prey.insect, place)
    }
  }

  if feeding.mend is some(mend) { paint_dragline(brush, mend) }
  if feeding.hunter is some(hunter) { paint_spider(brush, hunter.pose) }
  for flight in feeding.flights { paint_flight(brush, flight, clock) }
  if feeding.can_release and aiming.aim is some(aim) {
    brush.circle(Vector.of(aim), F64(feeding.chosen.span) / 2.0)
    brush.stroke(guide_color, 14.0)
  }
}

fn wingbeat(clock: F64) -> F64 { (clock * 70.0).sin() }

// A slow breeze crosses the whole web, and each catch shakes the threads round it.
fn quiver(place: Vector, struggling: [Point], clock: F64) -> Vector {
  var offset = at(1.0, 0.5) * (12.0 * (clock * 1.4 - place.x / 900.0).sin())
  for prey in struggling {
    away = (place - Vector.of(prey)).length()
    offset += Vector.toward(clock * 34.0 - away / 120.0) * (60.0 * (-away / 600.0).exp())
  }

  offset
}

fn paint_flight(brush: Brush, flight: Flight, clock: F64) {
  if flight.outcome != :caught {
    brush.place(
      flight.place(),
      flight.heading(),
      1.0 - flight.gone(),
      () => paint_insect(brush, flight.insect, wingbeat(clock)),
    )
  }

  outcome = flight.outcome else return
  above = Vector.of(flight.target) - at(0.0, 240.0 + 160.0 * flight.gone())
  brush.caption(words.fate(outcome), above, min(3.0 * (1.0 - flight.gone()), 1.0))
}
