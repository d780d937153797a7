// Moves and paints all that's in front of the garden, once a frame.
import browser
import ../motion/playback { Playback }
import ../motion/pose { Pose }
import ../paint/brush { Brush }
import ../paint/silk { paint_threads, silk_color }
import ../paint/spider { paint_spider }
import ../paint/wood { paint_twig }
import ../rules/vector { Vector }
import ../state/nights
import ../state/spinning

pub fn animate(canvas: HTMLCanvasElement) {
  var last_frame = await Window.next_frame()
  loop {
    paint(Brush.on(canvas) else return)
    now = await Window.next_frame()

    // A hidden tab gets no frames, so a long gap counts as a short one.
    seconds = min(now - last_frame, 250.0) / 1000.0
    last_frame = now
    spinning.advance(seconds)
  }
}

fn paint(brush: Brush) {
  for tip in nights.twigs.tips { paint_twig(brush, tip) }
  if spinning.playback is some(playback) {
    paint_spinning(brush, playback)
  } else if nights.orb is some(orb) {
    paint_threads(brush, orb.web.strands)
    paint_spider(brush, Pose { place: Vector.of(orb.plan.hub) })
  }
}

fn paint_spinning(brush: Brush, playback: Playback) {
  paint_threads(brush, playback.laid())
  if playback.dragline() is some(fastened) {
    brush.line(fastened, playback.pose.place)
    brush.stroke(silk_color, 10.0)
  }

  paint_spider(brush, playback.pose)
}
