import browser
import ./paint/brush { Brush }
import ./paint/garden { paint_garden }
import ./paint/silk { paint_threads }
import ./paint/wood { paint_twig }
import ./rules/memory { Memory }
import ./rules/twigs { first_twigs }
import ./rules/weaver { spin }

fn paint_first_web(canvas: HTMLCanvasElement) {
  brush = Brush.on(canvas) else return
  orb = spin(first_twigs, Memory {}) else return
  paint_garden(brush, :moon)
  for tip in first_twigs.tips { paint_twig(brush, tip) }
  paint_threads(brush, orb.web.strands)
}

view Page() {
  <canvas
    id="window"
    width="1300"
    height="1200"
    style.width="780px"
    role="img"
    aria-label="A web in a window"
    on.mount={paint_first_web(element)}
  ></canvas>
}
