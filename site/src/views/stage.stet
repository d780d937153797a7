// The window. It's a stack of canvases, so that the garden needn't be painted again for each frame.
import browser
import ../paint/brush { keep_painted }
import ../paint/garden { Light, paint_garden }
import ../state/aiming
import ../state/nights
import ./portrait { Portrait }
import ./scene

const keys = "Aim with the arrow keys, holding Shift for small steps, and press Enter."

pub view Stage() {
  live in_window = if nights.phase == :dawn { some(nights.keepsake(nights.number)) } else { none }

  <div class="stage at-{nights.phase.name}">
    <Garden light={:moon}/>
    <Garden light={:dusk}/>
    <canvas
      id="window"
      width="1300"
      height="1200"
      role="application"
      tabindex="0"
      inert={nights.phase == :dawn}
      aria-label="The window. {keys}"
      on.pointermove={aiming.point(event)}
      on.pointerleave={aiming.leave()}
      on.blur={aiming.cancel()}
      on.pointerdown={aiming.press(event)}
      on.pointerup={aiming.lift(event)}
      on.pointercancel={aiming.cancel()}
      on.keydown={aiming.press_key(event)}
      on.mount={await scene.animate(element)}
    ></canvas>
    <p class="keys" aria-hidden="true">{keys}</p>
    if @in_window is some(keepsake) {
      <Portrait keepsake={keepsake} width={1560}/>
    }
  </div>
}

view Garden(light: Light) {
  <canvas
    class={light.name}
    width="1300"
    height="1200"
    aria-hidden="true"
    on.mount={await keep_painted(element, brush => paint_garden(brush, light))}
  ></canvas>
}
