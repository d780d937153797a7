import browser
import ../paint/brush { Brush }
import ../paint/portrait { paint_portrait }
import ../rules/diary { Keepsake }

// It's painted once, so give it a key if it may be asked to show another night.
pub view Portrait(keepsake: Keepsake, width: Int) {
  <canvas
    class="portrait"
    width={width}
    height={width * 12 / 13}
    role="img"
    aria-label="The web of night {keepsake.number}, covered in dew"
    on.mount={paint_portrait(Brush.on(element) else return, keepsake)}
  ></canvas>
}
