import browser
import ../paint/brush { Brush, height_for, keep_painted }
import ../paint/portrait { paint_portrait }
import ../rules/diary { Keepsake }

const file_width = 2600

// A canvas keeps to one picture, so another night gets a new one. Its number won't do as the key,
// since another tab may have started over.
pub view Portrait(keepsake: Keepsake, width: Int, is_small: Bool = false) {
  if keepsake.entry is :damaged(_, _) {
    <svg class="portrait damaged" width={width} height={height_for(width)} viewBox="0 0 260 240">
      <text x="130" y="125">"Couldn’t be read"</text>
    </svg>
    return
  }

  <canvas
    key={keepsake}
    class="portrait"
    width={width}
    height={height_for(width)}
    role="img"
    aria-label="The web of night {keepsake.number}, covered in dew"
    on.mount={
      await keep_painted(element, brush => paint_portrait(brush, keepsake, is_small: is_small))
    }
  ></canvas>
}

pub fn save_picture(keepsake: Keepsake) {
  claim before paint_portrait(_, painted, is_small) { painted == keepsake and not is_small }
  claim before Files.download(_) { paint_portrait called }

  canvas = document.create_element("canvas")
  canvas.width = file_width
  canvas.height = height_for(file_width)
  paint_portrait(Brush.on(canvas) else return, keepsake)
  name = "window-spider-night-{keepsake.number}.png"
  picture = await canvas.blob("image/png") else panic("the browser couldn't make the picture")
  Files.download(File([picture], name, type: "image/png"))
}
