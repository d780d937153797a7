// Reads colors and threads back from a canvas or a saved picture. Places are in the window's own
// units.
import test_tabs { BrowserTab, TestColor, css }
import ../paint/silk { hanging_point }
import ../rules/entries { Night }
import ../rules/vector { Vector }
import ./png
import ./webs { hunt_of }

// Where a place is in a picture that's this many pixels wide. A picture is 6,500 units wide, of
// which 250 on each side are the window frame.
fn pixel(place: Vector, width: F64) -> Vector {
  (place + Vector { x: 250.0, y: 250.0 }) * width / 6500.0
}

pub fn pixel_on(tab: BrowserTab, canvas: Str, x: Int, y: Int) -> Vector {
  pixel(Vector { x: F64(x), y: F64(y) }, tab.bounding_box(css(canvas)).width)
}

pub fn thumbnail(number: Int) -> Text { "[aria-label='Open night {number}'] canvas" }

pub fn color_at(tab: BrowserTab, x: Int, y: Int, canvas: Str = "#window") -> TestColor {
  spot = pixel_on(tab, canvas, x, y)
  tab.color_at(css(canvas), spot.x, spot.y)
}

pub fn color_in_file(picture: png.Picture, place: Vector) -> TestColor {
  spot = pixel(place, F64(picture.width))
  (x, y) = (spot.x.to_int_clamped(), spot.y.to_int_clamped())
  TestColor { r: picture.red_at(x, y), g: picture.green_at(x, y), b: picture.blue_at(x, y) }
}

// Counts the threads that are painted across a level line.
pub fn threads_across(tab: BrowserTab, from_x: Int, to_x: Int, y: Int) -> Int {
  (start, end) = (pixel_on(tab, "#window", from_x, y), pixel_on(tab, "#window", to_x, y))
  var column = start.x, count = 0, was_silk = false
  while column < end.x {
    color = tab.color_at(css("#window"), column, start.y)
    is_silk = color.a > 40 and color.r > 128
    if is_silk and not was_silk { count += 1 }
    was_silk = is_silk
    column += 0.6
  }

  count
}

pub fn shows_web(tab: BrowserTab, canvas: Str, nights: [Night]) -> Bool {
  width = tab.bounding_box(css(canvas)).width
  is_web_of(nights, place => {
    spot = pixel(place, width)
    color = tab.color_at(css(canvas), spot.x, spot.y)
    color.b * color.a / 255
  })
}

pub fn file_shows_web(picture: png.Picture, nights: [Night]) -> Bool {
  is_web_of(nights, place => color_in_file(picture, place).b)
}

// The breeze moves a thread a little, and it may only touch the corner of the pixel that it's in.
const blur = [(0.0, 0.0), (-4.0, -4.0), (4.0, -4.0), (-4.0, 4.0), (4.0, 4.0)]

// Whether a picture shows the web of the last of these nights. Each thread round the edge of its
// spiral has to be brighter than the open air just beyond it.
fn is_web_of(nights: [Night], brightness: fn(Vector) -> Int) -> Bool {
  hunt = hunt_of(nights)
  edge = hunt.web.strands.filter(it => it.material == :sticky)[..23]
  edge.filter(it => it.is_whole()).all(thread => {
    silk = hanging_point(thread, 0.25)
    outward = Vector.toward((silk - Vector.of(hunt.hub)).angle())

    // The ray of a glint may cross one of these two spots.
    air = min(brightness(silk + outward * 50.0), brightness(silk + outward * 70.0))
    blur.any(((x, y)) => brightness(silk + Vector { x, y }) > air + 10)
  })
}
