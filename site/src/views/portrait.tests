// These read a web's threads back from each place where it's shown.
import test_tabs { BrowserTab, css, wait }
import ../paint/silk { hanging_point }
import ../rules/geometry { Point }
import ../rules/insects { Strike }
import ../rules/memory { Night }
import ../rules/vector { Vector }
import ../testing/saves { sample_nights, sample_save, save_of_nights }
import ../testing/webs { hunt_of }
import ./png
import ./visitor { click_at, color_at, download_picture, open_saved, spin_at_once }

with test_tabs

// The breeze moves a thread a little, and it may only touch the corner of the pixel that it's in.
const blur = [(0.0, 0.0), (-4.0, -4.0), (4.0, -4.0), (-4.0, 4.0), (4.0, 4.0)]

// Where a place is in a picture that's this many pixels wide.
fn pixel(place: Vector, width: F64) -> Vector {
  (place + Vector { x: 250.0, y: 250.0 }) * (width / 6500.0)
}

pub fn shows_web(tab: BrowserTab, canvas: Str, nights: [Night]) -> Bool {
  width = tab.bounding_box(css(canvas)).width
  is_web_of(nights, place => {
    spot = pixel(place, width)
    color = tab.color_at(css(canvas), spot.x, spot.y)
    color.b * color.a / 255
  })
}

fn file_shows_web(picture: png.Picture, nights: [Night]) -> Bool {
  is_web_of(nights, place => {
    spot = pixel(place, F64(picture.width))
    picture.blue_at(spot.x.to_int_clamped(), spot.y.to_int_clamped())
  })
}

// Whether a picture shows the web of the last of these nights. Each thread round the edge of its
// spiral has to be brighter than the open air just beyond it.
fn is_web_of(nights: [Night], brightness: fn(Vector) -> Int) -> Bool {
  hunt = hunt_of(nights)
  edge = hunt.web.strands.filter(it => it.material == :sticky)[..23]
  edge.filter(it => it.is_whole()).all(thread => {
    silk = hanging_point(thread, 0.25)
    outward = Vector.toward((silk - Vector.of(hunt.hub)).angle())

    // The ray of a glint may cross one of these two spots.
    air = min(brightness(silk + outward * 50.0), brightness(silk + outward * 70.0))
    blur.any(((x, y)) => brightness(silk + Vector { x, y }) > air + 10)
  })
}

pub fn thumbnail(number: Int) -> Text { "[aria-label='Open night {number}'] canvas" }

// Nights 8 and 11 have the same twigs, so only her memory tells their webs apart.
test "the web that she has at night is the one that's kept at dawn, and after the next night" {
  set_time_limit(120s)
  nights = sample_nights()
  tab = open_saved(save_of_nights(nights, :night))
  wait(500ms)
  expect shows_web(tab, "#window", nights) and not shows_web(tab, "#window", nights[..8])
  tab.click("Wait for dawn")
  expect shows_web(tab, ".stage .portrait", nights)
  expect not shows_web(tab, ".stage .portrait", nights[..8])

  tab.click("Next evening")
  click_at(tab, 5400, 450)
  spin_at_once(tab)
  tab.click("Wait for dawn")
  expect not shows_web(tab, ".stage .portrait", nights)
  tab.click("Open night 11")
  expect shows_web(tab, ".viewer canvas", nights)
}

test "the gallery and the viewer show each night's own web" {
  set_time_limit(120s)
  nights = sample_nights()
  tab = open_saved(sample_save)
  tab.click("Show earlier webs")
  for number in 1..=11 { expect shows_web(tab, thumbnail(number), nights[..number]) }
  expect not shows_web(tab, thumbnail(11), nights[..8])
  tab.click("Open night 11")
  for number in 1..=11 {
    tab.type("Leaf through the nights", "{number - 1}")
    expect shows_web(tab, ".viewer canvas", nights[..number])
  }
}

test "a saved picture shows the web of the night that's open" {
  set_time_limit(300s)
  nights = sample_nights()
  tab = open_saved(sample_save)
  tab.click("Open night 11")
  tab.type("Leaf through the nights", "7")
  download_picture(tab)
  picture = png.decode(tab.downloads()[0].body)
  expect (picture.width, picture.height) == (2600, 2400)
  expect file_shows_web(picture, nights[..8]) and not file_shows_web(picture, nights)
}

// A tab that's been asleep hears only the latest save, and not the fresh start that led to it.
test "the pictures follow a save that has other nights under the same numbers" {
  set_time_limit(120s)
  nights = sample_nights()
  others = [nights[0], nights[3]]
  tab = open_saved(save_of_nights(nights[..2], :dawn))
  tab.click("Open night 2")
  tab.store(:local, "window-spider", save_of_nights(others, :dawn))
  for canvas in [".stage .portrait", ".viewer canvas", thumbnail(2)] {
    expect shows_web(tab, canvas, others)
  }
}

test "a picture that's already kept has no catch in its hole, in the gallery, the viewer or a file" {
  set_time_limit(300s)
  fly = Strike { insect: :fly, point: Point { x: 4032, y: 2555 }, sector: :right, outcome: :caught }
  safe = Strike { ..fly, point: Point { x: 2032, y: 2555 }, sector: :left }
  beetle = Strike { ..fly, insect: :beetle, outcome: :tore }
  night = Night { twigs: sample_nights()[0].twigs, strikes: [fly, safe, beetle] }
  tab = open_saved(save_of_nights([night, Night { twigs: night.twigs }], :dusk))
  tab.click("Open night 1")
  for canvas in [thumbnail(1), ".viewer canvas"] {
    expect color_at(tab, 2032, 2600, canvas: canvas).b > 170
    expect color_at(tab, 4032, 2600, canvas: canvas).b < 140
  }

  download_picture(tab)
  picture = png.decode(tab.downloads()[0].body)
  expect picture.blue_at(913, 1140) > 170 and picture.blue_at(1713, 1140) < 140
}
