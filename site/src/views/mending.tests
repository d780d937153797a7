// These follow her mends through the page.
import test_tabs { BrowserTab, becomes_true, css, wait }
import ../paint/silk { hanging_point }
import ../rules/diary { hunt_of, save_of }
import ../rules/geometry { Point }
import ../rules/insects { Insect }
import ../rules/memory { Night, damaged_night }
import ../rules/mending { beetles, play, right }
import ../rules/vector { Vector }
import ./png
import ./portrait { thumbnail }
import ./visitor { color_at, open_finished_web, open_old_night, open_saved, release }

with test_tabs

// Places along each thread that she has laid again.
fn scar_places(nights: [Night]) -> List<List<Vector>> {
  scars = hunt_of(nights).web.whole().filter(it => it.is_scar())
  scars.map(scar => [0.2, 0.4, 0.6, 0.8].map(share => hanging_point(scar, share)))
}

// How many of those threads are shown in a scar's color. No other silk is red.
fn scars_shown(tab: BrowserTab, canvas: Str, nights: [Night]) -> Int {
  scar_places(nights).count(places => places.any(place => {
    color = color_at(tab, place.point().x, place.point().y, canvas: canvas)
    color.a > 128 and color.r > 190 and Int(color.r) - color.g > 60
  }))
}

test "a scar shows in the window, at dawn, in the gallery, in the viewer and in a file" {
  set_time_limit(300s)
  mended = play([], beetles(1))
  (night, count) = each((mended, 15), (Night { ..mended, strikes: [] }, 0))
  tab = open_saved(save_of([night], :night))
  wait(500ms)
  expect scars_shown(tab, "#window", [mended]) == count
  tab.click("Wait for dawn")
  expect scars_shown(tab, ".stage .portrait", [mended]) == count
  expect scars_shown(tab, thumbnail(1), [mended]) == count
  tab.click("Open night 1")
  expect scars_shown(tab, ".viewer canvas", [mended]) == count

  tab.click("Save picture")
  expect becomes_true(5m, () => not tab.downloads().is_empty())
  picture = png.decode(tab.downloads()[0].body)
  expect count == scar_places([mended]).count(places => places.any(place => {
    (x, y) = ((place.point().x + 250) * 2 / 5, (place.point().y + 250) * 2 / 5)
    picture.red_at(x, y) > 190 and picture.red_at(x, y) - picture.blue_at(x, y) > 60
  }))
}

test "a mended hole catches a fly, and dawn and the viewer say what the mend cost" {
  set_time_limit(120s)
  tab = open_finished_web()
  release(tab, "Beetle", 4032, 2555)
  wait(3s)
  expect tab.texts(css(".strikes li, .silk"))
    == ["Beetle tore a hole at the right, mended", "Silk 17.1 m of 18.0 m"]
  release(tab, "Fly", 4032, 2555)
  tab.click("Wait for dawn")
  expect tab.texts(css(".gallery li")) == ["Night 1 1 caught, 1 tore a hole"]
  expect tab.texts(css(".panel .mends")) == ["38.6 cm of silk went on mends."]
  tab.click("Open night 1")
  expect tab.texts(css(".viewer .mends")) == ["38.6 cm of silk went on mends."]
}

test "a night from before she could mend leaves its hole open, also after a reload" {
  set_time_limit(120s)
  tab = open_old_night()
  release(tab, "Beetle", 4032, 2555)
  for _ in 0..2 {
    expect tab.texts(css(".strikes li, .silk"))
      == ["Beetle tore a hole at the right, left open", "Silk 16.7 m of 18.0 m"]
    tab.reload()
  }

  tab.click("Wait for dawn")
  tab.click("Open night 1")
  expect tab.texts(css(".mends")) == List.filled(2, "No silk went on mends.")
}

test "a tear where the web no longer reaches is told with no hole" {
  set_time_limit(120s)
  fed = play([], List.filled(5, (Insect.fly, right)))
  night = play([fed], [(Insect.beetle, Point { x: 5082, y: 2555 })])
  tab = open_saved(save_of([damaged_night, night], :night))
  expect tab.texts(css(".strikes li")) == ["Beetle tore a hole at the right"]
}
