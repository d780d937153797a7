// These follow her mends through the page.
import test_tabs { BrowserTab, TestColor, css, open_blank_tab, wait }
import ../paint/silk { hanging_point }
import ../rules/entries { Night, damaged_night }
import ../rules/geometry { Point }
import ../rules/insects { Insect }
import ../rules/vector { Vector }
import ../testing/browser_storage { saved }
import ../testing/pictures { color_at, color_in_file, thumbnail }
import ../testing/png
import ../testing/saves { save_of_entries, save_of_nights }
import ../testing/visitor {
  click_at, download_picture, go_to_dusk, open_finished_web, open_old_night, open_saved, release,
  spin_at_once,
}
import ../testing/webs { beetles, hunt_of, play, right }

with test_tabs

// Places along each thread that she has laid again. Dew hides some of them.
fn scar_places(nights: [Night]) -> List<List<Vector>> {
  scars = hunt_of(nights).web.whole().filter(it => it.is_scar())
  scars.map(scar => List.filled_by(13, i => hanging_point(scar, 0.2 + 0.05 * F64(i))))
}

// How many of those threads are shown in a scar's color. No other silk is red.
fn scars_shown(tab: BrowserTab, canvas: Str, nights: [Night]) -> Int {
  scar_places(nights).count(places => places.any(place => {
    color = color_at(tab, place.point().x, place.point().y, canvas: canvas)
    color.a > 128 and color.r > 190 and Int(color.r) - color.g > 60
  }))
}

test "a scar shows in the window, at dawn, in the gallery, in the viewer and in a file" {
  set_time_limit(300s)
  mended = play([], beetles(1))
  (night, count) = each((mended, 15), (Night { ..mended, strikes: [] }, 0))
  tab = open_saved(save_of_nights([night], :night))
  wait(500ms)
  expect scars_shown(tab, "#window", [mended]) == count
  tab.click("Wait for dawn")
  expect scars_shown(tab, ".stage .portrait", [mended]) == count
  expect scars_shown(tab, thumbnail(1), [mended]) == count
  tab.click("Open night 1")
  expect scars_shown(tab, ".viewer canvas", [mended]) == count

  download_picture(tab)
  picture = png.decode(tab.downloads()[0].body)
  expect count == scar_places([mended]).count(places => places.any(place => {
    color = color_in_file(picture, Vector.of(place.point()))
    color.r > 190 and color.r - color.b > 60
  }))
}

// Each scar has to be tinted in one place and have a bead of dew in another. Just beside it, where
// there's no dew, the sky has to be as bright as it is halfway to the next thread, and no redder.
fn expect_fine_scars(nights: [Night], color_of: fn(Point) -> TestColor) {
  (scars, hub) = (scar_places(nights), hunt_of(nights).hub)
  expect scars.size == 15
  for places in scars {
    colors = places.map(place => color_of(place.point()))
    expect colors.any(it => it.r - it.g > 60) and colors.any(it => it.g > 200 and it.b > 200)
    outward = Vector.toward((places[6] - Vector.of(hub)).angle())
    for side in [outward, outward * -1.0] {
      expect places.any(place => {
        near = color_of((place + side * 11.0).point())
        far = color_of((place + side * 45.0).point())
        near.r - far.r < 15 and far.g - near.g < 15 and far.r < far.g
      })
    }
  }
}

test "at dawn a scar is fine tinted threads, with dew on them and the sky between them" {
  set_time_limit(300s)
  nights = [play([], beetles(1))]
  tab = open_saved(save_of_nights(nights, :dawn))
  tab.click("Open night 1")
  expect_fine_scars(nights, place => color_at(tab, place.x, place.y, canvas: ".viewer canvas"))

  download_picture(tab)
  picture = png.decode(tab.downloads()[0].body)
  expect_fine_scars(nights, place => color_in_file(picture, Vector.of(place)))
}

test "a mended hole catches a fly, and dawn and the viewer say what the mend cost" {
  set_time_limit(120s)
  tab = open_finished_web()
  release(tab, "Beetle", 4032, 2555)
  wait(3s)
  expect strikes_and_silk(tab) == just_mended
  release(tab, "Fly", 4032, 2555)
  tab.click("Wait for dawn")
  expect tab.texts(css(".gallery li")) == ["Night 1 1 caught, 1 tore a hole"]
  expect tab.texts(css(".panel .mends")) == ["38.6 cm of silk went on mends."]
  tab.click("Open night 1")
  expect tab.texts(css(".viewer .mends")) == ["38.6 cm of silk went on mends."]
}

test "a night from before she could mend leaves its hole open, and the next night mends" {
  set_time_limit(120s)
  tab = open_old_night()
  release(tab, "Beetle", 4032, 2555)
  expect tab.count(css(".strain")) == 0
  for _ in 0..2 {
    expect strikes_and_silk(tab)
      == ["Beetle tore a hole at the right, left open", "Silk 16.7 m of 18.0 m"]
    tab.reload()
  }

  tab.click("Wait for dawn")
  tab.click("Open night 1")
  expect tab.texts(css(".mends")) == List.filled(2, "No silk went on mends.")

  for button in ["Close", "Next evening"] { tab.click(button) }
  expect tab.is_visible("She keeps back 40 cm of her silk for mends.")
  spin_at_once(tab)
  release(tab, "Beetle", 2232, 2555)
  wait(3s)
  expect tab.texts(css(".strikes li")) == ["Beetle tore a hole at the left, mended"]
}

test "a tear where the web no longer reaches is told with no hole" {
  set_time_limit(120s)
  fed = play([], List.filled(5, (Insect.fly, right)))
  night = play([fed], [(Insect.beetle, Point { x: 5082, y: 2555 })])
  tab = open_saved(save_of_entries([damaged_night, :whole(night)], :night))
  expect tab.texts(css(".strikes li")) == ["Beetle tore a hole at the right"]
}

fn strikes_and_silk(tab: BrowserTab) -> List<Text> { tab.texts(css(".strikes li, .silk")) }

const just_mended: List<Text> = ["Beetle tore a hole at the right, mended", "Silk 17.1 m of 18.0 m"]

test "the scar and the silk meter follow her for three seconds, while a fly hovers" {
  set_time_limit(120s)
  nights = [play([], beetles(1))]
  tab = open_finished_web()
  tab.click("Beetle")
  click_at(tab, 4032, 2555)
  release(tab, "Fly", 4032, 2555)
  expect strikes_and_silk(tab)
    == ["Beetle tore a hole at the right, being mended", "Silk 16.7 m of 18.0 m"]
  expect scars_shown(tab, "#window", nights) == 0
  wait(1250ms)
  expect 0 < scars_shown(tab, "#window", nights) < 15
  expect tab.texts(css(".silk")) == ["Silk 16.9 m of 18.0 m"]
  wait(1s)
  expect tab.count(css(".strikes li")) == 1 and tab.is_disabled("Wait for dawn")
  wait(1s)
  expect strikes_and_silk(tab) == [just_mended[0], "Fly caught at the right", just_mended[1]]
}

type Haste = all_at_once | after_each_mend | reloading

test "five beetles end the same way, however fast they come and whenever the page is reloaded" {
  set_time_limit(300s)
  haste = each(Haste.all)
  tab = open_finished_web()
  for _ in 0..5 {
    tab.click("Beetle")
    click_at(tab, 4032, 2555)
    match haste {
      :all_at_once => {}
      :after_each_mend => wait(5s)
      :reloading => {
        wait(2500ms)
        tab.reload()
        tab.set_frame_rate(4)
      }
    }
  }

  if haste == :all_at_once { wait(15s) }
  expect tab.texts(css(".strikes li"))
    == ["mended", "mended", "mended", "partly mended", "left open"].map(
      state => "Beetle tore a hole at the right, {state}"
    )
  expect tab.texts(css(".silk")) == ["Silk 18.0 m of 18.0 m"]
  tab.click("Wait for dawn")
  nights = [play([], beetles(5))]
  expect saved(tab) == save_of_nights(nights, :dawn)
  expect tab.texts(css(".mends")) == ["130.4 cm of silk went on mends."]
  expect scars_shown(tab, ".stage .portrait", [play([], beetles(1))]) == 0
}

test "the viewer tells each kept night's tally, and its mends only if it had a tear" {
  set_time_limit(120s)
  tab = open_finished_web()
  tab.click("Beetle")
  for _ in 0..5 { click_at(tab, 4032, 2555) }
  wait(15s)
  go_to_dusk(tab)
  spin_at_once(tab)
  go_to_dusk(tab)
  tab.reload()
  expect tab.is_visible("Dusk 3: set the twigs")
  tab.click("Open night 1")
  expect tab.texts(css(".viewer > p")) == ["5 tore a hole", "130.4 cm of silk went on mends."]
  tab.type("Leaf through the nights", "1")
  expect tab.texts(css(".viewer > p")).join("") == "No insects"
}

test "dawn, a reload or another tab shows the mend finished" {
  set_time_limit(120s)
  nights = [play([], beetles(1))]
  (tab, other) = (open_finished_web(), open_finished_web())
  release(tab, "Beetle", 4032, 2555)
  expect strikes_and_silk(tab) != just_mended and strikes_and_silk(other) == just_mended
  other.close()
  if each(false, true) {
    tab.reload()
    wait(250ms)
    expect strikes_and_silk(tab) == just_mended and scars_shown(tab, "#window", nights) == 15
  } else {
    tab.click("Wait for dawn")
    expect tab.texts(css(".silk")) == just_mended[1..]
    expect scars_shown(tab, ".stage .portrait", nights) == 15
  }
}

test "two tabs that send beetles at once agree on the mends" {
  set_time_limit(120s)
  (first, second) = (open_finished_web(), open_finished_web())
  for tab in [first, second] {
    tab.click("Beetle")
    for _ in 0..2 { click_at(tab, 4032, 2555) }
  }

  wait(8s)
  expect strikes_and_silk(first) == strikes_and_silk(second)
  count = first.count(css(".strikes li"))
  expect count >= 2 and saved(first) == save_of_nights([play([], beetles(count))], :night)
}

// Last night's moth is sent before the gnat, but sets off late enough to arrive after it.
test "insects that hover strike in the order that they arrived" {
  set_time_limit(120s)
  corner = Point { x: 500, y: 500 }
  last = play([], [(Insect.beetle, right), (Insect.fly, corner), (Insect.moth, corner)])
  tab = open_saved(save_of_nights([last, Night { ..last, strikes: [] }], :night))
  tab.click("Gnat")
  tab.click("Same as last night")
  wait(500ms)
  click_at(tab, 500, 500)
  wait(5s)
  expect tab.texts(css(".strikes li")).map(it => Text(it.cut(' ').0))
    == ["Beetle", "Fly", "Gnat", "Moth"]
}

test "someone who has asked for less motion gets the finished mend" {
  set_time_limit(120s)
  tab = open_blank_tab()
  tab.set_reduced_motion(true)
  tab.visit("/")
  tab.set_frame_rate(4)
  release(tab, "Beetle", 4032, 2555)
  expect strikes_and_silk(tab) == just_mended
}

test "after two tears she keeps back 80 cm, and her new spokes hold a beetle" {
  set_time_limit(120s)
  tab = open_finished_web()
  expect tab.count(css(".reserve")) == 0
  for _ in 0..2 { release(tab, "Beetle", 4032, 2555) }
  wait(3s)
  expect tab.has_text(css(".strain"), "She has none tonight.")
  expect tab.is_visible("She’ll keep back 80 cm of her silk for mends.")
  go_to_dusk(tab)
  expect tab.texts(css(".lessons .tore dd, .reserve"))
    == ["right +3", "She keeps back 80 cm of her silk for mends."]
  expect tab.has_text(css(".advice"), "She’s short of silk, and will shrink the spiral")
  expect tab.has_text(css(".advice"), "She’s keeping 80 cm for mends.")
  spin_at_once(tab)
  expect tab.texts(css(".silk")) == ["Silk 16.6 m of 18.0 m"]
  expect tab.texts(css(".strain"))
    == ["It takes 7 threads to hold, and one fewer for each extra spoke: tonight, 4 at the right."]
  for x in [4032, 2232] { release(tab, "Beetle", x, 2555) }
  wait(3s)
  expect tab.texts(css(".strikes li"))
    == ["Beetle caught at the right", "Beetle tore a hole at the left, mended"]
  tab.click("Moth")
  expect tab.has_text(css(".strain"), "It takes 4 threads")
    and tab.has_text(css(".strain"), "tonight, 2 at the right.")
}
