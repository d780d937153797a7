import random
import test_tabs { BrowserTab, css, wait }
import ../rules/entries { Night }
import ../rules/geometry { Point }
import ../rules/insects { Insect, Outcome, Strike }
import ../rules/sector { Sector }
import ../testing/browser_storage { store_save }
import ../testing/pictures { color_at, threads_across }
import ../testing/saves { sample_nights, save_of_nights }
import ../testing/visitor {
  click_at, go_to_dusk, open_finished_web, open_old_night, open_window, release, spin_at_once,
}
import ../testing/webs { hunt_of }

with test_tabs

test "each insect's fate is listed, and is still there after a reload" {
  set_time_limit(120s)
  tab = open_finished_web()
  release(tab, "Fly", 3800, 1800)
  release(tab, "Gnat", 2000, 2557)
  release(tab, "Beetle", 3030, 3600)
  release(tab, "Moth", 500, 500)
  wait(3s)
  tab.reload()
  expect tab.texts(css(".strikes li")) == [
    "Fly caught at the upper right",
    "Gnat escaped at the left",
    "Beetle tore a hole at the bottom, mended",
    "Moth missed at the upper left",
  ]
  expect tab.is_visible("1 left tonight.")
}

test "a catch is wrapped where it struck, and a tear leaves a gap unless she mends it" {
  set_time_limit(120s)
  is_mended = each(false, true)
  tab = if is_mended { open_finished_web() } else { open_old_night() }
  wait(500ms)

  // This line is below the wisps that will hang from the spoke above.
  expect threads_across(tab, 4100, 4450, 2640) == 4
  release(tab, "Beetle", 4275, 2557)
  release(tab, "Fly", 2000, 2557)
  wait(4s)
  expect threads_across(tab, 4100, 4450, 2640) == if is_mended { 4 } else { 0 }
  expect color_at(tab, 2000, 2557).a == 255
}

test "quick clicks release no more than five" {
  set_time_limit(120s)
  tab = open_finished_web()
  for _ in 0..7 { click_at(tab, 3800, 1800) }
  expect tab.is_visible("The jar is empty.") and tab.is_disabled("Gnat")
  expect tab.is_disabled("Wait for dawn")
  wait(2s)
  expect tab.count(css(".strikes li")) == 5
}

test "a click releases nothing while she's spinning" {
  set_time_limit(120s)
  tab = open_window()
  click_at(tab, 3800, 1800)
  tab.click("Skip ahead")
  wait(2s)
  expect tab.is_visible("5 left tonight.")
}

test "an insect can be aimed and released by keys" {
  set_time_limit(120s)
  tab = open_finished_web()
  tab.press_in(css("#window"), "enter")
  for _ in 0..7 { tab.press("left") }
  tab.press("enter")
  wait(2s)
  expect tab.texts(css(".strikes li")) == ["Fly caught at the left"]
}

test "last night's insects can be sent again, but only once" {
  set_time_limit(120s)
  tab = open_finished_web()
  expect not tab.is_visible("Same as last night")
  release(tab, "Fly", 3800, 1800)
  release(tab, "Beetle", 3030, 3600)
  go_to_dusk(tab)
  spin_at_once(tab)
  tab.double_click("Same as last night")
  wait(5s)
  expect tab.texts(css(".strikes li"))
    == ["Fly caught at the upper right", "Beetle tore a hole at the bottom, mended"]
}

test "a fly goes through the hole that a beetle has left on an old night" {
  set_time_limit(120s)
  tab = open_old_night()
  release(tab, "Beetle", 4275, 2555)
  release(tab, "Fly", 4275, 2555)
  expect tab.texts(css(".strikes li"))
    == ["Beetle tore a hole at the right, left open", "Fly missed at the right"]
}

// Nothing else in a web is as broad and solid as a wrapped fly.
fn shows_bundle(tab: BrowserTab, canvas: Str) -> Bool {
  5.all_below(i => color_at(tab, 4002 + 15 * i, 2555, canvas: canvas).b > 170)
}

test "a catch falls into the hole that takes its last thread, and still counts" {
  set_time_limit(120s)
  (beetle_x, stays) = each((4032, false), (4332, true))
  tab = open_finished_web()
  release(tab, "Fly", 4032, 2555)
  wait(3s)
  expect shows_bundle(tab, "#window")
  release(tab, "Beetle", beetle_x, 2555)
  wait(3s)
  expect shows_bundle(tab, "#window") == stays
  tab.click("Wait for dawn")
  expect shows_bundle(tab, ".stage .portrait") == stays
  expect tab.texts(css(".gallery li")) == ["Night 1 1 caught, 1 tore a hole"]
  expect tab.texts(css(".lessons .caught dd")) == ["right +2.9 cm"]
}

// Her body is the only thing that would be painted at this spot, between two turns of the spiral.
test "she doesn't go on to wrap a catch that has fallen" {
  set_time_limit(120s)
  (beetle_x, stays) = each((4032, false), (4332, true))
  tab = open_finished_web()
  click_at(tab, 4032, 2555)
  tab.click("Beetle")
  click_at(tab, beetle_x, 2555)

  // She mends the hole first.
  wait(5s)
  expect (color_at(tab, 3760, 2555).a == 255) == stays
}

test "a fly that's sent at the hub misses at the hub" {
  set_time_limit(120s)
  tab = open_finished_web()
  for (x, y) in [(3032, 2555), (3032, 2455), (500, 500)] { release(tab, "Fly", x, y) }
  expect tab.texts(css(".strikes li"))
    == ["Fly missed at the hub", "Fly missed at the hub", "Fly missed at the upper left"]
}

// Each night has a miss just on the edge of that circle, one just beyond it, and three drawn
// strikes.
test "wherever the hub is, just the misses within 20 mm of it are told as at the hub" {
  set_time_limit(120s)
  tab = open_window()
  var rng = random.new(1)
  for sample in sample_nights() {
    var night = Night { twigs: sample.twigs }, places = List<Text>()
    hub = hunt_of([night]).hub
    drawn = List.filled_by(
      3,
      _ => (rng.below(501) - 250, rng.below(501) - 250, Outcome.all[rng.below(4)]),
    )
    for (x, y, outcome) in [(-120, 160, Outcome.missed), (200, 1, Outcome.missed)] + drawn {
      (insect, sector) = (Insect.all[rng.below(4)], Sector.all[rng.below(8)])
      point = Point { x: hub.x + x, y: hub.y + y }
      night.strikes.push(Strike { insect, point, sector, outcome })
      places.push(
        if outcome == :missed and x * x + y * y <= 200 * 200 { "hub" } else { sector.label }
      )
    }

    store_save(tab, save_of_nights([night], :night))
    expect tab.texts(css(".strikes li"))
        .map(it => Text(it.cut_text(" at the ").1?.cut(',').0 else ""))
      == places
  }
}
