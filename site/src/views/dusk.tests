import test_tabs { BrowserTab, css, wait }
import ../testing/pictures { color_at, threads_across }
import ../testing/visitor { aim_at, click_at, go_to_dusk, open_finished_web, release, spin_at_once }

with test_tabs

fn open_dusk() -> BrowserTab {
  tab = open_finished_web()
  go_to_dusk(tab)
  tab
}

fn has_tip_at(tab: BrowserTab, x: Int, y: Int) -> Bool {
  tab.hover(css("h1"))
  wait(500ms)
  color_at(tab, x, y).a == 255
}

test "a click adds a twig, and she ties her frame to it" {
  set_time_limit(120s)
  tab = open_dusk()
  click_at(tab, 520, 4800)
  expect tab.is_visible("6 of 9 twigs")
  spin_at_once(tab)
  expect has_tip_at(tab, 520, 4800)
  expect threads_across(tab, 480, 560, 4200) == 1
}

test "a dragged twig moves" {
  set_time_limit(120s)
  tab = open_dusk()
  aim_at(tab, 1500, 520)
  tab.pointer_down()
  aim_at(tab, 600, 900)
  tab.pointer_up()
  expect tab.is_visible("5 of 9 twigs")
  expect has_tip_at(tab, 600, 900) and not has_tip_at(tab, 1500, 520)
}

test "Escape puts a dragged twig back" {
  set_time_limit(120s)
  tab = open_dusk()
  aim_at(tab, 1500, 520)
  tab.pointer_down()
  aim_at(tab, 600, 900)
  tab.press("escape")
  tab.pointer_up()
  expect has_tip_at(tab, 1500, 520) and not has_tip_at(tab, 600, 900)
}

test "an interrupted touch adds no twig, and nor does a second finger" {
  set_time_limit(120s)
  tab = open_dusk()
  tab.finger_down(css("#window"), 100.0, 600.0)
  tab.finger_down(css("#window"), 700.0, 600.0, finger: 2)
  tab.finger_up(finger: 2)
  expect tab.is_visible("6 of 9 twigs")
  tab.cancel_touch()
  expect tab.is_visible("5 of 9 twigs")
}

test "on a phone that's on its side, a finger can still scroll past the window at dusk" {
  set_time_limit(120s)
  tab = open_dusk()
  tab.resize(640, 360)
  tab.focus(css("#window"))
  top = tab.bounding_box(css("#window")).y
  room = tab.bounding_box(css("main"))
  tab.finger_down(css("main"), 60.0, 300.0 - room.y)
  tab.finger_move(css("main"), 60.0, 100.0 - room.y)
  tab.finger_up()
  expect tab.is_visible("5 of 9 twigs")
  expect tab.bounding_box(css("#window")).y < top - 100.0
}

test "on any screen, the window leaves a finger's width beside it or below it to scroll by" {
  set_time_limit(120s)
  tab = open_dusk()
  for width in [320, 412, 568, 667, 740, 896, 932, 1280] {
    for height in [280, 375, 480, 600, 900] {
      tab.resize(width, height)
      box = tab.bounding_box(css("#window"))
      beside = max(box.x, F64(width) - box.x - box.width)
      expect max(beside, F64(height) - box.height) >= 44.0
    }
  }
}

test "she won't spin between two twigs" {
  set_time_limit(120s)
  tab = open_dusk()
  for (x, y) in [(1500, 520), (4750, 640), (3100, 4950)] { click_at(tab, x, y) }
  expect tab.is_visible("2 of 9 twigs") and tab.is_disabled("Let her spin")
  expect tab.texts(css(".advice li")) == ["She needs at least three twigs, spread well apart."]
  click_at(tab, 3000, 250)
  expect tab.is_enabled("Let her spin")
}

test "a twig in the right place gives a cramped sector its room" {
  set_time_limit(120s)
  tab = open_finished_web()
  for _ in 0..2 { release(tab, "Fly", 2300, 3300) }
  go_to_dusk(tab)
  expect tab.texts(css(".advice li")) == ["She needs more room at the lower left."]
  click_at(tab, 600, 4900)
  expect tab.count(css(".advice li")) == 0
}

test "a double click on Next evening doesn't skip the twigs" {
  set_time_limit(120s)
  tab = open_finished_web()
  tab.click("Wait for dawn")
  tab.point_at("Next evening", 60.0, 28.0)
  tab.double_click("Next evening")
  expect tab.is_visible("Dusk 2: set the twigs")
}

// Five sectors go from 15 turns to 18, which adds 1.2 m to the 16.7 m of her first web. That only
// just fits in her 18 m, so a larger frame is too much.
test "a night of escapes and a larger frame leave her short of silk" {
  set_time_limit(120s)
  tab = open_finished_web()
  tab.click("Gnat")
  for (x, y) in [(2000, 2555), (3800, 1800), (4051, 2555), (2300, 3300), (2300, 1800)] {
    click_at(tab, x, y)
  }

  wait(2s)
  expect tab.count(css(".strikes .escaped")) == 5
  go_to_dusk(tab)
  expect tab.count(css(".advice li")) == 0
  click_at(tab, 600, 4900)
  expect tab.has_text(css(".advice"), "She’s short of silk, and will shrink the spiral to 9")
  spin_at_once(tab)
  expect tab.texts(css(".silk")) == ["Silk 17.6 m of 18.0 m"]
}

test "the gold line bulges toward last night's meal" {
  set_time_limit(120s)
  tab = open_finished_web()
  release(tab, "Fly", 2000, 2555)
  go_to_dusk(tab)
  wait(500ms)
  expect color_at(tab, 3032 - 1944, 2530).a > 100 and color_at(tab, 3032 + 1580, 2580).a > 100
}
