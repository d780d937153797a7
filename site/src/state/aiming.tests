import test_tabs { BrowserTab, css, wait }
import ../testing/browser_storage { saved }
import ../testing/visitor { go_to_dusk, open_finished_web }

with test_tabs

// The sight starts in the middle of the window, at (3000, 2700).
fn show_sight(tab: BrowserTab) { tab.press_in(css("#window"), "enter") }

test "the keys can put a twig between two of their long steps" {
  set_time_limit(120s)
  tab = open_finished_web()
  go_to_dusk(tab)
  expect not tab.is_visible(css(".keys"))
  show_sight(tab)
  expect tab.has_text(css(".keys"), "holding Shift")
  for _ in 0..15 { tab.press("left") }
  for _ in 0..3 { tab.press("shift+left") }
  tab.press("enter")
  expect saved(tab).contains(`{"x":720,"y":2700}`)
}

// Moves the sight by a whole number of millimeters.
fn steer(tab: BrowserTab, from: (Int, Int), to: (Int, Int)) {
  for (way, back, forth) in [(to.0 - from.0, "left", "right"), (to.1 - from.1, "up", "down")] {
    key = if way < 0 { back } else { forth }
    for _ in 0..way.abs() / 150 { tab.press(key) }
    for _ in 0..way.abs() % 150 / 10 { tab.press("shift+{key}") }
  }
}

test "the keys can send an insect to any millimeter, and move a twig there" {
  set_time_limit(300s)
  (x, y) = each((2830, 1270), (4730, 2880))
  spot = "\{\"x\":{x},\"y\":{y}}"
  tab = open_finished_web()
  show_sight(tab)
  steer(tab, (3000, 2700), (x, y))
  tab.press("enter")
  wait(2s)
  expect saved(tab).contains("\"point\":{spot}")

  go_to_dusk(tab)
  show_sight(tab)
  steer(tab, (3000, 2700), (4750, 640))
  tab.press("enter")
  steer(tab, (4750, 640), (x, y))
  tab.press("enter")
  expect tab.is_visible("5 of 9 twigs") and saved(tab).contains("\"tips\":[{spot}")
}

test "the window leaves the browser's shortcuts alone" {
  set_time_limit(120s)
  tab = open_finished_web()
  go_to_dusk(tab)
  show_sight(tab)
  for held in ["alt", "ctrl", "meta"] {
    for key in ["left", "up", "enter"] { tab.press("{held}+{key}") }
  }

  for _ in 0..15 { tab.press("left") }
  tab.press("enter")
  expect tab.is_visible("6 of 9 twigs") and saved(tab).contains(`{"x":750,"y":2700}`)
}
