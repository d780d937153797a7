import test_tabs { BrowserTab, css }
import ../views/visitor { go_to_dusk, open_finished_web }

with test_tabs

// The sight starts in the middle of the window, at (3000, 2700).
fn show_sight(tab: BrowserTab) { tab.press_in(css("#window"), "enter") }

fn saved(tab: BrowserTab) -> Text { tab.stored(:local, "window-spider") else "" }

test "the keys can put a twig between two of their long steps" {
  set_time_limit(120s)
  tab = open_finished_web()
  go_to_dusk(tab)
  show_sight(tab)
  for _ in 0..15 { tab.press("left") }
  for _ in 0..3 { tab.press("shift+left") }
  tab.press("enter")
  expect saved(tab).contains(`{"x":720,"y":2700}`)
}
