import test_tabs { css }
import ../testing/visitor { go_to_dusk, open_finished_web, release, spin_at_once }

with test_tabs

test "what's promised for tomorrow is what she designs, and it then fades" {
  set_time_limit(120s)
  tab = open_finished_web()
  release(tab, "Fly", 3800, 1800)
  release(tab, "Gnat", 2000, 2555)
  release(tab, "Beetle", 3030, 3600)
  promised = tab.texts(css(".lessons dd"))
  expect tab.is_visible("Tomorrow’s design")
  expect promised == ["upper right +2.9 cm", "left to 7.2 mm", "bottom +2"]
  expect tab.count(css("[data-sector=upper_right] .caught")) == 1
  expect tab.count(css("[data-sector=left] .escaped")) == 7
  expect tab.count(css("[data-sector=bottom] .tore")) == 4
  expect tab.count(css("svg :is(.caught, .escaped, .tore)")) == 1 + 7 + 4

  go_to_dusk(tab)
  expect tab.is_visible("Tonight’s design") and tab.texts(css(".lessons dd")) == promised
  spin_at_once(tab)
  expect tab.texts(css(".lessons dd")) == ["upper right +2.5 cm", "left to 7.5 mm", "bottom +1"]
}

test "an insect that misses teaches her nothing" {
  set_time_limit(120s)
  tab = open_finished_web()
  release(tab, "Beetle", 400, 400)
  expect tab.count(css(".strikes li")) == 1
  expect tab.count(css(".lessons dd", text: "none remembered")) == 3
}
