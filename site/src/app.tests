// These follow her from one night to the next.
import test_tabs { css, role }
import ./views/visitor { go_to_dusk, open_finished_web, release, spin_at_once, threads_across }

with test_tabs

test "dawn brings a portrait and a tally, which outlast a reload" {
  tab = open_finished_web()
  release(tab, "Fly", 3800, 1800)
  release(tab, "Fly", 2000, 2555)
  release(tab, "Beetle", 3030, 3600)
  tab.click("Wait for dawn")
  tab.reload()
  expect tab.is_visible(role(:img, "The web of night 1, covered in dew"))
  expect tab.has_text(css(".lead"), "2 caught, 1 tore a hole.")
}

// Her first spiral stops short of x = 1400 on the left, and x = 4700 on the right.
test "a meal on the left makes the next web reach further left, and gives her more silk" {
  tab = open_finished_web()
  release(tab, "Fly", 2000, 2555)
  expect threads_across(tab, 1050, 1370, 2555) == 0
  go_to_dusk(tab)
  spin_at_once(tab)
  expect threads_across(tab, 1050, 1370, 2555) == 3
  expect threads_across(tab, 4700, 5000, 2555) == 0
  expect tab.has_text(css(".silk"), "of 18.9 m") and tab.is_visible("5 left tonight.")
}

// The gap closes from 9 mm to 6.3 mm, and the line that's read is 63 mm long.
test "two gnats that escape make the next mesh finer" {
  tab = open_finished_web()
  release(tab, "Gnat", 2000, 2555)
  release(tab, "Gnat", 2000, 2555)
  go_to_dusk(tab)
  spin_at_once(tab)
  expect threads_across(tab, 1600, 2230, 2555) == 10
  expect threads_across(tab, 3800, 4430, 2555) == 7
}
