// These follow her from one night to the next.
import test_tabs { css, role, wait }
import ./rules/entries { Night }
import ./testing/browser_storage { store_save }
import ./testing/pictures { threads_across }
import ./testing/saves { sample_nights, save_of_nights }
import ./testing/visitor {
  click_at, go_to_dusk, open_finished_web, open_window, release, spin_at_once,
}

with test_tabs

// Her first spiral reaches about 16 cm from the hub, and a visitor only aims roughly halfway.
test "a first night goes as README.md says" {
  set_time_limit(120s)
  tab = open_finished_web()
  expect tab.is_visible("Night 1: feed her") and tab.has_text(css(".silk"), "16.7 m of 18.0 m")
  (x, y) = each((2230, 2555), (2000, 2400), (2400, 2650))
  click_at(tab, x, y)
  wait(2s)
  expect tab.is_visible("Fly caught at the left") and tab.is_visible("Tomorrow’s design")
  expect tab.is_visible("left +2.9 cm")
  tab.click("Wait for dawn")
  expect tab.texts(css(".gallery li")) == ["Night 1 1 caught"]
  tab.click("Next evening")
  spin_at_once(tab)
  expect tab.has_text(css(".silk"), "of 18.9 m") and threads_across(tab, 1050, 1370, 2555) > 0
}

test "dawn brings a portrait and a tally, which outlast a reload" {
  set_time_limit(120s)
  tab = open_finished_web()
  release(tab, "Fly", 3800, 1800)
  release(tab, "Fly", 2000, 2555)
  release(tab, "Beetle", 3030, 3600)
  tab.click("Wait for dawn")
  tab.reload()
  expect tab.is_visible(role(:img, "The web of night 1, covered in dew"))
  expect tab.has_text(css(".lead"), "2 caught, 1 tore a hole.")
}

// Her first spiral stops short of x = 1400 on the left, and x = 4700 on the right.
test "a meal on the left makes the next web reach further left, and gives her more silk" {
  set_time_limit(120s)
  tab = open_finished_web()
  release(tab, "Fly", 2000, 2555)
  expect threads_across(tab, 1050, 1370, 2555) == 0
  go_to_dusk(tab)
  spin_at_once(tab)
  expect threads_across(tab, 1050, 1370, 2555) == 3
  expect threads_across(tab, 4700, 5000, 2555) == 0
  expect tab.has_text(css(".silk"), "of 18.9 m") and tab.is_visible("5 left tonight.")
}

// The gap closes from 9 mm to 6.3 mm, and the line that's read is 63 mm long.
test "two gnats that escape make the next mesh finer" {
  set_time_limit(120s)
  tab = open_finished_web()
  release(tab, "Gnat", 2000, 2555)
  release(tab, "Gnat", 2000, 2555)
  go_to_dusk(tab)
  spin_at_once(tab)
  expect threads_across(tab, 1600, 2230, 2555) == 10
  expect threads_across(tab, 3820, 4450, 2555) == 7
}

test "starting over asks first, and then clears her memory and the collection in every tab" {
  set_time_limit(120s)
  tab = open_finished_web()
  release(tab, "Fly", 3800, 1800)
  tab.click("Wait for dawn")
  other = open_window()
  other.click("Open night 1")
  tab.click("Start over")
  tab.click("Cancel")
  expect tab.is_visible("1 dawn")
  tab.click("Start over")
  tab.click("Clear the window")
  tab.click("Skip ahead")
  expect other.is_visible("0 dawns") and tab.count(css("dd", text: "none remembered")) == 3
  tab.click("Wait for dawn")
  expect other.is_visible("1 dawn") and other.count(css(".viewer")) == 0
}

test "two tabs that release insects at once share one jar" {
  set_time_limit(120s)
  first = open_finished_web()
  second = open_finished_web()
  for _ in 0..5 {
    click_at(first, 3800, 1800)
    click_at(second, 2000, 2555)
  }

  wait(2s)
  expect first.count(css(".strikes li")) == 5
  expect first.texts(css(".strikes li")) == second.texts(css(".strikes li"))
}

test "an insect on its way doesn't land in a later night that another tab has begun" {
  set_time_limit(120s)
  first = open_finished_web()
  second = open_finished_web()
  click_at(first, 3800, 1800)
  go_to_dusk(second)
  spin_at_once(second)
  wait(2s)
  expect first.is_visible("Night 2: feed her") and first.is_visible("5 left tonight.")
}

// A tab that's frozen, or in the back/forward cache, misses what the others save.
test "an insect that waited in a sleeping tab doesn't land in a later night" {
  set_time_limit(120s)
  nights = sample_nights()
  tab = open_finished_web()
  click_at(tab, 3800, 1800)
  tab.hide()
  later = save_of_nights([nights[0], Night { twigs: nights[4].twigs }], :night)
  store_save(tab, later, is_heard: false)
  tab.show()
  wait(2s)
  expect tab.is_visible("Night 2: feed her")
  expect tab.texts(css(".strikes li")).is_empty() and tab.is_visible("5 left tonight.")
}

test "she can still be fed after a strike comes upon a save that this tab hadn't heard of" {
  set_time_limit(120s)
  nights = sample_nights()
  tab = open_finished_web()
  for _ in 0..2 { click_at(tab, 3800, 1800) }
  later = save_of_nights([nights[0], Night { twigs: nights[0].twigs }], :night)
  store_save(tab, later, is_heard: false)
  wait(2s)
  release(tab, "Moth", 500, 500)
  expect tab.texts(css(".strikes li")).last() == "Moth missed at the upper left"
}

test "a whole night fits a phone, and a finger that scrolls releases nothing" {
  set_time_limit(120s)
  tab = open_finished_web()
  tab.resize(360, 640)
  tab.finger_down(css("#window"), 115.0, 145.0)
  tab.finger_up()
  tab.finger_down(css("#window"), 220.0, 200.0)
  tab.finger_move(css("#window"), 220.0, 100.0)
  tab.finger_up()
  wait(2s)
  expect tab.texts(css(".strikes li")) == ["Fly caught at the left"]
  for button in ["Wait for dawn", "Next evening", "Let her spin", "Skip ahead"] {
    tab.click(button)
    expect not tab.overflows_horizontally(css("html"))
  }
}

test "random use breaks nothing" {
  set_time_limit(120s)
  open_window().run_random_steps(40)
}
