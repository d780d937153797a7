import test_tabs { becomes_true, css, open_blank_tab, open_tab, wait }
import ../rules/entries { Night }
import ../rules/geometry { Point }
import ../rules/insects { Insect }
import ../testing/saves { save_of_nights }
import ../testing/visitor { click_at, open_saved, release }
import ../testing/webs { play }

with test_tabs

test "a new visitor finds her on the spiral, and she finishes within her silk" {
  set_time_limit(120s)
  tab = open_tab("/")
  tab.set_frame_rate(4)
  expect tab.is_visible("She winds the sticky spiral, from the outside in.")
  expect tab.texts(css(".silk")) != ["Silk 16.7 m of 18.0 m"]
  expect becomes_true(15s, () => not tab.is_visible("She’s spinning"))
  expect tab.texts(css(".silk")) == ["Silk 16.7 m of 18.0 m"]
}

test "the pace changes how long she takes" {
  set_time_limit(120s)
  tab = open_tab("/")
  tab.set_frame_rate(4)
  tab.click("Slow")
  wait(15s)
  expect tab.is_visible("She’s spinning")
  tab.click("Fast")
  wait(2s)
  expect not tab.is_visible("She’s spinning")
}

test "someone who has asked for less motion gets the finished web" {
  set_time_limit(120s)
  tab = open_blank_tab()
  tab.set_reduced_motion(true)
  tab.visit("/")
  expect tab.texts(css(".silk")) == ["Silk 16.7 m of 18.0 m"]
}

// They go round and round the hub, so she wants extra spokes in every sector.
fn five_nights_of_beetles() -> List<Night> {
  spots = [
    (3382, 2555), (3279, 2802), (3032, 2905), (2785, 2802),
    (2682, 2555), (2785, 2308), (3032, 2205), (3279, 2308),
  ].map(((x, y)) => (Insect.beetle, Point { x, y }))

  var nights = List<Night>()
  for night in 0..5 {
    nights.push(play(nights, List.filled_by(5, i => spots[(5 * night + i) % 8])))
  }

  nights
}

test "if her silk runs out before the spiral, the night goes on to feeding and to its dawn" {
  set_time_limit(300s)
  tab = open_saved(save_of_nights(five_nights_of_beetles(), :dawn))
  tab.click("Next evening")
  for (x, y) in [(200, 200), (5800, 200), (5800, 5200), (200, 5200)] { click_at(tab, x, y) }
  expect tab.has_text(css(".advice"), "shrink the spiral to 0%")
  tab.click("Let her spin")
  tab.click(each("Brisk", "Fast"))
  expect becomes_true(1m, () => not tab.is_visible("Skip ahead"))
  expect tab.is_visible("Night 6: feed her")
    and tab.texts(css(".silk")) == ["Silk 15.9 m of 18.0 m"]
  release(tab, "Fly", 3900, 2555)
  expect tab.texts(css(".strikes li")) == ["Fly missed at the right"]
  tab.click("Wait for dawn")
  expect tab.is_visible("6 dawns")
}
