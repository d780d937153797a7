import test_tabs { becomes_true, css, open_blank_tab, open_tab, wait }

with test_tabs

test "a new visitor finds her on the spiral, and she finishes within her silk" {
  set_time_limit(120s)
  tab = open_tab("/")
  tab.set_frame_rate(4)
  expect tab.is_visible("She winds the sticky spiral, from the outside in.")
  expect tab.texts(css(".silk")) != ["Silk 16.7 m of 18.0 m"]
  expect becomes_true(15s, () => not tab.is_visible("She’s spinning"))
  expect tab.texts(css(".silk")) == ["Silk 16.7 m of 18.0 m"]
}

test "the pace changes how long she takes" {
  set_time_limit(120s)
  tab = open_tab("/")
  tab.set_frame_rate(4)
  tab.click("Slow")
  wait(15s)
  expect tab.is_visible("She’s spinning")
  tab.click("Fast")
  wait(2s)
  expect not tab.is_visible("She’s spinning")
}

test "someone who has asked for less motion gets the finished web" {
  set_time_limit(120s)
  tab = open_blank_tab()
  tab.set_reduced_motion(true)
  tab.visit("/")
  expect tab.texts(css(".silk")) == ["Silk 16.7 m of 18.0 m"]
}
