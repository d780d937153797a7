import test_tabs { css }
import ../rules/diary { Phase }
import ../rules/entries { Night }
import ../testing/saves { sample_nights, save_of_nights }
import ../testing/visitor { open_finished_web, open_saved }

with test_tabs

test "at dawn, Tab passes over the window that the portrait covers" {
  set_time_limit(120s)
  tab = open_finished_web()
  tab.click("Wait for dawn")
  tab.reload()
  tab.press("tab")
  expect tab.is_focused("See the collection")
}

test "Tab never stops on something that's covered" {
  set_time_limit(120s)
  tab = open_saved(save_of_nights([Night { twigs: sample_nights()[0].twigs }], each(Phase.all)))
  for _ in 0..12 {
    tab.press("tab")

    // This fails if something else is on top.
    tab.point_at(css(":focus"), 10.0, 10.0)
    if tab.is_focused("Start over") { break }
  }

  expect tab.is_focused("Start over")
}
