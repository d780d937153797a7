import test_tabs { css }
import ../rules/diary { Phase, sample_nights, save_of }
import ../rules/memory { Night }
import ./visitor { open_finished_web, open_saved }

with test_tabs

test "at dawn, Tab passes over the window that the portrait covers" {
  set_time_limit(120s)
  tab = open_finished_web()
  tab.click("Wait for dawn")
  tab.reload()
  tab.press("tab")
  expect tab.is_focused("See the collection")
}
