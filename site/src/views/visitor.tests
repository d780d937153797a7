// Steps that the page tests share. Places are in the window's own units, and the first web's hub is
// at (3032, 2555).
import test_tabs { BrowserTab, TestColor, becomes_true, css, open_blank_tab, open_tab, wait }
import ../testing/saves { old_save_with_tips }

pub fn open_window() -> BrowserTab {
  tab = open_tab("/")
  tab.set_frame_rate(4)
  tab
}

pub fn open_saved(save: Str) -> BrowserTab {
  tab = open_blank_tab()
  tab.store(:local, "window-spider", save)
  tab.visit("/")
  tab.set_frame_rate(4)
  tab
}

// A save from before she could mend, in the middle of night 1.
pub fn open_old_night() -> BrowserTab {
  tips = `{"x":1500,"y":520},{"x":4750,"y":640},{"x":5480,"y":3400},{"x":3100,"y":4950},`
  open_saved(old_save_with_tips(tips + `{"x":520,"y":3500}`, :night))
}

pub fn open_finished_web() -> BrowserTab {
  tab = open_window()
  tab.click("Skip ahead")
  tab
}

// A picture is 6,500 units wide, of which 250 on each side are the window frame.
fn pixel(tab: BrowserTab, canvas: Str, units: Int) -> F64 {
  F64(units + 250) * tab.bounding_box(css(canvas)).width / 6500.0
}

pub fn aim_at(tab: BrowserTab, x: Int, y: Int) {
  tab.point_at(css("#window"), pixel(tab, "#window", x), pixel(tab, "#window", y))
}

pub fn click_at(tab: BrowserTab, x: Int, y: Int) {
  aim_at(tab, x, y)
  tab.pointer_down()
  tab.pointer_up()
}

pub fn release(tab: BrowserTab, insect: Str, x: Int, y: Int) {
  tab.click(insect)
  click_at(tab, x, y)
  wait(1500ms)
}

pub fn go_to_dusk(tab: BrowserTab) {
  tab.click("Wait for dawn")
  tab.click("Next evening")
}

pub fn spin_at_once(tab: BrowserTab) {
  tab.click("Let her spin")
  tab.click("Skip ahead")
  wait(500ms)
}

// The browser encodes the picture in real time, and an hour of the page's clock can pass in
// seconds.
pub fn download_picture(tab: BrowserTab) {
  tab.click("Save picture")
  expect becomes_true(10h, () => not tab.downloads().is_empty())
}

pub fn color_at(tab: BrowserTab, x: Int, y: Int, canvas: Str = "#window") -> TestColor {
  tab.color_at(css(canvas), pixel(tab, canvas, x), pixel(tab, canvas, y))
}

// Counts the threads that are painted across a level line.
pub fn threads_across(tab: BrowserTab, from_x: Int, to_x: Int, y: Int) -> Int {
  (row, end) = (pixel(tab, "#window", y), pixel(tab, "#window", to_x))
  var column = pixel(tab, "#window", from_x), count = 0, was_silk = false
  while column < end {
    color = tab.color_at(css("#window"), column, row)
    is_silk = color.a > 40 and color.r > 128
    if is_silk and not was_silk { count += 1 }
    was_silk = is_silk
    column += 0.6
  }

  count
}
