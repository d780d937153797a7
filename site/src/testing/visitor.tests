// Steps that the page tests share. Places are in the window's own units, and the first web's hub is
// at (3032, 2555).
import test_tabs { BrowserTab, becomes_true, css, open_blank_tab, open_tab, wait }
import ./browser_storage { store_save }
import ./pictures { pixel_on }
import ./saves { old_save_with_tips }

pub fn open_window() -> BrowserTab {
  tab = open_tab("/")
  tab.set_frame_rate(4)
  tab
}

pub fn open_saved(save: Str) -> BrowserTab {
  tab = open_blank_tab()
  store_save(tab, save)
  tab.visit("/")
  tab.set_frame_rate(4)
  tab
}

// A save from before she could mend, in the middle of night 1.
pub fn open_old_night() -> BrowserTab {
  tips = `{"x":1500,"y":520},{"x":4750,"y":640},{"x":5480,"y":3400},{"x":3100,"y":4950},`
  open_saved(old_save_with_tips(tips + `{"x":520,"y":3500}`, :night))
}

pub fn open_finished_web() -> BrowserTab {
  tab = open_window()
  tab.click("Skip ahead")
  tab
}

pub fn aim_at(tab: BrowserTab, x: Int, y: Int) {
  spot = pixel_on(tab, "#window", x, y)
  tab.point_at(css("#window"), spot.x, spot.y)
}

pub fn click_at(tab: BrowserTab, x: Int, y: Int) {
  aim_at(tab, x, y)
  tab.pointer_down()
  tab.pointer_up()
}

pub fn release(tab: BrowserTab, insect: Str, x: Int, y: Int) {
  tab.click(insect)
  click_at(tab, x, y)
  wait(1500ms)
}

pub fn go_to_dusk(tab: BrowserTab) {
  tab.click("Wait for dawn")
  tab.click("Next evening")
}

pub fn spin_at_once(tab: BrowserTab) {
  tab.click("Let her spin")
  tab.click("Skip ahead")
  wait(500ms)
}

// The browser encodes the picture in real time, and an hour of the page's clock can pass in
// seconds.
pub fn download_picture(tab: BrowserTab) {
  tab.click("Save picture")
  expect becomes_true(10h, () => not tab.downloads().is_empty())
}

// It waits first, or its press could be taken for the second half of a double click.
pub fn press_remove(tab: BrowserTab) {
  wait(1s)
  tab.click("Remove")
}

pub fn remove_dawn(tab: BrowserTab, number: Int) {
  tab.click("Open night {number}")
  press_remove(tab)
  tab.click("Remove night {number}")
}

pub fn latest_download(tab: BrowserTab) -> Text { tab.downloads().last()?.text() else "" }

pub fn choose_backup(tab: BrowserTab, file: [u8]) {
  tab.add_file("backup.json", "application/json", file)
  tab.type(css("input[type=file]"), "backup.json")
  expect becomes_true(1m, () => tab.count(css("dialog.confirm, .toast")) > 0)
}

pub fn question(tab: BrowserTab) -> Text { tab.texts(css("dialog.confirm p")).join(" ") }

pub fn warns_of_unsaved(tab: BrowserTab) -> Bool {
  tab.is_visible("Back up now")
    and tab.has_text(css("body"), "Your changes couldn’t be saved on this device. Save a backup")
}
