// These fill the browser's storage, and look for the warning of unsaved changes.
import json
import test_tabs { BrowserTab, css, wait }
import ../rules/diary { Diary }
import ../rules/entries { Night }
import ../rules/twigs { first_twigs }
import ../testing/browser_storage { saved }
import ../testing/saves { nights_of, sample_nights, sample_save, save_of_nights }
import ../testing/visitor {
  choose_backup, click_at, latest_download, open_finished_web, open_saved, release,
  warns_of_unsaved,
}

with test_tabs

test "the nights go on when the browser has no room to save them" {
  set_time_limit(120s)
  tab = open_finished_web()
  tab.set_storage_full(true)
  release(tab, "Fly", 3800, 1800)
  tab.click("Wait for dawn")
  expect tab.texts(css(".gallery li")) == ["Night 1 1 caught"]
}

test "a failed save advises a backup, which has what wasn't saved" {
  set_time_limit(120s)
  tab = open_finished_web()
  release(tab, "Fly", 3800, 1800)
  expect not warns_of_unsaved(tab)
  tab.set_storage_full(true)
  tab.click("Wait for dawn")
  expect warns_of_unsaved(tab)
  tab.click("Back up now")
  expect nights_of(json.decode<Diary>(latest_download(tab)).kept()).map(it => it.strikes.size)
    == [1]
}

test "the notice of a failed save goes once a save works" {
  set_time_limit(120s)
  tab = open_finished_web()
  tab.set_storage_full(true)
  tab.click("Wait for dawn")
  expect tab.count(css(".unsaved")) == 1 and tab.is_visible("Changes not saved")
  tab.set_storage_full(false)
  tab.click("Next evening")
  expect tab.count(css(".unsaved")) == 0 and not tab.is_visible("Changes not saved")
}

test "the warning outlasts a backup and three more dawns, and goes once they're saved" {
  set_time_limit(300s)
  tab = open_saved(sample_save)
  tab.set_storage_full(true)
  for button in ["Next evening", "Back up now"] { tab.click(button) }
  for _ in 12..15 {
    for button in ["Let her spin", "Skip ahead", "Wait for dawn", "Next evening"] {
      expect warns_of_unsaved(tab)
      wait(600ms)
      tab.click(button)
    }
  }

  expect warns_of_unsaved(tab) and tab.is_visible("Dusk 15: set the twigs")
  tab.click("Back up now")
  expect json.decode<Diary>(latest_download(tab)).kept().size == 14 and saved(tab) == sample_save

  tab.set_storage_full(false)
  tab.click("Let her spin")
  expect not warns_of_unsaved(tab)
  tab.reload()
  expect tab.is_visible("14 dawns")
}

test "a restore that can't be saved is warned of, even after a backup" {
  set_time_limit(120s)
  tab = open_finished_web()
  tab.set_storage_full(true)
  for button in ["Wait for dawn", "Back up now"] { tab.click(button) }
  choose_backup(tab, sample_save)
  tab.click("Restore")
  expect tab.is_visible("11 dawns")
    and warns_of_unsaved(tab)
    and tab.is_visible("Changes not saved")
}

test "starting over with storage full is warned of, and a reload undoes it" {
  set_time_limit(120s)
  tab = open_saved(sample_save)
  tab.set_storage_full(true)
  for button in ["Start over", "Clear the window"] { tab.click(button) }
  expect tab.is_visible("0 dawns") and warns_of_unsaved(tab)
  tab.reload()
  expect tab.is_visible("11 dawns") and tab.count(css(".alert")) == 0
}

test "a twig that's taken away again leaves nothing to warn of" {
  set_time_limit(120s)
  tab = open_saved(" " + save_of_nights([Night { twigs: first_twigs }], :dusk))
  tab.set_storage_full(true)
  click_at(tab, 520, 4800)
  expect warns_of_unsaved(tab)
  click_at(tab, 520, 4800)
  expect not warns_of_unsaved(tab)
}

fn expect_warning_in_clear_view(tab: BrowserTab, within: Str, width: Int, height: Int) {
  warning = tab.bounding_box(css("{within} > .unsaved"))
  expect 0.0 <= warning.x and warning.x + warning.width <= F64(width)
  expect 0.0 <= warning.y and warning.y + warning.height <= F64(height)
  others = if within == ".viewer" { ".viewer > *" } else { ".stage, .panel, #collection" }
  expect tab.bounding_boxes(css(":is({others}):not(.unsaved)")).all(it => not it.overlaps(warning))
}

test "the warning comes into view and covers nothing, on a phone too, and in the viewer" {
  set_time_limit(120s)
  (width, height) = each((1280, 720), (360, 640), (640, 360))
  tab = open_saved(save_of_nights(sample_nights()[..2], :dawn))
  tab.resize(width, height)
  tab.set_storage_full(true)
  if each(false, true) {
    tab.click("Next evening")
  } else {
    choose_backup(tab, save_of_nights(sample_nights()[..3], :dawn))
    tab.click("Restore")
  }

  expect_warning_in_clear_view(tab, ".beside", width, height)
  expect not tab.overflows_horizontally(css("html"))
  tab.click("Open night 1")
  expect_warning_in_clear_view(tab, ".viewer", width, height)
}
