import json
import test_tabs { css, open_tab, wait }
import ../rules/diary { Diary }
import ../testing/browser_storage { put_aside, saved, store_save }
import ../testing/pictures { shows_web, thumbnail }
import ../testing/saves {
  nights_of, sample_entries, sample_nights, sample_save, save_of_nights, with_night_11_spoiled,
  with_night_2_spoiled,
}
import ../testing/visitor {
  choose_backup, click_at, download_picture, latest_download, open_finished_web, open_saved,
  open_window, question, release, spin_at_once,
}
import ../testing/webs { fingerprint, hunt_of, keepsakes }

with test_tabs

test "a backup has every night, tonight and the time of day" {
  set_time_limit(120s)
  tab = open_saved(sample_save)
  tab.click("Next evening")
  tab.click("Save a backup")
  expect tab.downloads().map(file => file.name) == ["window-spider-backup-night-12.json"]
  backup = json.decode<Diary>(latest_download(tab))
  expect backup.past == sample_entries() and backup.phase == :dusk
  expect backup.tonight.twigs == sample_nights()[10].twigs
}

test "a backup brings back the nights, the web and the strikes, but only after a yes" {
  set_time_limit(300s)
  tab = open_saved(sample_save)
  tab.click("Next evening")
  spin_at_once(tab)
  release(tab, "Fly", 3800, 1800)
  release(tab, "Beetle", 3030, 3600)
  wait(3s)
  (before, told) = (saved(tab), tab.texts(css(".strikes li, .lessons dd, .silk")))
  tab.click("Save a backup")
  for button in ["Start over", "Clear the window"] { tab.click(button) }
  cleared = saved(tab)

  choose_backup(tab, latest_download(tab))
  expect question(tab) == "The file has 11 dawns. It would replace tonight, but no dawns."
  tab.click("Cancel")
  expect saved(tab) == cleared and tab.is_visible("0 dawns") and tab.is_visible("She’s spinning")

  other = open_window()
  choose_backup(tab, latest_download(tab))
  tab.click("Restore")
  expect saved(tab) == before
  for window in [tab, other] {
    expect window.is_visible("Night 12: feed her") and window.is_visible("3 left tonight.")
    expect window.texts(css(".strikes li, .lessons dd, .silk")) == told
  }

  other.close()
  wait(500ms)
  nights = sample_nights() + [json.decode<Diary>(before).tonight]
  expect shows_web(tab, "#window", nights)
  tab.click("Show earlier webs")
  for number in 1..=11 { expect shows_web(tab, thumbnail(number), nights[..number]) }
}

test "any other file is refused with no question" {
  set_time_limit(300s)
  tab = open_saved(sample_save)
  tab.click("Open night 11")
  download_picture(tab)
  tab.click("Close")
  for file in [tab.downloads()[0].body, [], `{}`.bytes.list()] {
    choose_backup(tab, file)
    expect tab.has_text(css(".toast"), "That file couldn’t be read as a backup")
    expect tab.count(css("dialog.confirm")) == 0
    expect saved(tab) == sample_save and tab.is_visible("11 dawns")
    tab.click("Dismiss")
  }
}

test "another program's file is refused, though it has some of a backup's words" {
  set_time_limit(120s)
  tab = open_saved(sample_save)
  for file in [
    `{"past":[{"added":["milk"]},{"removed":["milk"]}],"present":[],"future":[]}`,
    `[{"verb":"add","past":"added"},{"verb":"remove","past":"removed"}]`,
    `{"city":"Oslo","today":[1,2],"tonight":{"low":3},"phase":"dusk"}`,
  ] {
    choose_backup(tab, file)
    expect tab.count(css("dialog.confirm")) == 0 and saved(tab) == sample_save
    expect tab.has_text(css(".toast"), "That file couldn’t be read as a backup")
    tab.click("Dismiss")
  }
}

test "a backup with a damaged night is offered, and so is one that was made on night 1" {
  set_time_limit(120s)
  tab = open_finished_web()
  tab.click("Save a backup")
  choose_backup(tab, latest_download(tab))
  expect question(tab) == "The file has 0 dawns. It would replace tonight, but no dawns."
  tab.click("Cancel")
  choose_backup(tab, with_night_2_spoiled(sample_save))
  expect question(tab)
    == "The file has 11 dawns. It would replace tonight, but no dawns. "
      + "Night 2 was damaged, and couldn’t be read."
}

test "a dawn that failed to save can be restored in another browser" {
  set_time_limit(120s)
  tab = open_finished_web()
  release(tab, "Fly", 3800, 1800)
  tab.set_storage_full(true)
  tab.click("Wait for dawn")
  tab.click("Save a backup")
  elsewhere = open_tab("/", browser: "laptop")
  elsewhere.set_frame_rate(4)
  choose_backup(elsewhere, latest_download(tab))
  elsewhere.click("Restore")
  elsewhere.reload()
  expect elsewhere.is_visible("Dawn 1")
  expect elsewhere.texts(css(".gallery li")) == ["Night 1 1 caught"]
}

test "the question names a file's damaged nights, and the rest are restored" {
  set_time_limit(120s)
  tab = open_saved(save_of_nights(sample_nights()[..1], :dawn))
  choose_backup(tab, with_night_11_spoiled(with_night_2_spoiled(sample_save)))
  expect question(tab)
    == "The file has 10 dawns. It would replace tonight, and the 1 dawn here. "
      + "Night 2 was damaged, and couldn’t be read. "
      + "Night 11 was damaged, so it begins again at dusk."
  tab.click("Restore")
  expect tab.is_visible("Dusk 11: set the twigs") and tab.is_visible("10 dawns")
  expect tab.texts(css(".gallery li"))[1] == "Couldn’t be read Night 2"
}

test "insects in the air don't land in the restored night, in this tab or another" {
  set_time_limit(120s)
  backup = save_of_nights(sample_nights(), :night)
  (tab, other) = (open_finished_web(), open_finished_web())
  for window in [tab, other] { click_at(window, 3800, 1800) }
  choose_backup(tab, backup)
  expect tab.count(css(".strikes li")) == 0
  tab.click("Restore")
  wait(3s)
  expect saved(tab) == backup
  for window in [tab, other] { expect window.is_visible("4 left tonight.") }
}

test "a yes doesn't replace dawns that the question didn't count" {
  set_time_limit(120s)
  tab = open_finished_web()
  choose_backup(tab, sample_save)
  later = save_of_nights(sample_nights()[..2], :dawn)
  store_save(tab, later, is_heard: each(true, false))
  tab.click("Restore")
  expect saved(tab) == later and question(tab).ends_with("the 2 dawns here.")
  wait(1s)
  (answer, count) = each(("Restore", "11 dawns"), ("Cancel", "2 dawns"))
  tab.click(answer)
  expect tab.is_visible(count) and tab.count(css("dialog.confirm")) == 0
}

test "a backup at dawn 12 restores the eleven old webs and the mended one" {
  set_time_limit(300s)
  tab = open_saved(sample_save)
  tab.click("Next evening")
  expect tab.is_visible("She keeps back 2.0 m of her silk for mends.")
  spin_at_once(tab)
  release(tab, "Beetle", 4032, 3300)
  tab.click("Wait for dawn")
  (before, told) = (saved(tab), tab.texts(css(".mends, .silk")))
  tab.click("Save a backup")
  for button in ["Start over", "Clear the window"] { tab.click(button) }
  choose_backup(tab, latest_download(tab))
  tab.click("Restore")
  expect saved(tab) == before and tab.texts(css(".mends, .silk")) == told

  kept = json.decode<Diary>(saved(tab)).kept()
  nights = nights_of(kept)
  expect keepsakes(kept[..11]).map(fingerprint) == keepsakes(sample_entries()).map(fingerprint)
  expect keepsakes(kept)[11].memory.lessons.count(it => it.trace.outcome == :tore) == 6
  expect hunt_of(nights).holes.get(0) is some(hole) and hole.mended == hole.taken > 0
  expect shows_web(tab, thumbnail(12), nights)
}

test "a backup replaces a save that was damaged while the tab was open" {
  set_time_limit(120s)
  whole = save_of_nights(sample_nights()[..3], :dawn)
  tab = open_saved(whole)
  damaged = with_night_2_spoiled(whole)
  store_save(tab, damaged, is_heard: each(true, false))
  tab.click("Save a backup")
  choose_backup(tab, whole)
  tab.click("Restore")
  expect saved(tab) == whole and put_aside(tab) == damaged
  expect tab.stored_keys(:local).size == 2
}
