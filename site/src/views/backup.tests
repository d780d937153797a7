import test_tabs { BrowserTab, css }
import ../rules/diary { Diary, sample_nights, sample_save }
import ./visitor { open_finished_web, open_saved, release }

with test_tabs

fn latest_download(tab: BrowserTab) -> Text { tab.downloads().last()?.text() else "" }

test "a backup has every night, tonight and the time of day" {
  set_time_limit(120s)
  tab = open_saved(sample_save)
  tab.click("Next evening")
  tab.click("Save a backup")
  expect tab.downloads().map(file => file.name) == ["window-spider-backup-night-12.json"]
  backup = json.decode<Diary>(latest_download(tab))
  expect backup.past == sample_nights() and backup.phase == :dusk
  expect backup.tonight.twigs == sample_nights()[10].twigs
}

test "a failed save advises a backup, which has what wasn't saved" {
  set_time_limit(120s)
  tab = open_finished_web()
  release(tab, "Fly", 3800, 1800)
  expect tab.count(css(".toast")) == 0
  tab.set_storage_full(true)
  tab.click("Wait for dawn")
  expect tab.has_text(css(".toast"), "couldn’t be saved on this device. Save a backup")
  tab.click("Back up now")
  expect json.decode<Diary>(latest_download(tab)).kept().map(night => night.strikes.size) == [1]
}

test "the notice of a failed save goes once a save works" {
  set_time_limit(120s)
  tab = open_finished_web()
  tab.set_storage_full(true)
  tab.click("Wait for dawn")
  expect tab.count(css(".toast")) == 1
  tab.set_storage_full(false)
  tab.click("Next evening")
  expect tab.count(css(".toast")) == 0
}
