// These open saves that have been damaged.
import test_tabs { BrowserTab, css, open_blank_tab, role, wait }
import ../rules/entries { Night }
import ../testing/browser_storage { put_aside, saved, store_save }
import ../testing/pictures { color_at, shows_web, thumbnail }
import ../testing/saves {
  old_save_with_tips, sample_nights, sample_save, save_of_nights, spoil, with_night_11_spoiled,
  with_night_2_spoiled,
}
import ../testing/visitor {
  click_at, go_to_dusk, open_finished_web, open_saved, open_window, release, spin_at_once,
}
import ./words { tally }

with test_tabs

fn expect_only_night_2_lost(tab: BrowserTab) {
  var nights = sample_nights()
  nights[1].strikes.clear()
  expect tab.texts(role(:alert)) == ["Night 2 was damaged, and couldn’t be read."]
  tab.click("Show earlier webs")
  captions = tab.texts(css(".gallery li"))
  expect captions.size == 11 and captions[1] == "Couldn’t be read Night 2"
  expect tab.count(css(thumbnail(2))) == 0
  for number in 1..=11 {
    if number == 2 { continue }
    expect captions[number - 1] == "Night {number} {tally(nights[number - 1].strikes)}"
    expect shows_web(tab, thumbnail(number), nights[..number])
  }

  expect not shows_web(tab, thumbnail(3), sample_nights()[..3])
}

test "one spoiled number costs just its own night, then and after a reload" {
  set_time_limit(300s)
  damaged = each(with_night_2_spoiled(sample_save), spoil(sample_save, "4052", "?"))
  tab = open_saved(damaged)
  expect tab.is_visible("Dawn 11") and saved(tab) == damaged
  expect_only_night_2_lost(tab)
  tab.click("Next evening")
  expect tab.count(role(:alert)) == 0
  tab.reload()
  expect tab.is_visible("Dusk 12: set the twigs")
  expect_only_night_2_lost(tab)
  expect put_aside(tab) == damaged
}

test "if tonight is damaged, it begins again at dusk" {
  set_time_limit(120s)
  nights = sample_nights()
  tab = open_saved(with_night_11_spoiled(sample_save))
  expect tab.is_visible("Dusk 11: set the twigs") and tab.is_visible("5 of 9 twigs")
  expect tab.texts(role(:alert)) == ["Night 11 was damaged, so it begins again at dusk."]
  expect tab.is_visible("10 dawns")
  for number in 1..=10 { expect shows_web(tab, thumbnail(number), nights[..number]) }
}

test "a save with no nights in it gets a new spider, and is put aside at the next save" {
  set_time_limit(120s)
  tab = open_saved("hello")
  expect tab.texts(role(:alert))
    == ["Your saved nights couldn’t be read, so a new spider has moved in."]
  tab.click("Skip ahead")
  expect saved(tab) == "hello"
  tab.click("Wait for dawn")
  expect tab.is_visible("1 dawn") and put_aside(tab) == "hello"
}

test "the warning names every night that was damaged" {
  set_time_limit(120s)
  damaged = spoil(with_night_11_spoiled(with_night_2_spoiled(sample_save)), "2115", "-1")
  expect open_saved(damaged).texts(role(:alert)) == [
    "Nights 2 and 6 were damaged, and couldn’t be read. "
      + "Night 11 was damaged, so it begins again at dusk.",
  ]
}

test "a damaged save outlasts full storage, and is put aside once there's room" {
  set_time_limit(120s)
  damaged = with_night_2_spoiled(sample_save)
  tab = open_saved(damaged)
  tab.set_storage_full(true)
  tab.click("Next evening")
  spin_at_once(tab)
  expect tab.is_visible("Night 12: feed her") and saved(tab) == damaged
  expect not tab.is_visible("Night 2 was damaged, and couldn’t be read.")
  tab.set_storage_full(false)
  tab.click("Wait for dawn")
  tab.reload()
  expect tab.is_visible("12 dawns") and put_aside(tab) == damaged
}

test "starting over from a damaged save puts it aside, and clears the window in every tab" {
  set_time_limit(120s)
  damaged = with_night_2_spoiled(sample_save)
  tab = open_saved(damaged)
  other = open_window()
  expect other.is_visible("11 dawns")
  for button in ["Start over", "Clear the window"] { tab.click(button) }
  tab.reload()
  expect tab.is_visible("0 dawns") and other.is_visible("0 dawns")
  expect other.count(role(:alert)) == 0 and put_aside(tab) == damaged
}

test "a tab that was open or asleep catches up with a damaged save, and doesn't overwrite it" {
  set_time_limit(120s)
  tab = open_saved(save_of_nights([Night { twigs: sample_nights()[0].twigs }], :dusk))
  spin_at_once(tab)
  damaged = with_night_2_spoiled(sample_save)
  click_at(tab, 3800, 1800)
  store_save(tab, damaged, is_heard: each(true, false))
  wait(2s)
  expect tab.is_visible("Dawn 11") and saved(tab) == damaged
  expect tab.texts(role(:alert)) == ["Night 2 was damaged, and couldn’t be read."]
}

test "a catch that the web no longer reaches isn't drawn, and still counts" {
  set_time_limit(120s)
  tab = open_finished_web()
  for _ in 0..5 { click_at(tab, 4032, 2555) }
  wait(2s)
  go_to_dusk(tab)
  spin_at_once(tab)
  release(tab, "Fly", 4982, 2555)
  tab.reload()
  wait(500ms)
  expect color_at(tab, 4982, 2600).a == 255

  save = saved(tab)
  store_save(tab, spoil(save, "4032", "?"))
  wait(500ms)
  expect color_at(tab, 4982, 2600).a == 0
  tab.click("Wait for dawn")
  expect color_at(tab, 4982, 2600, canvas: ".stage .portrait").b < 140
  expect tab.texts(css(".gallery li")) == ["Couldn’t be read Night 1", "Night 2 1 caught"]
}

test "a tab that's open when junk replaces the save keeps its nights, and saves them again" {
  set_time_limit(120s)
  tab = open_saved(save_of_nights(sample_nights()[..2], :dawn))
  store_save(tab, "hello", is_heard: each(true, false))
  tab.click("Next evening")
  tab.reload()
  expect tab.is_visible("2 dawns") and put_aside(tab) == "hello"
}

test "a second damaged save is warned of by itself, and is put aside next to the first" {
  set_time_limit(120s)
  (first, second) = (with_night_2_spoiled(sample_save), spoil(sample_save, "2115", "-1"))
  tab = open_saved(first)
  tab.click("Next evening")
  store_save(tab, second)
  tab.reload()
  expect tab.texts(role(:alert)) == ["Night 6 was damaged, and couldn’t be read."]
  tab.click("Next evening")
  expect put_aside(tab) == first
  expect put_aside(tab, suffix: ".2") == second
}

test "if just the time of day is damaged, the night goes on" {
  set_time_limit(120s)
  tab = open_saved(spoil(sample_save, `"dawn"`, `"noon"`))
  expect tab.texts(role(:alert)) == ["Night 11 was damaged, but only lost its time of day."]
  expect tab.is_visible("Night 11: feed her") and tab.is_visible("4 left tonight.")
  expect tab.is_visible("10 dawns")
}

test "a damaged save is reported" {
  set_time_limit(120s)
  tab = open_blank_tab()
  store_save(tab, `{"past": 3}`)
  tab.visit("/")
  expect tab.is_visible("Your saved nights couldn’t be read, so a new spider has moved in.")
}

test "a save at night with no twigs is reported, and that night can be begun again until dawn" {
  set_time_limit(120s)
  damaged = old_save_with_tips("", :night)
  tab = open_saved(damaged)
  expect tab.is_visible("Night 1 was damaged, so it begins again at dusk.")
  spin_at_once(tab)
  release(tab, "Fly", 3800, 1800)
  tab.click("Wait for dawn")
  expect tab.texts(css(".gallery li")) == ["Night 1 1 caught"]
  expect put_aside(tab) == damaged
}
