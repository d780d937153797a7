// These open saves that have been damaged.
import test_tabs { BrowserTab, css, role }
import ../rules/diary { sample_nights, sample_save, with_night_11_spoiled, with_night_2_spoiled }
import ./portrait { shows_web, thumbnail }
import ./visitor { open_saved }
import ./words { tally }

with test_tabs

fn expect_only_night_2_lost(tab: BrowserTab) {
  var nights = sample_nights()
  nights[1].strikes.clear()
  expect tab.texts(role(:alert)) == ["Night 2 was damaged, and couldn’t be read."]
  tab.click("Show earlier webs")
  captions = tab.texts(css(".gallery li"))
  expect captions.size == 11 and captions[1] == "Couldn’t be read Night 2"
  expect tab.count(css(thumbnail(2))) == 0
  for number in 1..=11 {
    if number == 2 { continue }
    expect captions[number - 1] == "Night {number} {tally(nights[number - 1].strikes)}"
    expect shows_web(tab, thumbnail(number), nights[..number])
  }

  expect not shows_web(tab, thumbnail(3), sample_nights()[..3])
}

test "one spoiled number costs just its own night, then and after a reload" {
  set_time_limit(300s)
  damaged = with_night_2_spoiled(sample_save)
  tab = open_saved(damaged)
  expect tab.is_visible("Dawn 11") and tab.stored(:local, "window-spider") == damaged
  expect_only_night_2_lost(tab)
  tab.click("Next evening")
  expect tab.count(role(:alert)) == 0
  tab.reload()
  expect tab.is_visible("Dusk 12: set the twigs")
  expect_only_night_2_lost(tab)
  expect tab.stored(:local, "window-spider.unread") == damaged
}

test "if tonight is damaged, it begins again at dusk" {
  set_time_limit(120s)
  nights = sample_nights()
  tab = open_saved(with_night_11_spoiled(sample_save))
  expect tab.is_visible("Dusk 11: set the twigs") and tab.is_visible("5 of 9 twigs")
  expect tab.texts(role(:alert)) == ["Night 11 was damaged, so it begins again at dusk."]
  expect tab.is_visible("10 dawns")
  for number in 1..=10 { expect shows_web(tab, thumbnail(number), nights[..number]) }
}

test "a save with no nights in it gets a new spider, and is put aside at the next save" {
  set_time_limit(120s)
  tab = open_saved("hello")
  expect tab.texts(role(:alert))
    == ["Your saved nights couldn’t be read, so a new spider has moved in."]
  tab.click("Skip ahead")
  expect tab.stored(:local, "window-spider") == "hello"
  tab.click("Wait for dawn")
  expect tab.is_visible("1 dawn") and tab.stored(:local, "window-spider.unread") == "hello"
}
