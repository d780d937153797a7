// These remove dawns from the collection.
import json
import test_tabs { BrowserTab, css, role, wait }
import ../rules/diary { Diary, count_dawns }
import ../rules/entries { Night }
import ../testing/browser_storage { saved, storage_key, store_save }
import ../testing/pictures { shows_web, thumbnail }
import ../testing/saves {
  sample_nights, sample_save, sample_without, save_of_nights, spoil, with_night_2_spoiled,
}
import ../testing/visitor {
  choose_backup, go_to_dusk, latest_download, open_finished_web, open_saved, open_window,
  press_remove, question, release, remove_dawn, spin_at_once, warns_of_unsaved,
}

with test_tabs

fn viewed(tab: BrowserTab) -> Text { tab.texts(css(".viewer h2")).join("") }

fn expect_gallery(tab: BrowserTab, numbers: [Int]) {
  expect tab.texts(css(".gallery li > div")) == numbers.map(it => "Night {it}")
  expect tab.texts(css(".count")) == [numbers.size.with_noun("dawn")]
  expect not tab.is_visible("Show earlier webs")
}

test "the question names the night, and anything but a yes leaves the save as it was" {
  set_time_limit(120s)
  tab = open_saved(sample_save)
  tab.click("Open night 6")
  press_remove(tab)
  expect tab.texts(css("dialog.confirm h2")) == ["Remove night 6?"]
  if each(false, true) { tab.press("escape") } else { tab.click("Cancel") }
  expect viewed(tab) == "Night 6" and saved(tab) == sample_save
  expect tab.texts(css(".count")) == ["11 dawns"] and tab.is_visible("Show earlier webs")
}

test "a yes removes night 6 in every tab, and the other nights keep their numbers" {
  set_time_limit(300s)
  tab = open_saved(sample_save)
  other = open_window()
  other.click("Open night 6")
  remove_dawn(tab, 6)
  expect viewed(tab) == "Night 7" and viewed(other) == "Night 7" and tab.is_focused("Remove")
  tab.press_in("The web", "left")
  expect viewed(tab) == "Night 5"
  tab.type("Leaf through the nights", "5")
  expect viewed(tab) == "Night 7"

  left = [1, 2, 3, 4, 5, 7, 8, 9, 10, 11]
  for window in [tab, other] { expect_gallery(window, left) }
  other.close()
  tab.reload()
  expect_gallery(tab, left)
  tab.click("Next evening")
  expect tab.is_visible("Dusk 12: set the twigs")
}

// Night 7 had five insects, and she still remembers them.
test "removing a night changes no other web, nor her design" {
  set_time_limit(120s)
  tab = open_saved(sample_save)
  told = tab.texts(css(".lessons dd, .reserve, .silk"))
  remove_dawn(tab, 7)
  tab.reload()
  expect tab.texts(css(".lessons dd, .reserve, .silk")) == told
  for number in 8..=11 {
    expect shows_web(tab, thumbnail(number), sample_nights()[..number])
  }
}

test "a removed night is in neither the save nor a new backup, but an earlier backup restores it" {
  set_time_limit(300s)
  tab = open_saved(sample_save)
  tab.click("Save a backup")
  earlier = latest_download(tab)
  remove_dawn(tab, 6)
  for button in ["Close", "Save a backup"] { tab.click(button) }
  later = latest_download(tab)
  expect earlier.contains("2115") and earlier.contains("4223")
  expect later == saved(tab) and not later.contains("2115") and not later.contains("4223")
  expect tab.stored_keys(:local) == [storage_key]

  choose_backup(tab, earlier)
  expect question(tab) == "The file has 11 dawns. It would replace tonight, and the 10 dawns here."
  tab.click("Restore")
  expect tab.is_visible("11 dawns") and shows_web(tab, thumbnail(6), sample_nights()[..6])
  wait(1s)
  choose_backup(tab, later)
  expect question(tab) == "The file has 10 dawns. It would replace tonight, and the 11 dawns here."
  tab.click("Restore")
  expect_gallery(tab, [1, 2, 3, 4, 5, 7, 8, 9, 10, 11])
}

test "the dawn that's in the window can't be removed until the next evening" {
  set_time_limit(120s)
  why = "This dawn is still in the window, so it can’t be removed until the next evening."
  tab = open_finished_web()
  for button in ["Wait for dawn", "Open night 1"] { tab.click(button) }
  expect tab.is_disabled("Remove") and tab.is_visible(why)
  for button in ["Close", "Next evening"] { tab.click(button) }
  tab.click("Open night 1")
  expect not tab.is_visible(why)
  tab.click("Close")
  remove_dawn(tab, 1)
  expect_gallery(tab, [])
  expect viewed(tab) == "" and tab.is_visible("Dusk 2: set the twigs")
}

test "on a phone, saying why doesn't move the slider" {
  set_time_limit(120s)
  tab = open_saved(sample_save)
  tab.resize(360, 640)
  tab.click("Open night 11")
  slider = tab.bounding_box("Leaf through the nights")
  tab.type("Leaf through the nights", "9")
  expect tab.is_enabled("Remove") and tab.bounding_box("Leaf through the nights") == slider
}

test "with last night removed, the viewer closes and tonight goes on, with nothing to repeat" {
  set_time_limit(120s)
  tab = open_finished_web()
  release(tab, "Fly", 500, 500)
  go_to_dusk(tab)
  spin_at_once(tab)
  expect tab.is_visible("Same as last night")
  remove_dawn(tab, 1)
  expect_gallery(tab, [])
  expect viewed(tab) == "" and not tab.is_visible("Same as last night")
  expect tab.is_visible("Night 2: feed her") and tab.is_visible("5 left tonight.")
  expect not saved(tab).contains(`"x":500`)
  tab.click("Wait for dawn")
  expect_gallery(tab, [2])
  expect viewed(tab) == ""
}

test "with no later dawn the viewer turns to the one before, and she goes on spinning" {
  set_time_limit(120s)
  tab = open_saved(json.encode(sample_without([10])))
  for button in ["Next evening", "Let her spin"] { tab.click(button) }
  remove_dawn(tab, 11)
  expect viewed(tab) == "Night 9"
    and tab.texts(css("[aria-label=Tonight] h2")) == ["She’s spinning"]

  // A new dawn doesn't turn it again.
  open_window().click("Wait for dawn")
  expect viewed(tab) == "Night 9" and tab.texts(css(".count")) == ["10 dawns"]
}

test "a damaged night can be removed, and is never warned of again" {
  set_time_limit(120s)
  tab = open_saved(with_night_2_spoiled(sample_save))
  other = open_window()
  expect tab.texts(role(:alert)) == ["Night 2 was damaged, and couldn’t be read."]
  remove_dawn(tab, 2)
  tab.reload()
  for window in [tab, other] {
    expect_gallery(window, [1, 3, 4, 5, 6, 7, 8, 9, 10, 11])
    expect window.count(role(:alert)) == 0
  }
}

// The new night 6 has no insects either. If it's `alike`, the two diaries are just the same.
test "the question goes if another tab starts over, and none of its six new dawns is removed" {
  set_time_limit(300s)
  var six_dawns = Diary()
  for _ in 0..6 {
    six_dawns.end_night()
    six_dawns.begin_evening()
    six_dawns.begin_night()
  }

  is_alike = each(false, true)
  tab = open_saved(if is_alike { json.encode(six_dawns) } else { sample_save })
  tab.click("Open night 6")
  press_remove(tab)
  expect tab.count(css("dialog.confirm")) == 1
  other = open_window()
  for button in ["Start over", "Clear the window", "Skip ahead"] { other.click(button) }
  for _ in 0..6 {
    go_to_dusk(other)
    spin_at_once(other)
  }

  expect tab.count(css("dialog")) == 0 and saved(tab) == json.encode(six_dawns)
}

// A tab that's frozen, or in the back/forward cache, misses what the others save.
test "a yes that's given in a tab that has fallen behind removes no other night 6" {
  set_time_limit(120s)
  tab = open_saved(sample_save)
  tab.click("Open night 6")
  press_remove(tab)
  later = save_of_nights(List.filled(7, Night { twigs: sample_nights()[0].twigs }), :dusk)
  is_heard = each(false, true)
  store_save(tab, later, is_heard: is_heard)
  if not is_heard {
    tab.click("Remove night 6")
    expect tab.has_text(css(".toast"), "Another tab has removed or replaced night 6")
  }

  expect tab.count(css("dialog.confirm")) == 0 and saved(tab) == later
  expect_gallery(tab, [1, 2, 3, 4, 5, 6])
}

test "two tabs that ask at once each remove just their own dawn" {
  set_time_limit(120s)
  (tab, other) = (open_saved(sample_save), open_window())
  number = each(3, 6)
  other.click("Open night {number}")
  press_remove(other)
  remove_dawn(tab, 6)
  if number == 3 { other.click("Remove night 3") }
  expect other.count(css("dialog.confirm")) == 0 and viewed(other) == "Night {number + 1}"
  expect viewed(tab) == "Night 7"
  expect saved(tab) == json.encode(sample_without(if number == 3 { [3, 6] } else { [6] }))
}

test "a yes still holds if another tab has removed a different dawn, unheard" {
  set_time_limit(120s)
  tab = open_saved(sample_save)
  tab.click("Open night 6")
  press_remove(tab)
  store_save(tab, json.encode(sample_without([3])), is_heard: false)
  tab.click("Remove night 6")
  expect viewed(tab) == "Night 7" and saved(tab) == json.encode(sample_without([3, 6]))
}

test "a backup from a tab that hadn't heard of a removal doesn't have that dawn" {
  set_time_limit(120s)
  tab = open_saved(sample_save)
  later = json.encode(sample_without([6]))
  store_save(tab, later, is_heard: false)
  tab.click("Save a backup")
  expect latest_download(tab) == later and tab.is_visible("10 dawns")
}

test "a tab with steps that it couldn't save doesn't put a removed dawn back" {
  set_time_limit(120s)
  tab = open_saved(sample_save)
  tab.set_storage_full(true)
  tab.click("Next evening")
  tab.set_storage_full(false)
  later = json.encode(sample_without([6]))
  store_save(tab, later)
  spin_at_once(tab)
  remove_dawn(tab, 3)
  expect saved(tab) == later and viewed(tab) == "Night 3"
}

test "a removal that can't be saved leaves the dawn, and says so" {
  set_time_limit(120s)
  save = each(Text(sample_save), with_night_2_spoiled(sample_save))
  tab = open_saved(save)
  tab.set_storage_full(true)
  remove_dawn(tab, 6)
  expect tab.is_visible("Night 6 wasn’t removed, because that couldn’t be saved on this device.")
  expect viewed(tab) == "Night 6" and tab.texts(css(".count")) == ["11 dawns"]
  expect saved(tab) == save

  tab.set_storage_full(false)
  press_remove(tab)
  tab.click("Remove night 6")
  tab.reload()
  expect_gallery(tab, [1, 2, 3, 4, 5, 7, 8, 9, 10, 11])
}

test "after a refused removal, a tab goes on following the others and saving" {
  set_time_limit(300s)
  (save, number) = each((Text(sample_save), 3), (with_night_2_spoiled(sample_save), 2))
  (tab, other) = (open_saved(save), open_window())
  alerts = tab.texts(role(:alert))
  tab.set_storage_full(true)
  remove_dawn(tab, number)
  expect tab.count(css(".toast")) == 1
    and tab.has_text(css(".toast"), "Night {number} wasn’t removed")
  expect not tab.has_text(css("body"), "Your changes couldn’t be saved")
  for button in ["Dismiss", "Close"] { tab.click(button) }
  expect tab.texts(role(:alert)) == alerts

  tab.set_storage_full(false)
  remove_dawn(other, 6)
  expect tab.is_visible("10 dawns")
  tab.click("Save a backup")
  expect latest_download(tab) == saved(tab) and not latest_download(tab).contains("2115")
  tab.click("Next evening")
  spin_at_once(tab)
  tab.click("Wait for dawn")
  tab.reload()
  expect tab.is_visible("Dawn 12") and tab.is_visible("11 dawns")
}

test "a damaged night and a removed one are written just so, in the save and in a backup" {
  set_time_limit(120s)
  tab = open_saved(with_night_2_spoiled(sample_save))
  remove_dawn(tab, 6)
  for button in ["Close", "Save a backup"] { tab.click(button) }
  backup = latest_download(tab)
  expect backup.size == 4661 and backup == saved(tab)
  parsed = json.parse(backup)
  expect parsed.at("past").item(1).json()
    == `{"twigs":{"tips":[]},"is_damaged":true,"rules":"original","strikes":[]}`
  expect parsed.at("past").item(5).json()
    == `{"twigs":{"tips":[]},"is_damaged":false,"rules":"original","removed":[],"strikes":[]}`
}

test "damage to a removed night takes her memory of it, with no warning" {
  set_time_limit(120s)
  tab = open_saved(sample_save)
  remove_dawn(tab, 7)
  expect tab.texts(css(".silk")) == ["Silk 21.5 m of 21.6 m"]
  store_save(tab, spoil(saved(tab), `"removed":[`, `"removed":[?`))
  tab.reload()
  expect_gallery(tab, [1, 2, 3, 4, 5, 6, 8, 9, 10, 11])
  expect tab.count(role(:alert)) == 0 and tab.is_visible("Dawn 11")
  expect tab.texts(css(".silk")) == ["Silk 20.3 m of 20.3 m"]
}

test "a tab that another's removal has left behind keeps its own nights until a reload" {
  set_time_limit(300s)
  (tab, other) = (open_saved(sample_save), open_window())
  tab.set_storage_full(true)
  tab.click("Next evening")
  tab.set_storage_full(false)
  remove_dawn(other, 6)
  spin_at_once(tab)
  tab.click("Wait for dawn")
  expect tab.is_visible("12 dawns") and warns_of_unsaved(tab)
  tab.click("Save a backup")
  expect count_dawns(json.decode<Diary>(latest_download(tab)).kept()) == 12
  expect other.texts(css(".count")) == ["10 dawns"]
  tab.reload()
  expect tab.is_visible("Dawn 11") and tab.is_visible("10 dawns") and tab.count(role(:alert)) == 0
}

test "a refused removal leaves the warning, and one that's saved takes the unsaved step with it" {
  set_time_limit(120s)
  tab = open_saved(sample_save)
  tab.set_storage_full(true)
  tab.click("Next evening")
  remove_dawn(tab, 3)
  expect tab.is_visible("Night 3 wasn’t removed, because that couldn’t be saved on this device.")
  for button in ["Dismiss", "Close"] { tab.click(button) }
  expect tab.is_visible("Open night 3") and tab.is_visible("11 dawns") and warns_of_unsaved(tab)

  tab.set_storage_full(false)
  remove_dawn(tab, 3)
  expect tab.count(css(".unsaved")) == 0
  tab.reload()
  expect tab.is_visible("Dusk 12: set the twigs") and tab.is_visible("10 dawns")
}
