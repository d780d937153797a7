import json
import test_tabs { BrowserTab, css }
import ../rules/diary { Diary }
import ../rules/entries { damaged_night }
import ../rules/geometry { Point }
import ../rules/insects { Strike }
import ../testing/pictures { color_at }
import ../testing/saves { sample_entries, save_of_entries }
import ../testing/visitor {
  download_picture, open_finished_web, open_old_night, open_saved, release,
}

with test_tabs

// Each night she catches one fly on the right, 20 mm further out than the night before.
fn open_after(night_count: Int) -> BrowserTab {
  var diary = Diary()
  for night in 0..night_count {
    diary.begin_evening()
    diary.begin_night()
    point = Point { x: 3600 + 200 * night, y: 2555 }
    diary.record(Strike { insect: :fly, point, sector: :right, outcome: :caught })
    diary.end_night()
  }

  open_saved(json.encode(diary))
}

// Whether the viewer shows silk on the right, beyond the edge of her first spiral.
fn shows_outer_silk(tab: BrowserTab) -> Bool {
  20.any_below(i => color_at(tab, 4740 + 6 * i, 2555, canvas: ".viewer canvas").b > 170)
}

test "the collection is empty until the first dawn, and keeps each night once" {
  set_time_limit(120s)
  tab = open_finished_web()
  expect tab.is_visible("0 dawns") and tab.is_visible(css(".empty"))
  tab.click("Wait for dawn")
  expect tab.texts(css(".gallery li")) == ["Night 1 No insects"]
  tab.click("Next evening")
  expect tab.texts(css(".gallery li")) == ["Night 1 No insects"]
  expect tab.is_visible("1 dawn") and not tab.is_visible(css(".empty"))
}

test "the viewer shows each night's own web, and saves it as a picture" {
  set_time_limit(120s)
  tab = open_after(2)
  tab.click("Open night 1")
  expect not shows_outer_silk(tab)
  tab.type("Leaf through the nights", "1")
  expect tab.texts(css(".viewer h2")) == ["Night 2"] and shows_outer_silk(tab)
  download_picture(tab)
  expect tab.downloads().map(file => file.name) == ["window-spider-night-2.png"]
  expect tab.downloads()[0].body[1..].starts_with("PNG")
  tab.press("escape")
  expect tab.count(css(".viewer")) == 0
}

test "a long collection shows its latest ten, and the rest when asked" {
  set_time_limit(120s)
  tab = open_after(12)
  expect tab.count(css(".gallery li")) == 10
    and tab.texts(css(".gallery li"))[0] == "Night 3 1 caught"
  tab.click("Show earlier webs")
  expect tab.count(css(".gallery li")) == 12
}

test "a portrait shows the night's catch and its open hole" {
  set_time_limit(120s)
  tab = open_old_night()
  release(tab, "Fly", 2000, 2555)
  release(tab, "Beetle", 4275, 2555)
  tab.click("Wait for dawn")
  portrait = ".stage .portrait"
  expect 5.all_below(i => color_at(tab, 1970 + 15 * i, 2555, canvas: portrait).b > 170)
  expect 50.all_below(i => color_at(tab, 4120 + 6 * i, 2640, canvas: portrait).b < 140)
}

test "a damaged night keeps its place, and has no picture to show or save" {
  set_time_limit(120s)
  kept = sample_entries()
  tab = open_saved(save_of_entries([kept[5], damaged_night, kept[10]], :dawn))
  expect tab.texts(css(".gallery li"))
    == ["Night 1 No insects", "Couldn’t be read Night 2", "Night 3 1 tore a hole"]
  expect tab.is_visible("3 dawns") and tab.count(css(".gallery canvas")) == 2
  tab.click("Open night 2")
  expect tab.has_text(css(".viewer"), "Couldn’t be read")
  expect tab.count(css(".viewer canvas")) == 0 and not tab.is_visible("Save picture")

  // The slider stays under the pointer.
  slider = tab.bounding_box("Leaf through the nights")
  tab.type("Leaf through the nights", "2")
  expect (tab.bounding_box("Leaf through the nights").y - slider.y).abs() < 1.0
  expect not tab.has_text(css(".viewer"), "Couldn’t be read")
  expect tab.count(css(".viewer canvas")) == 1 and tab.is_visible("Save picture")
}
