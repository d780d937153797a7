// These read a web's threads back from each place where it's shown.
import test_tabs { wait }
import ../rules/entries { Night }
import ../rules/geometry { Point }
import ../rules/insects { Strike }
import ../rules/vector { Vector }
import ../testing/browser_storage { store_save }
import ../testing/pictures { color_at, color_in_file, file_shows_web, shows_web, thumbnail }
import ../testing/png
import ../testing/saves { sample_nights, sample_save, save_of_nights }
import ../testing/visitor { click_at, download_picture, open_saved, spin_at_once }

with test_tabs

// Nights 8 and 11 have the same twigs, so only her memory tells their webs apart.
test "the web that she has at night is the one that's kept at dawn, and after the next night" {
  set_time_limit(120s)
  nights = sample_nights()
  tab = open_saved(save_of_nights(nights, :night))
  wait(500ms)
  expect shows_web(tab, "#window", nights) and not shows_web(tab, "#window", nights[..8])
  tab.click("Wait for dawn")
  expect shows_web(tab, ".stage .portrait", nights)
  expect not shows_web(tab, ".stage .portrait", nights[..8])

  tab.click("Next evening")
  click_at(tab, 5400, 450)
  spin_at_once(tab)
  tab.click("Wait for dawn")
  expect not shows_web(tab, ".stage .portrait", nights)
  tab.click("Open night 11")
  expect shows_web(tab, ".viewer canvas", nights)
}

test "the gallery and the viewer show each night's own web" {
  set_time_limit(120s)
  nights = sample_nights()
  tab = open_saved(sample_save)
  tab.click("Show earlier webs")
  for number in 1..=11 { expect shows_web(tab, thumbnail(number), nights[..number]) }
  expect not shows_web(tab, thumbnail(11), nights[..8])
  tab.click("Open night 11")
  for number in 1..=11 {
    tab.type("Leaf through the nights", "{number - 1}")
    expect shows_web(tab, ".viewer canvas", nights[..number])
  }
}

test "a saved picture shows the web of the night that's open" {
  set_time_limit(300s)
  nights = sample_nights()
  tab = open_saved(sample_save)
  tab.click("Open night 11")
  tab.type("Leaf through the nights", "7")
  download_picture(tab)
  picture = png.decode(tab.downloads()[0].body)
  expect (picture.width, picture.height) == (2600, 2400)
  expect file_shows_web(picture, nights[..8]) and not file_shows_web(picture, nights)
}

// A tab that's been asleep hears only the latest save, and not the fresh start that led to it.
test "the pictures follow a save that has other nights under the same numbers" {
  set_time_limit(120s)
  nights = sample_nights()
  others = [nights[0], nights[3]]
  tab = open_saved(save_of_nights(nights[..2], :dawn))
  tab.click("Open night 2")
  store_save(tab, save_of_nights(others, :dawn))
  for canvas in [".stage .portrait", ".viewer canvas", thumbnail(2)] {
    expect shows_web(tab, canvas, others)
  }
}

test "a picture that's already kept has no catch in its hole, in the gallery, the viewer or a file" {
  set_time_limit(300s)
  fly = Strike { insect: :fly, point: Point { x: 4032, y: 2555 }, sector: :right, outcome: :caught }
  safe = Strike { ..fly, point: Point { x: 2032, y: 2555 }, sector: :left }
  beetle = Strike { ..fly, insect: :beetle, outcome: :tore }
  night = Night { twigs: sample_nights()[0].twigs, strikes: [fly, safe, beetle] }
  tab = open_saved(save_of_nights([night, Night { twigs: night.twigs }], :dusk))
  tab.click("Open night 1")
  for canvas in [thumbnail(1), ".viewer canvas"] {
    expect color_at(tab, 2032, 2600, canvas: canvas).b > 170
    expect color_at(tab, 4032, 2600, canvas: canvas).b < 140
  }

  download_picture(tab)
  picture = png.decode(tab.downloads()[0].body)
  expect color_in_file(picture, Vector { x: 2033.0, y: 2600.0 }).b > 170
  expect color_in_file(picture, Vector { x: 4033.0, y: 2600.0 }).b < 140
}
