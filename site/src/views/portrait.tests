// These read a web's threads back from each place where it's shown.
import test_tabs { BrowserTab, wait }
import ../paint/silk { hanging_point }
import ../rules/diary { sample_nights, sample_save, save_of }
import ../rules/hunt { is_torn }
import ../rules/memory { Night, recall }
import ../rules/vector { Vector }
import ../rules/weaver { spin }
import ./visitor { click_at, color_at, open_saved, spin_at_once }

with test_tabs

// The breeze moves a thread a little, and it may only touch the corner of the pixel that it's in.
const blur = [(0.0, 0.0), (-4.0, -4.0), (4.0, -4.0), (-4.0, 4.0), (4.0, 4.0)]

fn brightness(tab: BrowserTab, canvas: Str, place: Vector) -> Int {
  color = color_at(tab, place.point().x, place.point().y, canvas: canvas)
  color.b * color.a / 255
}

// Whether the canvas shows the web of the last of these nights. Each thread round the edge of its
// spiral has to be brighter than the open air just beyond it.
fn shows_web(tab: BrowserTab, canvas: Str, nights: [Night]) -> Bool {
  night = nights[nights.size - 1]
  orb = spin(night.twigs, recall(nights[..nights.size - 1])) else panic("the night had room")
  edge = orb.web.strands.filter(it => it.material == :sticky)[..23]
  edge.filter(it => not is_torn(it, night.strikes)).all(thread => {
    silk = hanging_point(thread, 0.25)
    outward = Vector.toward((silk - Vector.of(orb.plan.hub)).angle())
    air = brightness(tab, canvas, silk + outward * 50.0)
    blur.any(((x, y)) => brightness(tab, canvas, silk + Vector { x, y }) > air + 10)
  })
}

fn thumbnail(number: Int) -> Text { "[aria-label='Open night {number}'] canvas" }

// Nights 8 and 11 have the same twigs, so only her memory tells their webs apart.
test "the web that she has at night is the one that's kept at dawn, and after the next night" {
  set_time_limit(120s)
  nights = sample_nights()
  tab = open_saved(save_of(nights, :night))
  wait(500ms)
  expect shows_web(tab, "#window", nights) and not shows_web(tab, "#window", nights[..8])
  tab.click("Wait for dawn")
  expect shows_web(tab, ".stage .portrait", nights)
  expect not shows_web(tab, ".stage .portrait", nights[..8])

  tab.click("Next evening")
  click_at(tab, 5400, 450)
  spin_at_once(tab)
  tab.click("Wait for dawn")
  expect not shows_web(tab, ".stage .portrait", nights)
  tab.click("Open night 11")
  expect shows_web(tab, ".viewer canvas", nights)
}

test "the gallery and the viewer show each night's own web" {
  set_time_limit(120s)
  nights = sample_nights()
  tab = open_saved(sample_save)
  tab.click("Show earlier webs")
  for number in 1..=11 { expect shows_web(tab, thumbnail(number), nights[..number]) }
  expect not shows_web(tab, thumbnail(11), nights[..8])
  tab.click("Open night 11")
  for number in 1..=11 {
    tab.type("Leaf through the nights", "{number - 1}")
    expect shows_web(tab, ".viewer canvas", nights[..number])
  }
}
