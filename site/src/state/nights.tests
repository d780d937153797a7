import test_tabs { BrowserTab, css, wait }
import ../rules/diary { Phase }
import ../rules/entries { Night }
import ../testing/browser_storage { saved, store_save }
import ../testing/saves { sample_nights, save_of_nights }
import ../testing/visitor { click_at, open_saved }

with test_tabs

// Every way that a visitor can change the diary, with the time of day that offers it.
table Act       | phase: Phase {
  click_twig    | :dusk
  key_twig      | :dusk
  let_her_spin  | :dusk
  release       | :night
  repeat        | :night
  wait_for_dawn | :night
  next_evening  | :dawn
  start_over    | :dawn
}

fn perform(tab: BrowserTab, act: Act) {
  match act {
    :click_twig => click_at(tab, 520, 4800)
    :key_twig => for _ in 0..2 { tab.press_in(css("#window"), "enter") }
    :let_her_spin => tab.click("Let her spin")
    :release => click_at(tab, 3800, 1800)
    :repeat => tab.click("Same as last night")
    :wait_for_dawn => tab.click("Wait for dawn")
    :next_evening => tab.click("Next evening")
    :start_over => for button in ["Start over", "Clear the window"] { tab.click(button) }
  }
}

fn save_on_night(number: Int, phase: Phase) -> Text {
  nights = sample_nights()
  save_of_nights(nights[..number - 1] + [Night { twigs: nights[number - 1].twigs }], phase)
}

// A tab that's frozen, or in the back/forward cache, misses what the others save.
test "what's done to one night never changes another, and the tab then catches up" {
  set_time_limit(300s)
  act = each(Act.all)
  later_phase =
    each(Phase.all.filter(it => it == act.phase or (act.phase == :dusk and it == :night)))
  tab = open_saved(save_on_night(2, act.phase))
  later = save_on_night(3, later_phase)
  store_save(tab, later, is_heard: false)
  perform(tab, act)
  wait(3s)
  expect saved(tab) == later
  expect tab.has_text(css("[aria-label=Tonight] h2"), " 3")
}
