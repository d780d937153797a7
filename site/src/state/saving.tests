// Long visits, with storage that fills and another tab that saves, beside a plain model.
import json
import random
import test_tabs { BrowserTab, css, wait }
import ../rules/diary { Diary, count_dawns }
import ../rules/reading { read_diary }
import ../testing/browser_storage { saved, store_save }
import ../testing/saves { sample_nights, save_of_nights, spoil, with_night_2_spoiled }
import ../testing/visitor {
  choose_backup, latest_download, open_saved, remove_dawn, spin_at_once, warns_of_unsaved,
}
import ../testing/webs { keepsakes }

with test_tabs

type Step = fill_or_free | go_on | remove | restore | go_on_elsewhere | remove_elsewhere

// `saved` is what a reload would show, and `seen` is what it was when the tab last agreed with it.
data Model { shown: Diary, saved: Diary, seen: Diary, is_full: Bool = false }

fn Model.has_unsaved(self) -> Bool { @shown != @saved }
fn Model.can_save(self) -> Bool { not @is_full and @seen == @saved }

fn Model.show(edit self, diary: Diary) {
  if @can_save() { @saved = diary }
  @shown = diary
  if not @has_unsaved() { @seen = diary }
}

fn Model.save_elsewhere(edit self, diary: Diary) {
  if not @has_unsaved() { @shown = diary }
  @saved = diary
  if not @has_unsaved() { @seen = diary }
}

fn gone_on(take diary: Diary) -> Diary {
  match diary.phase {
    :dusk => diary.begin_night()
    :night => diary.end_night()
    :dawn => diary.begin_evening()
  }

  diary
}

// The number of the latest dawn that can be removed, and the diary without it.
fn less_a_dawn(take diary: Diary) -> (Int, Diary)? {
  dawn = try keepsakes(diary.past).last()
  expect diary.remove(dawn)
  (dawn.number, diary)
}

fn all_stored(tab: BrowserTab) -> List<(Text, Text?)> {
  tab.stored_keys(:local).map(key => (key, tab.stored(:local, key)))
}

fn try_removal(tab: BrowserTab, edit model: Model) {
  (number, after) = less_a_dawn(model.shown) else return
  before = (all_stored(tab), tab.screen())
  remove_dawn(tab, number)
  if tab.is_visible("Close") { tab.click("Close") }
  if model.can_save() or after == model.saved { return model.show(after) }

  expect tab.has_text(css(".toast"), "Night {number} wasn’t removed")
  wait(11s)
  expect (all_stored(tab), tab.screen()) == before
}

fn take_step(tab: BrowserTab, edit model: Model, step: Step, backup: Diary) {
  match step {
    :fill_or_free => {
      model.is_full = not model.is_full
      tab.set_storage_full(model.is_full)
    }
    :go_on => {
      match model.shown.phase {
        :dusk => spin_at_once(tab)
        :night => tab.click("Wait for dawn")
        :dawn => tab.click("Next evening")
      }

      model.show(gone_on(model.shown))
    }
    :remove => try_removal(tab, edit model)
    :restore => {
      choose_backup(tab, json.encode(backup))
      tab.click("Restore")
      model.show(backup)
    }
    :go_on_elsewhere => save_elsewhere(tab, edit model, gone_on(model.saved))
    :remove_elsewhere => if less_a_dawn(model.saved) is some((_, after)) {
      save_elsewhere(tab, edit model, after)
    }
  }
}

fn save_elsewhere(tab: BrowserTab, edit model: Model, diary: Diary) {
  store_save(tab, json.encode(diary))
  model.save_elsewhere(diary)
}

fn expect_like(tab: BrowserTab, model: Model) {
  expect read_diary(saved(tab))?.diary == model.saved
  expect tab.texts(css(".count")) == [count_dawns(model.shown.kept()).with_noun("dawn")]
  expect tab.texts(css("[aria-label=Tonight] h2"))[0]
    .lower_ascii()
    .starts_with("{model.shown.phase.name} {model.shown.past.size + 1}")
  expect tab.has_text(css("body"), "Your changes couldn’t be saved") == model.has_unsaved()

  // The warning's only button makes a backup, which doesn't get rid of it.
  tab.click(if model.has_unsaved() { "Back up now" } else { "Save a backup" })
  expect warns_of_unsaved(tab) == model.has_unsaved() and not tab.is_visible("Dismiss")
  expect json.decode<Diary>(latest_download(tab)) == model.shown
}

// The save is as the page writes it, as an older release did, or damaged.
fn first_save(kind: Int) -> Text {
  save = save_of_nights(sample_nights()[..3], :dawn)
  [save, spoil(save, `"rules":"original",`, ""), with_night_2_spoiled(save)][kind]
}

test "a tab warns just while it has unsaved changes, and otherwise follows the others and saves" {
  set_time_limit(300s)
  (kind, opening) = (each(0..3), each(Step.go_on, :remove, :restore))
  var rng = random.new(10 * kind + Int(opening))
  steps = [Step.fill_or_free, opening] + List.filled_by(14, _ => Step.all[rng.below(Step.all.size)])

  tab = open_saved(first_save(kind))
  tab.set_frame_rate(1)
  first = read_diary(first_save(kind))?.diary else panic("it's a diary")
  var model = Model { shown: first, saved: first, seen: first }
  for step in steps {
    // A tab that has been left behind with unsaved changes stays so, and only a reload ends that.
    if model.seen != model.saved and rng.below(2) == 0 {
      tab.reload()
      model = Model { ..model, shown: model.saved, seen: model.saved }
    }

    take_step(tab, edit model, step, first)
    wait(600ms)
    expect_like(tab, model)
  }
}
