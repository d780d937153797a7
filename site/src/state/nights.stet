// The diary, which is saved in the browser, and tonight's web, which follows from it.
import json
import storage
import ../rules/diary { Diary, Keepsake, Reading, keepsakes }
import ../rules/hunt { Hunt }
import ../rules/insects { Strike }
import ../rules/memory { Night, recall }
import ../rules/reading { read_diary }
import ../rules/twigs { Twigs }
import ../rules/weaver { spin }
import ./aiming
import ./feeding
import ./spinning

const slot_name = "window-spider"

// The slot does the writing, and puts a save that isn't whole aside before it overwrites it. It
// isn't asked what's saved, since after a failed write it holds that value and stops following
// other tabs.
live slot = storage.slot(slot_name, Diary(), shows_notice: false)
live other_tabs = storage.watch(slot_name, on.outside_change: catch_up())

// The browser's text, and what could be read of it.
data Save { text: Text?, reading: Reading, state: SaveState }
type SaveState = missing | whole | damaged | unreadable

// The save as this tab last read or wrote it.
var saved = read_save(Diary())

// The diary that this tab shows, while that has changes that couldn't be saved.
var unsaved: Diary? = none
var has_taken_step = false

pub live current = @unsaved else @saved.reading.diary

// The diary as it was opened, for as long as the page should warn of any damage in it.
pub live opened = if @has_taken_step { none } else { some(@saved.reading) }

pub live is_first_visit = @saved.state is :missing | :unreadable
pub live is_unreadable = @saved.state == :unreadable
pub live has_unsaved = @unsaved is not none
pub live phase = @current.phase
pub live number = @current.past.size + 1
pub live twigs = @current.tonight.twigs
pub live rules = @current.tonight.rules
pub live strikes = @current.tonight.strikes
pub live last_strikes = @current.past.last()?.strikes else []

live kept = @current.kept()
pub live collection = keepsakes(@kept)

// What she remembered as this evening began, and what she will as the next one does.
pub live memory = recall(@current.past)
pub live next_memory = recall(@current.past + [@current.tonight])

pub live orb = if @phase == :dusk { none } else { spin(@twigs, @memory, @rules) }
pub live hunt = @orb.map(it => Hunt(it, @strikes))
pub live catches = @hunt?.hanging() else []

pub fn set_twigs(arranged: Twigs) { change(diary => diary.set_twigs(arranged)) }
pub fn record(strike: Strike) { change(diary => diary.record(strike)) }

pub fn begin_night() {
  interrupt()
  if change(diary => diary.begin_night()) { spinning.start() }
}

pub fn end_night() {
  interrupt()
  change(diary => diary.end_night())
}

pub fn begin_evening() { change(diary => diary.begin_evening()) }

pub fn start_over() {
  interrupt()
  if change(diary => diary = Diary()) { spinning.start() }
}

// It's false, and replaces nothing, unless the dawns are still those that the yes was given for.
pub fn restore(backup: Diary, replaced: [Night]) -> Bool {
  if @kept != replaced { return false }
  interrupt()
  change(diary => diary = backup)
}

pub type Removal = done | already_gone | not_saved

// Tonight goes on undisturbed, since her memory stays as it was.
pub fn remove(dawn: Keepsake) -> Removal {
  // Whatever else another tab has done, the yes holds if that dawn is still there.
  catch_up()
  var after = copy @current
  if not after.remove(dawn) { return :already_gone }

  // A reload would bring it back, so it only goes once that's saved.
  if not save(after) { return :not_saved }
  @has_taken_step = true
  erase_replaced_save()
  :done
}

// When the slot overwrites an older release's save, it keeps a copy, which the page never reads.
fn erase_replaced_save() {
  claim before Storage.set(_, key, text) { key == "window-spider.replaced" and text is none }

  _ = Storage.set(:local, "{slot_name}.replaced", none)
}

// A step is meant for the diary that this tab shows. If another tab has saved since, the step is
// dropped, this tab catches up, and the result is false.
fn change(step: pure fn(edit Diary)) -> ignorable Bool {
  shown = @current
  catch_up()
  if @current != shown { return false }
  var diary = copy shown
  step(edit diary)
  @has_taken_step = true
  if not save(diary) {
    @unsaved = diary

    // Another tab may have saved just the same.
    catch_up()
  }

  true
}

// It's false if storage refuses, or if another tab has saved since this one last read.
fn save(diary: Diary) -> Bool {
  if stored_text() != @saved.text { return false }
  write(diary)

  // The slot skips the value that it already holds, even over a damaged save.
  if @slot.is_unreadable and not @slot.has_failed {
    write(@saved.reading.diary)
    write(diary)
  }

  if @saved.reading.diary != diary { return false }
  @unsaved = none
  true
}

fn write(diary: Diary) {
  @slot.set(diary)
  text = stored_text()
  if text != @saved.text {
    @saved = Save { text, reading: Reading { diary }, state: :whole }
  }
}

// Shows what another tab has saved, unless that would lose changes that this one couldn't save. A
// tab that has been asleep may not have heard of it.
pub fn catch_up() {
  if stored_text() == @saved.text { return }
  shown = @current
  latest = read_save(@saved.reading.diary)
  if @has_unsaved and latest.reading.diary != shown { return }
  if latest.state == :damaged { @has_taken_step = false }
  @saved = latest
  @unsaved = none
  if @current != shown { interrupt() }
}

fn stored_text() -> Text? { Storage.get(:local, slot_name) }

// `fallback` stands in for a save whose nights can't be told apart.
fn read_save(fallback: Diary) -> Save {
  text = stored_text()
    else return Save { text: none, reading: Reading { diary: Diary() }, state: :missing }
  if json.try_decode<Diary>(text) is some(diary) {
    return Save { text, reading: Reading { diary }, state: :whole }
  }

  match read_diary(text) {
    some(reading) => Save { text, reading, state: :damaged }
    none => Save { text, reading: Reading { diary: fallback }, state: :unreadable }
  }
}

// Ends whatever is under way, since it may belong to a night that's no longer this one.
fn interrupt() {
  spinning.finish()
  feeding.stop()
  aiming.cancel()
}
