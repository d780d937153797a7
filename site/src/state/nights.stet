// The diary, which is saved in the browser, and tonight's web, which follows from it.
import storage
import ../rules/diary { Diary, Keepsake, Reading, keepsakes }
import ../rules/hunt { Hunt }
import ../rules/insects { Strike }
import ../rules/memory { Night, recall }
import ../rules/reading { read_diary }
import ../rules/twigs { Twigs }
import ../rules/weaver { spin }
import ./aiming
import ./feeding
import ./spinning

const slot_name = "window-spider"

// The slot only reads a save that's whole, so that it puts any other aside before it overwrites it.
live saved = storage.slot(slot_name, Diary(), shows_notice: false, on.outside_change: interrupt())
live other_tabs = storage.watch(slot_name, on.outside_change: look_for_damage())

// What could be read of a damaged save. It stands in for the slot's value until a step is taken.
var salvage = read_damaged_save()
var has_taken_step = false

live stand_in = if @saved.has_failed { none } else { @salvage?.diary }
pub live current = @stand_in else @saved.value

// The diary as it was opened, for as long as the page should warn of any damage in it.
pub live opened = if @has_taken_step {
  none
} else {
  some(@salvage else Reading { diary: @current })
}

pub live is_first_visit = @saved.found is none and @salvage is none
pub live is_unreadable = @saved.is_unreadable and @salvage is none
pub live has_failed = @saved.has_failed
pub live phase = @current.phase
pub live number = @current.past.size + 1
pub live twigs = @current.tonight.twigs
pub live rules = @current.tonight.rules
pub live strikes = @current.tonight.strikes
pub live last_strikes = @current.past.last()?.strikes else []

live kept = @current.kept()
pub live collection = keepsakes(@kept)

// What she remembered as this evening began, and what she will as the next one does.
pub live memory = recall(@current.past)
pub live next_memory = recall(@current.past + [@current.tonight])

pub live orb = if @phase == :dusk { none } else { spin(@twigs, @memory, @rules) }
pub live hunt = @orb.map(it => Hunt(it, @strikes))
pub live catches = @hunt?.hanging() else []

pub fn set_twigs(arranged: Twigs) { change(diary => diary.set_twigs(arranged)) }
pub fn record(strike: Strike) { change(diary => diary.record(strike)) }

pub fn begin_night() {
  interrupt()
  if change(diary => diary.begin_night()) { spinning.start() }
}

pub fn end_night() {
  interrupt()
  change(diary => diary.end_night())
}

pub fn begin_evening() { change(diary => diary.begin_evening()) }

pub fn start_over() {
  interrupt()
  if change(diary => diary = Diary()) { spinning.start() }
}

// It's false, and replaces nothing, unless the dawns are still those that the yes was given for.
pub fn restore(backup: Diary, replaced: [Night]) -> Bool {
  if @kept != replaced { return false }
  interrupt()
  change(diary => diary = backup)
}

// A tab that has been asleep may still show a dawn that another has removed.
pub fn catch_up() { look_for_damage() }

pub type Removal = done | already_gone | not_saved

// Tonight goes on undisturbed, since her memory stays as it was.
pub fn remove(dawn: Keepsake) -> Removal {
  // Whatever else another tab has done, the yes holds if that dawn is still there.
  catch_up()
  before = @current
  var after = copy before
  if not after.remove(dawn) or not change(diary => diary = copy after) { return :already_gone }

  // A reload would bring it back, so it mustn't seem to have gone.
  if @has_failed {
    change(diary => diary = copy before)
    return :not_saved
  }

  erase_replaced_save()
  :done
}

// When the slot overwrites an older release's save, it keeps a copy, which the page never reads.
fn erase_replaced_save() {
  claim before Storage.set(_, key, text) { key == "window-spider.replaced" and text is none }

  _ = Storage.set(:local, "{slot_name}.replaced", none)
}

// A step is meant for the diary that this tab shows. If another tab has saved since, the step is
// dropped, this tab catches up, and the result is false.
fn change(step: pure fn(edit Diary)) -> ignorable Bool {
  shown = @current
  look_for_damage()
  if @stand_in is some(mended) {
    if mended != shown { return false }
    @saved.set(mended)
  }

  is_taken = @saved.change(diary => {
    if diary != shown { return false }
    step(edit diary)
    true
  })

  if not @saved.is_unreadable { @salvage = none }
  if is_taken { @has_taken_step = true }
  is_taken
}

fn read_damaged_save() -> Reading? {
  if @saved.is_unreadable { read_diary(try Storage.get(:local, slot_name)) } else { none }
}

fn look_for_damage() {
  // After a failed save, the slot holds steps that the saved text doesn't have.
  if @saved.has_failed { return }
  @saved.read_again()
  latest = read_damaged_save()
  if latest == @salvage { return }
  @salvage = latest
  if latest is not none { @has_taken_step = false }
  interrupt()
}

// Ends whatever is under way, since it may belong to a night that's no longer this one.
fn interrupt() {
  spinning.finish()
  feeding.stop()
  aiming.cancel()
}
