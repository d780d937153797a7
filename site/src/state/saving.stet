// The diary that this tab shows, and how it keeps in step with the save that all tabs share.
import storage
import ../rules/diary { Diary, Keepsake }
import ./nights
import ./stored

live other_tabs = storage.watch(stored.save_key, on.outside_change: catch_up())

// The diary that this tab shows, while that has changes that couldn't be saved.
var unsaved: Diary? = none

// Damage is warned of from when a save is opened until the visitor next changes the diary.
var warns_of_damage = true

pub live current = @unsaved else stored.known.reading.diary
pub live has_unsaved = @unsaved is not none
pub live is_first_visit = stored.known.state is :missing | :unreadable
pub live is_unreadable = stored.known.state == :unreadable

// The diary as it was opened, for as long as the page should warn of any damage in it.
pub live opened = if @warns_of_damage { some(stored.known.reading) } else { none }

pub type StepResult = dropped | saved | held

pub fn change(step: pure fn(edit Diary)) -> ignorable StepResult {
  // The step was meant for the diary that this tab was showing, and not for another tab's.
  if catch_up() { return :dropped }
  var diary = copy @current
  step(edit diary)
  @warns_of_damage = false
  if save(diary) { return :saved }

  // Storage refused, or this tab has been left behind. So it holds the step, and the next step
  // tries to save both. There's nothing to hold if another tab has saved just the same.
  @unsaved = diary
  catch_up()
  if @has_unsaved { :held } else { :saved }
}

pub type RemovalResult = done | already_gone | not_saved

// Unlike a step, a removal outlasts another tab's news so long as its dawn is still there. And it's
// never held, since a reload would bring the dawn back. Tonight goes on undisturbed, as her memory
// stays as it was.
pub fn remove(dawn: Keepsake) -> RemovalResult {
  catch_up()
  var diary = copy @current
  if not diary.remove(dawn) { return :already_gone }
  if not save(diary) { return :not_saved }
  @warns_of_damage = false
  stored.erase_replaced_save()
  :done
}

// Any steps that were held are in this diary, so they're saved with it.
fn save(diary: Diary) -> Bool {
  is_saved = stored.save(diary)
  if is_saved { @unsaved = none }
  is_saved
}

// Shows what another tab has saved, unless that would lose changes that this one couldn't save. A
// tab that has been asleep may not have heard of it. It's true if a different diary now shows.
pub fn catch_up() -> ignorable Bool {
  newer = stored.read_newer() else return false
  is_different = newer.reading.diary != @current
  if is_different and @has_unsaved { return false }
  if newer.state == :damaged { @warns_of_damage = true }
  stored.take_up(newer)
  @unsaved = none
  if is_different { nights.interrupt() }
  is_different
}
