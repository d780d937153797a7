// Tonight's web and the collection, which follow from the diary, and the steps that change it.
import ../rules/diary { Diary, Keepsake, dawn_numbers, keepsake_of }
import ../rules/entries { Entry }
import ../rules/hunt { Hunt }
import ../rules/insects { Strike }
import ../rules/memory { recall }
import ../rules/twigs { Twigs }
import ../rules/weaver { spin }
import ./aiming
import ./feeding
import ./saving { change }
import ./spinning

pub live phase = saving.current.phase
pub live number = saving.current.past.size + 1
pub live twigs = saving.current.tonight.twigs
pub live rules = saving.current.tonight.rules
pub live strikes = saving.current.tonight.strikes
pub live last_strikes = saving.current.past.last()?.night()?.strikes else []

pub live kept = saving.current.kept()
pub live dawns = dawn_numbers(@kept)

pub fn keepsake(dawn: Int) -> Keepsake { keepsake_of(@kept, dawn) }

// What she remembered as this evening began, and what she will as the next one does.
pub live memory = recall(saving.current.past)
pub live next_memory = saving.current.next_memory()

pub live orb = if @phase == :dusk { none } else { spin(@twigs, @memory, @rules) }
pub live hunt = @orb.map(it => Hunt(it, @strikes))
pub live catches = @hunt?.hanging() else []

pub fn set_twigs(arranged: Twigs) { change(diary => diary.set_twigs(arranged)) }
pub fn record(strike: Strike) { change(diary => diary.record(strike)) }

pub fn begin_night() {
  interrupt()
  if change(diary => diary.begin_night()) != :dropped { spinning.start() }
}

pub fn end_night() {
  interrupt()
  change(diary => diary.end_night())
}

pub fn begin_evening() { change(diary => diary.begin_evening()) }

pub fn start_over() {
  interrupt()
  if change(diary => diary = Diary()) != :dropped { spinning.start() }
}

// It's false, and replaces nothing, unless the dawns are still those that the yes was given for.
pub fn restore(backup: Diary, replaced: [Entry]) -> Bool {
  if @kept != replaced { return false }
  interrupt()
  change(diary => diary = backup) != :dropped
}

// Ends whatever is under way, since it may belong to a night that's no longer this one.
pub fn interrupt() {
  spinning.finish()
  feeding.stop()
  aiming.cancel()
}
