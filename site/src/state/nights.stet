// The diary, which is saved in the browser, and tonight's web, which follows from it.
import storage
import ../rules/diary { Diary, keepsakes }
import ../rules/hunt { left_whole }
import ../rules/insects { Strike }
import ../rules/memory { recall }
import ../rules/twigs { Twigs }
import ../rules/weaver { spin }
import ./aiming
import ./feeding
import ./spinning

live saved = storage.slot("window-spider", Diary(), on.outside_change: interrupt())

pub live is_first_visit = @saved.found is none
pub live is_unreadable = @saved.is_unreadable
pub live phase = @saved.value.phase
pub live number = @saved.value.past.size + 1
pub live twigs = @saved.value.tonight.twigs
pub live strikes = @saved.value.tonight.strikes
pub live last_strikes = @saved.value.past.last()?.strikes else []

live kept = @saved.value.kept()
pub live collection = keepsakes(@kept)

// What she remembered as this evening began, and what she will as the next one does.
pub live memory = recall(@saved.value.past)
pub live next_memory = recall(@saved.value.past + [@saved.value.tonight])

pub live orb = if @phase == :dusk { none } else { spin(@twigs, @memory) }
pub live whole_strands = @orb.map(it => left_whole(it.web, @strikes)) else []

pub fn set_twigs(arranged: Twigs) { change(diary => diary.set_twigs(arranged)) }
pub fn record(strike: Strike) { change(diary => diary.record(strike)) }

pub fn begin_night() {
  interrupt()
  if change(diary => diary.begin_night()) { spinning.start() }
}

pub fn end_night() {
  interrupt()
  change(diary => diary.end_night())
}

pub fn begin_evening() { change(diary => diary.begin_evening()) }

pub fn start_over() {
  interrupt()
  if change(diary => diary = Diary()) { spinning.start() }
}

// A step is meant for the diary that this tab shows. If another tab has saved since, the step is
// dropped, this tab catches up, and the result is false.
fn change(step: pure fn(edit Diary)) -> ignorable Bool {
  shown = @saved.value
  @saved.change(diary => {
    if diary != shown { return false }
    step(edit diary)
    true
  })
}

// Ends whatever is under way, since it may belong to a night that's no longer this one.
fn interrupt() {
  spinning.finish()
  feeding.stop()
  aiming.cancel()
}
