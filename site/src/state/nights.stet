// The diary, which is saved in the browser, and tonight's web, which follows from it.
import storage
import ../rules/diary { Diary }
import ../rules/memory { recall }
import ../rules/weaver { spin }
import ./spinning

live saved = storage.slot("window-spider", Diary(), on.outside_change: interrupt())

pub live is_first_visit = @saved.found is none
pub live phase = @saved.value.phase
pub live number = @saved.value.past.size + 1
pub live twigs = @saved.value.tonight.twigs

// What she remembered as this evening began.
pub live memory = recall(@saved.value.past)
pub live orb = if @phase == :dusk { none } else { spin(@twigs, @memory) }

// Ends whatever is under way, since it may belong to a night that's no longer this one.
fn interrupt() { spinning.finish() }
