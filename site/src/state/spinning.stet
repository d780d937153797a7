// Watching her spin. The web is settled before she starts, so skipping this changes nothing.
import ../motion/playback { Playback }
import ./feeding
import ./nights
import ./saving

pub table Pace | label: Str | rate: F64 {
  slow         | "Slow"     | 0.2
  brisk        | "Brisk"    | 1.0
  fast         | "Fast"     | 5.0
}

pub var pace = Pace.brisk
pub var playback: Playback? = none

pub live is_under_way = @playback is not none
pub live material = @playback?.material()

pub live silk_used = match @playback else feeding.mend {
  some(playing) => playing.laid().sum(strand => strand.silk())
  none => nights.hunt?.web.used else 0
}

pub fn set_pace(chosen: Pace) { @pace = chosen }

pub fn start() {
  orb = nights.orb else return
  if not prefers_stillness() { @playback = Playback(orb.web) }
}

pub fn prefers_stillness() -> Bool { Window.matches_media("(prefers-reduced-motion: reduce)") }

pub fn finish() { @playback = none }

pub fn advance(seconds: F64) {
  rate = @pace.rate
  if edit @playback is some(playing) {
    playing.advance(seconds * rate)
    if playing.is_over() { finish() }
  }
}

// A new visitor finds her well into the spiral, so that there's a web to look at.
task welcome {
  if not saving.is_first_visit { return }
  start()
  most_of_it = (nights.orb?.web.used else 0) * 4 / 5
  while @is_under_way and @silk_used < most_of_it { advance(0.25) }
}
