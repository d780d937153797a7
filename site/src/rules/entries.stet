// What the diary has for each night.
import json { Json }
import ./insects { Insect, Outcome, Strike }
import ./sector { Sector }
import ./twigs { Twigs }

pub const insects_a_night = 5

// A night gets its rules as it begins, and keeps them. A save that doesn't name them is from before
// she could mend.
pub type Rules = original | mending

pub const latest_rules = Rules.mending

// All that she notices of a catch, an escape or a tear. She never knows about a miss.
pub data Trace { insect: Insect, sector: Sector, outcome: Outcome } where outcome != :missed

// A damaged night only keeps its place in the diary, and she has nothing to remember of it. One
// that's been `removed` keeps its place and its traces, since later webs are spun from those.
// parts.stet relies on `twigs` being the first field that's saved, and `strikes` the last.
pub data Night {
  twigs: Twigs,
  is_damaged: Bool = false,
  rules: Rules = :original,
  removed: Traces? = none,
  strikes: List<Strike> = [],
}
  where strikes.size <= insects_a_night
    and (not is_damaged or strikes.is_empty())
    and (removed is none or (not is_damaged and twigs.tips.is_empty() and strikes.is_empty()))

pub type Traces = List<Trace> where it.size <= insects_a_night

pub Night is Json

pub const damaged_night = Night { twigs: Twigs { tips: [] }, is_damaged: true }

pub fn removed_night(traces: Traces) -> Night {
  Night { twigs: Twigs { tips: [] }, removed: traces }
}

pub fn Night.is_removed(self) -> Bool { @removed is not none }

pub fn Night.traces(self) -> Traces {
  claim every seen: Trace { result.count(it => it == seen) == times_in_night(seen, self) }
  claim result == traces_in(self)

  if @removed is some(traces) { return traces }
  var traces = List<Trace>()
  for strike in @strikes {
    if strike.outcome == :missed { continue }
    traces.push(Trace { insect: strike.insect, sector: strike.sector, outcome: strike.outcome })
  }

  traces
}

pub spec fn traces_in(night: Night) -> [Trace] {
  if night.removed is some(traces) { return traces }
  night.strikes.filter(it => it.outcome != :missed).map(it => {
    Trace { insect: it.insect, sector: it.sector, outcome: it.outcome }
  })
}

pub spec fn times_in_night(seen: Trace, night: Night) -> Int {
  traces = night.removed else return night.strikes.count(strike => is_left_by(seen, strike))
  traces.count(it => it == seen)
}

spec fn is_left_by(seen: Trace, strike: Strike) -> Bool {
  seen.insect == strike.insect and seen.sector == strike.sector and seen.outcome == strike.outcome
}
