// What the diary has for each night.
import ./insects { Insect, Outcome, Strike }
import ./sector { Sector }
import ./twigs { Twigs }

pub const insects_a_night = 5

// A night gets its rules as it begins, and keeps them. A save that doesn't name them is from before
// she could mend.
pub type Rules = original | mending

pub const latest_rules = Rules.mending

// All that she notices of a catch, an escape or a tear. She never knows about a miss.
pub data Trace { insect: Insect, sector: Sector, outcome: Outcome } where outcome != :missed

pub type Traces = List<Trace> where it.size <= insects_a_night

// A night that's whole. Tonight always is.
pub data Night { twigs: Twigs, rules: Rules = :original, strikes: List<Strike> = [] }
  where strikes.size <= insects_a_night

// A damaged night only keeps its place in the diary, and she has nothing to remember of it. One
// that's been removed keeps its place and its traces, since later webs are spun from those. The
// twigs and rules of these two are never used, and are just written back as they were read.
pub type Entry = whole(Night) | damaged(Twigs, Rules) | removed(Traces, Rules)

pub const damaged_night = Entry.damaged(Twigs { tips: [] }, :original)

pub fn removed_night(traces: Traces) -> Entry { :removed(traces, :original) }

// It's none unless the night is whole.
pub fn Entry.night(self) -> read Night? {
  if self is :whole(night) { night } else { none }
}

pub fn Entry.is_removed(self) -> Bool { self is :removed(_, _) }

pub fn Entry.traces(self) -> Traces {
  claim every seen: Trace { result.count(it => it == seen) == times_in_night(seen, self) }
  claim result == traces_in(self)

  match self {
    :whole(night) => night.traces()
    :damaged(_, _) => []
    :removed(traces, _) => traces
  }
}

fn Night.traces(self) -> Traces {
  var traces = List<Trace>()
  for strike in @strikes {
    if strike.outcome == :missed { continue }
    traces.push(Trace { insect: strike.insect, sector: strike.sector, outcome: strike.outcome })
  }

  traces
}

pub spec fn traces_in(entry: Entry) -> [Trace] {
  match entry {
    :whole(night) => night.strikes.filter(it => it.outcome != :missed).map(it => {
      Trace { insect: it.insect, sector: it.sector, outcome: it.outcome }
    })
    :damaged(_, _) => []
    :removed(traces, _) => traces
  }
}

pub spec fn times_in_night(seen: Trace, entry: Entry) -> Int {
  match entry {
    :whole(night) => night.strikes.count(strike => is_left_by(seen, strike))
    :damaged(_, _) => 0
    :removed(traces, _) => traces.count(it => it == seen)
  }
}

spec fn is_left_by(seen: Trace, strike: Strike) -> Bool {
  seen.insect == strike.insect and seen.sector == strike.sector and seen.outcome == strike.outcome
}
