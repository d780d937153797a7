// What she remembers of the nights that have gone by.
import json { Json }
import ./insects { Insect, Outcome, Strike }
import ./sector { Sector }
import ./twigs { Twigs }

pub const insects_a_night = 5
pub const nights_remembered = 6

// A night gets its rules as it begins, and keeps them. A save that doesn't name them is from before
// she could mend.
pub type Rules = original | mending

pub const latest_rules = Rules.mending

// All that she notices of a catch, an escape or a tear. She never knows about a miss.
pub data Trace { insect: Insect, sector: Sector, outcome: Outcome } where outcome != :missed

// A damaged night only keeps its place in the diary, and she has nothing to remember of it. One
// that's been `removed` keeps its place and its traces, since later webs are spun from those.
// parts.stet relies on `twigs` being the first field that's saved, and `strikes` the last.
pub data Night {
  twigs: Twigs,
  is_damaged: Bool = false,
  rules: Rules = :original,
  removed: Traces? = none,
  strikes: List<Strike> = [],
}
  where strikes.size <= insects_a_night
    and (not is_damaged or strikes.is_empty())
    and (removed is none or (not is_damaged and twigs.tips.is_empty() and strikes.is_empty()))

pub type Traces = List<Trace> where it.size <= insects_a_night

pub Night is Json

pub const damaged_night = Night { twigs: Twigs { tips: [] }, is_damaged: true }

pub fn removed_night(traces: Traces) -> Night {
  Night { twigs: Twigs { tips: [] }, removed: traces }
}

pub fn Night.is_removed(self) -> Bool { @removed is not none }

pub fn Night.traces(self) -> Traces {
  claim every seen: Trace { result.count(it => it == seen) == times_in_night(seen, self) }
  claim result == traces_in(self)

  if @removed is some(traces) { return traces }
  var traces = List<Trace>()
  for strike in @strikes {
    if strike.outcome == :missed { continue }
    traces.push(Trace { insect: strike.insect, sector: strike.sector, outcome: strike.outcome })
  }

  traces
}

spec fn traces_in(night: Night) -> [Trace] {
  if night.removed is some(traces) { return traces }
  night.strikes.filter(it => it.outcome != :missed).map(it => {
    Trace { insect: it.insect, sector: it.sector, outcome: it.outcome }
  })
}

spec fn times_in_night(seen: Trace, night: Night) -> Int {
  traces = night.removed else return night.strikes.count(strike => is_left_by(seen, strike))
  traces.count(it => it == seen)
}

spec fn is_left_by(seen: Trace, strike: Strike) -> Bool {
  seen.insect == strike.insect and seen.sector == strike.sector and seen.outcome == strike.outcome
}

// How many nights have ended since something happened. It's 0 for last night.
pub type Age = Int where 0 <= it < nights_remembered

pub data Lesson { trace: Trace, age: Age }

// A lesson fades with each night, and a large meal counts for more than a small one.
pub fn Lesson.strength(self) -> Int {
  claim result > 0
  claim result == weight(self)

  (nights_remembered - @age) * (if @trace.outcome == :caught { @trace.insect.meal } else { 1 })
}

// A lesson counts once for each night that's left of its six, and a catch by its size as well.
spec fn weight(lesson: Lesson) -> Int {
  nights_left = 6 - lesson.age
  if lesson.trace.outcome != :caught { return nights_left }
  match lesson.trace.insect {
    :gnat => nights_left
    :fly => 2 * nights_left
    :moth => 3 * nights_left
    :beetle => 4 * nights_left
  }
}

pub proof fn larger_meals_count_for_more(small: Lesson, large: Lesson) {
  require small.trace.outcome == :caught
    and large.trace.outcome == :caught
    and small.age == large.age
  require small.trace.insect.span < large.trace.insect.span

  claim small.strength() < large.strength()
}

pub proof fn lessons_fade(fresh: Lesson, older: Lesson) {
  require fresh.trace.insect == older.trace.insect
    and fresh.trace.outcome == older.trace.outcome
    and fresh.age < older.age

  claim older.strength() < fresh.strength()
}

pub data Memory { lessons: List<Lesson> = [] }

// The nights are given oldest first.
pub fn recall(nights: [Night]) -> Memory {
  // She remembers each catch, escape and tear of the last six nights just as many times as it
  // happened, on the night that it did, and so nothing that didn't happen.
  claim every lesson: Lesson {
    result.lessons.count(it => it == lesson) == times_it_happened(lesson, nights)
  }

  // Even their order only depends on the nights' traces.
  claim result.lessons == lessons_of_last(min(nights.size, 6), nights)

  var lessons = List<Lesson>()
  for age in 0..min(nights.size, nights_remembered) {
    invariant lessons == lessons_of_last(age, nights)

    // The newer nights have been counted in full, and the rest not at all.
    invariant every lesson: Lesson {
      lessons.count(it => it == lesson)
        == if lesson.age < age { times_it_happened(lesson, nights) } else { 0 }
    }

    traces = nights[nights.size - 1 - age].traces()
    spec newer = lessons
    for at, seen in traces {
      invariant every lesson: Lesson {
        lessons.count(it => it == lesson)
          == newer.count(it => it == lesson)
            + (if lesson.age == age { traces[..at].count(it => it == lesson.trace) } else { 0 })
      }

      lessons.push(Lesson { trace: seen, age })
    }
  }

  Memory { lessons }
}

spec fn lessons_of_last(count: Int, nights: [Night]) -> [Lesson] {
  if not 1 <= count <= min(nights.size, 6) { return [] }
  lessons_of_last(count - 1, nights)
    + traces_in(nights[nights.size - count]).map(it => Lesson { trace: it, age: count - 1 })
}

spec fn times_it_happened(lesson: Lesson, nights: [Night]) -> Int {
  if lesson.age >= nights.size { return 0 }
  times_in_night(lesson.trace, nights[nights.size - 1 - lesson.age])
}

// How strongly she remembers this outcome in this sector.
pub fn Memory.felt(self, outcome: Outcome, sector: Sector) -> Int {
  claim result >= 0
  claim result
    == @lessons.filter(it => it.trace.outcome == outcome and it.trace.sector == sector).sum(weight)
  claim (result > 0)
    == any it in @lessons { it.trace.outcome == outcome and it.trace.sector == sector }

  @lessons.sum(it => {
    if it.trace.outcome == outcome and it.trace.sector == sector { it.strength() } else { 0 }
  })
}

// How well fed she feels, from her catches in all sectors.
pub fn Memory.meals(self) -> Int {
  claim result >= 0
  claim result == @lessons.filter(it => it.trace.outcome == :caught).sum(weight)
  claim (result > 0) == any it in @lessons { it.trace.outcome == :caught }

  @lessons.sum(it => if it.trace.outcome == :caught { it.strength() } else { 0 })
}
