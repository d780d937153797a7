// What she remembers of the nights that have gone by.
import json { Json }
import ./insects { Insect, Outcome, Strike }
import ./sector { Sector }
import ./twigs { Twigs }

pub const insects_a_night = 5
pub const nights_remembered = 6

// A night gets its rules as it begins, and keeps them. A save that doesn't name them is from before
// she could mend.
pub type Rules = original | mending

pub const latest_rules = Rules.mending

// A damaged night only keeps its place in the diary, and she has nothing to remember of it.
// parts.stet relies on `twigs` being the first field that's saved, and `strikes` the last.
pub data Night {
  twigs: Twigs,
  is_damaged: Bool = false,
  rules: Rules = :original,
  strikes: List<Strike> = [],
} where strikes.size <= insects_a_night and (not is_damaged or strikes.is_empty())

pub Night is Json

pub const damaged_night = Night { twigs: Twigs { tips: [] }, is_damaged: true }

// How many nights have ended since something happened. It's 0 for last night.
pub type Age = Int where 0 <= it < nights_remembered

// A catch, an escape or a tear. She never knows about an insect that missed the web.
pub data Lesson { insect: Insect, sector: Sector, outcome: Outcome, age: Age }
  where outcome != :missed

// A lesson fades with each night, and a large meal counts for more than a small one.
pub fn Lesson.strength(self) -> Int {
  claim result > 0
  claim result == weight(self)

  (nights_remembered - @age) * (if @outcome == :caught { @insect.meal } else { 1 })
}

// A lesson counts once for each night that's left of its six, and a catch by its size as well.
spec fn weight(lesson: Lesson) -> Int {
  nights_left = 6 - lesson.age
  if lesson.outcome != :caught { return nights_left }
  match lesson.insect {
    :gnat => nights_left
    :fly => 2 * nights_left
    :moth => 3 * nights_left
    :beetle => 4 * nights_left
  }
}

pub proof fn larger_meals_count_for_more(small: Lesson, large: Lesson) {
  require small.outcome == :caught and large.outcome == :caught and small.age == large.age
  require small.insect.span < large.insect.span

  claim small.strength() < large.strength()
}

pub proof fn lessons_fade(fresh: Lesson, older: Lesson) {
  require fresh.insect == older.insect and fresh.outcome == older.outcome and fresh.age < older.age

  claim older.strength() < fresh.strength()
}

pub data Memory { lessons: List<Lesson> = [] }

// The nights are given oldest first.
pub fn recall(nights: [Night]) -> Memory {
  // All that she remembers really happened, on the night that she thinks it did.
  claim every lesson in result.lessons {
    lesson.age < nights.size
      and any strike in nights[nights.size - 1 - lesson.age].strikes { is_about(lesson, strike) }
  }

  // She remembers each catch, escape and tear of the last six nights.
  claim every age in 0..min(nights.size, 6) {
    every strike in nights[nights.size - 1 - age].strikes {
      strike.outcome == :missed
        or any lesson in result.lessons { lesson.age == age and is_about(lesson, strike) }
    }
  }

  // She remembers each thing just as many times as it happened.
  claim every lesson: Lesson {
    result.lessons.count(it => it == lesson) == times_it_happened(lesson, nights)
  }

  var lessons = List<Lesson>()
  for age in 0..min(nights.size, nights_remembered) {
    // The newer nights have been counted in full, and the rest not at all.
    invariant every lesson: Lesson {
      lessons.count(it => it == lesson)
        == if lesson.age < age { times_it_happened(lesson, nights) } else { 0 }
    }

    strikes = nights[nights.size - 1 - age].strikes
    spec newer = lessons
    for at, strike in strikes {
      invariant every lesson: Lesson {
        lessons.count(it => it == lesson)
          == newer.count(it => it == lesson)
            + (if lesson.age == age { strikes[..at].count(it => is_about(lesson, it)) } else { 0 })
      }

      if strike.outcome == :missed { continue }
      lessons.push(Lesson {
        insect: strike.insect,
        sector: strike.sector,
        outcome: strike.outcome,
        age,
      })
    }
  }

  Memory { lessons }
}

spec fn is_about(lesson: Lesson, strike: Strike) -> Bool {
  lesson.insect == strike.insect
    and lesson.sector == strike.sector
    and lesson.outcome == strike.outcome
}

spec fn times_it_happened(lesson: Lesson, nights: [Night]) -> Int {
  if lesson.age >= nights.size { return 0 }
  nights[nights.size - 1 - lesson.age].strikes.count(strike => is_about(lesson, strike))
}

// How strongly she remembers this outcome in this sector.
pub fn Memory.felt(self, outcome: Outcome, sector: Sector) -> Int {
  claim result >= 0
  claim result == @lessons.filter(it => it.outcome == outcome and it.sector == sector).sum(weight)
  claim (result > 0) == any it in @lessons { it.outcome == outcome and it.sector == sector }

  @lessons.sum(it => if it.outcome == outcome and it.sector == sector { it.strength() } else { 0 })
}

// How well fed she feels, from her catches in all sectors.
pub fn Memory.meals(self) -> Int {
  claim result >= 0
  claim result == @lessons.filter(it => it.outcome == :caught).sum(weight)
  claim (result > 0) == any it in @lessons { it.outcome == :caught }

  @lessons.sum(it => if it.outcome == :caught { it.strength() } else { 0 })
}
