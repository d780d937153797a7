// What she remembers of the nights that have gone by.
import ./entries { Entry, Trace, times_in_night, traces_in }
import ./insects { Outcome }
import ./sector { Sector }

pub const nights_remembered = 6

// How many nights have ended since something happened. It's 0 for last night.
pub type Age = Int where 0 <= it < nights_remembered

pub data Lesson { trace: Trace, age: Age }

// A lesson fades with each night, and a large meal counts for more than a small one.
pub fn Lesson.strength(self) -> Int {
  claim result > 0
  claim result == weight(self)

  (nights_remembered - @age) * (if @trace.outcome == :caught { @trace.insect.meal } else { 1 })
}

// A lesson counts once for each night that's left of its six, and a catch by its size as well.
spec fn weight(lesson: Lesson) -> Int {
  nights_left = 6 - lesson.age
  if lesson.trace.outcome != :caught { return nights_left }
  match lesson.trace.insect {
    :gnat => nights_left
    :fly => 2 * nights_left
    :moth => 3 * nights_left
    :beetle => 4 * nights_left
  }
}

pub proof fn larger_meals_count_for_more(small: Lesson, large: Lesson) {
  require small.trace.outcome == :caught
    and large.trace.outcome == :caught
    and small.age == large.age
  require small.trace.insect.span < large.trace.insect.span

  claim small.strength() < large.strength()
}

pub proof fn lessons_fade(fresh: Lesson, older: Lesson) {
  require fresh.trace.insect == older.trace.insect
    and fresh.trace.outcome == older.trace.outcome
    and fresh.age < older.age

  claim older.strength() < fresh.strength()
}

pub data Memory { lessons: List<Lesson> = [] }

// The nights are given oldest first.
pub fn recall(nights: [Entry]) -> Memory {
  // She remembers each catch, escape and tear of the last six nights just as many times as it
  // happened, on the night that it did, and so nothing that didn't happen.
  claim every lesson: Lesson {
    result.lessons.count(it => it == lesson) == times_it_happened(lesson, nights)
  }

  // Even their order only depends on the nights' traces.
  claim result.lessons == lessons_of_last(min(nights.size, 6), nights)

  var lessons = List<Lesson>()
  for age in 0..min(nights.size, nights_remembered) {
    invariant lessons == lessons_of_last(age, nights)

    // The newer nights have been counted in full, and the rest not at all.
    invariant every lesson: Lesson {
      lessons.count(it => it == lesson)
        == if lesson.age < age { times_it_happened(lesson, nights) } else { 0 }
    }

    traces = nights[nights.size - 1 - age].traces()
    spec newer = lessons
    for at, seen in traces {
      invariant every lesson: Lesson {
        lessons.count(it => it == lesson)
          == newer.count(it => it == lesson)
            + (if lesson.age == age { traces[..at].count(it => it == lesson.trace) } else { 0 })
      }

      lessons.push(Lesson { trace: seen, age })
    }
  }

  Memory { lessons }
}

spec fn lessons_of_last(count: Int, nights: [Entry]) -> [Lesson] {
  if not 1 <= count <= min(nights.size, 6) { return [] }
  lessons_of_last(count - 1, nights)
    + traces_in(nights[nights.size - count]).map(it => Lesson { trace: it, age: count - 1 })
}

spec fn times_it_happened(lesson: Lesson, nights: [Entry]) -> Int {
  if lesson.age >= nights.size { return 0 }
  times_in_night(lesson.trace, nights[nights.size - 1 - lesson.age])
}

// How strongly she remembers this outcome in this sector.
pub fn Memory.felt(self, outcome: Outcome, sector: Sector) -> Int {
  claim result >= 0
  claim result
    == @lessons.filter(it => it.trace.outcome == outcome and it.trace.sector == sector).sum(weight)
  claim (result > 0)
    == any it in @lessons { it.trace.outcome == outcome and it.trace.sector == sector }

  @lessons.sum(it => {
    if it.trace.outcome == outcome and it.trace.sector == sector { it.strength() } else { 0 }
  })
}

// How well fed she feels, from her catches in all sectors.
pub fn Memory.meals(self) -> Int {
  claim result >= 0
  claim result == @lessons.filter(it => it.trace.outcome == :caught).sum(weight)
  claim (result > 0) == any it in @lessons { it.trace.outcome == :caught }

  @lessons.sum(it => if it.trace.outcome == :caught { it.strength() } else { 0 })
}
