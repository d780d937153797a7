// All that's saved: the time of day, and each night's twigs, rules and strikes, from which every
// web can be spun again. A damaged night only has its mark, and a removed one what she remembers of
// it.
import json { Json }
import ./entries { Entry, Night, damaged_night, insects_a_night, latest_rules, removed_night }
import ./insects { Strike }
import ./memory { Memory, nights_remembered, recall }
import ./saved_night { SavedNight, entries_from }
import ./twigs { Twigs, first_twigs }

// Twigs are set at dusk, insects are released at night, and the web is kept at dawn.
pub type Phase = dusk | night | dawn
pub Phase is Json

pub type Diary {
  pub readonly past: List<Entry>,
  pub readonly tonight: Night,
  pub readonly phase: Phase,
} where phase != :dusk or tonight.strikes.is_empty()
  // A night that has begun has room for a web.
  claim @phase == :dusk or @tonight.twigs.hub() is not none

// How a diary is written in a save or a backup.
pub data SavedDiary is Json { past: List<SavedNight>, tonight: SavedNight, phase: Phase }

pub Diary is StandIn {
  is_lossless = true

  fn stand_in(self) -> SavedDiary {
    tonight = SavedNight.of(:whole(@tonight))
    SavedDiary { past: @past.map(SavedNight.of), tonight, phase: @phase }
  }

  // A save that breaks one of Diary's rules can't be read.
  fn from_stand_in(take saved: SavedDiary) -> Diary? {
    SavedDiary { past: saved_past, tonight: saved_tonight, phase } = take saved
    :whole(tonight) = saved_tonight.entry() else return none
    if phase == :dusk and not tonight.strikes.is_empty() { return none }
    if phase != :dusk and tonight.twigs.hub() is none { return none }
    Diary { past: entries_from(saved_past), tonight, phase }
  }
}

// She has already begun when a visitor first arrives.
pub fn Diary.new() -> Diary {
  var diary = Diary { past: [], tonight: Night { twigs: first_twigs }, phase: :dusk }
  diary.begin_night()
  diary
}

// What tonight lost to damage. An earlier night is marked in the diary itself.
pub type Loss = nothing | time_of_day | everything

pub data Reading { diary: Diary, loss: Loss = :nothing }

// Makes a diary from the parts of a damaged one. Those that couldn't be read are none.
pub fn repair(past: [Entry?], tonight: Night?, phase: Phase?) -> Reading {
  // Each earlier night is kept under its own number, whatever has happened to the others.
  claim result.diary.past.size == past.size
  claim every i, read in past {
    if read is some(night) {
      result.diary.past[i] == night
    } else {
      result.diary.past[i] is :damaged(_, _)
    }
  }

  // Tonight is kept too, if it can be read and has room for a web. Otherwise it may begin again.
  claim if tonight is some(night) and night.twigs.hub() is not none { result.loss != :everything }

  claim if result.loss == :everything {
    result.diary.tonight == Night { twigs: first_twigs } and result.diary.phase == :dusk
  } else {
    result.diary.tonight == tonight and (result.loss == :nothing) == (result.diary.phase == phase)
  }

  nights = past.map(night => night else damaged_night)
  if tonight is some(night) {
    // If the time of day is lost, it's the earliest that fits tonight's insects.
    earliest = if night.strikes.is_empty() { Phase.dusk } else { Phase.night }
    time = if phase is some(read) and read != :dusk { read } else { earliest }
    if time == :dusk or night.twigs.hub() is not none {
      loss = if time == phase { Loss.nothing } else { Loss.time_of_day }
      return Reading { diary: Diary { past: nights, tonight: night, phase: time }, loss }
    }
  }

  diary = Diary { past: nights, tonight: Night { twigs: first_twigs }, phase: :dusk }
  Reading { diary, loss: :everything }
}

// The nights that have reached their dawn, oldest first. A removed one still has its place.
pub fn Diary.kept(self) -> List<Entry> {
  if @phase == :dawn { @past + [Entry.whole(@tonight)] } else { @past }
}

// What she'll remember as the next evening begins. It doesn't copy the nights that she'll forget.
pub fn Diary.next_memory(self) -> Memory {
  recall(@past[max(@past.size - nights_remembered, 0)..] + [Entry.whole(@tonight)])
}

// A night that's kept, with the memory that its web was spun from.
pub data Keepsake { key number: Int, entry: Entry, memory: Memory }

pub fn dawn_numbers(nights: [Entry]) -> List<Int> {
  // Each night that hasn't been removed is there, in order and under its own number.
  claim result.size == count_dawns(nights)
  claim every i in 1..result.size { result[i - 1] < result[i] }
  claim every number in result {
    1 <= number <= nights.size and nights[number - 1] is not :removed(_, _)
  }

  var numbers = List<Int>()
  for i, entry in nights {
    if not entry.is_removed() { numbers.push(i + 1) }
  }

  numbers
}

// Recalling takes a while in a long collection, so the page only asks for the dawns that it shows.
pub fn keepsake_of(nights: [Entry], number: Int) -> Keepsake {
  require 1 <= number <= nights.size and not nights[number - 1].is_removed()
  claim result.number == number and is_kept_in(result, nights)

  Keepsake { number, entry: nights[number - 1], memory: recall(nights[..number - 1]) }
}

// Only the nights before it go into a web, so no later one can change it.
spec fn is_kept_in(keepsake: Keepsake, nights: [Entry]) -> Bool {
  1 <= keepsake.number <= nights.size
    and keepsake.entry == nights[keepsake.number - 1]
    and keepsake.entry is not :removed(_, _)
    and keepsake.memory == recall(nights[..keepsake.number - 1])
}

pub fn count_dawns(nights: [Entry]) -> Int { nights.count(night => not night.is_removed()) }

// It's false, and removes nothing, if that dawn is still in the window or is no longer here.
pub fn Diary.remove(edit self, dawn: Keepsake) -> Bool {
  spec before = old @past
  claim result == is_kept_in(dawn, before)
  claim identical(self, Diary { ..old self, past: @past }) and @past.size == before.size

  // Just that dawn goes. A removed entry has no room for twigs or strikes.
  claim every i, night in @past {
    if result and i + 1 == dawn.number { night is :removed(_, _) } else { night == before[i] }
  }

  // Every other web is spun from the same memory as it was, and so is tonight's.
  claim every count in 0..=before.size { recall(@past[..count]) == recall(before[..count]) }

  if not 1 <= dawn.number <= @past.size or dawn.entry.is_removed() { return false }
  index = dawn.number - 1
  if @past[index] != dawn.entry or recall(@past[..index]) != dawn.memory { return false }
  @past[index] = removed_night(dawn.entry.traces())
  true
}

// Each of these does nothing at the wrong time of day, so a second press is harmless.
pub fn Diary.set_twigs(edit self, twigs: Twigs) {
  claim @kept() == old @kept()
  claim if old @phase == :dusk { @tonight.twigs == twigs } else { identical(self, old self) }
  claim @phase == old @phase

  if @phase == :dusk { @tonight.twigs = twigs }
}

pub fn Diary.begin_night(edit self) {
  claim @kept() == old @kept()
  spec can_begin = old @phase == :dusk and (old @tonight).twigs.hub() is not none

  // Each night that she begins is one of mending, and one that has already begun keeps its rules.
  claim if can_begin {
    @phase == :night
      and @past == old @past
      and @tonight == Night { ..old @tonight, rules: :mending }
  } else {
    identical(self, old self)
  }

  if @phase != :dusk or @tonight.twigs.hub() is none { return }
  @tonight.rules = latest_rules
  @phase = :night
}

pub fn Diary.record(edit self, strike: Strike) {
  claim @kept() == old @kept()

  // A strike changes nothing that tonight's web was spun from.
  claim @past == old @past and @tonight.twigs == old @tonight.twigs and @phase == old @phase
  claim @tonight.rules == old @tonight.rules
  spec earlier = old @tonight.strikes
  claim @tonight.strikes
    == if @phase == :night and earlier.size < 5 { earlier + [strike] } else { earlier }

  if @phase == :night and @tonight.strikes.size < insects_a_night { @tonight.strikes.push(strike) }
}

pub fn Diary.end_night(edit self) {
  claim @kept()
    == if old @phase == :night { old @kept() + [Entry.whole(old @tonight)] } else { old @kept() }
  claim identical(self, Diary { ..old self, phase: @phase })
  claim @phase == if old @phase == :night { Phase.dawn } else { old @phase }

  if @phase == :night { @phase = :dawn }
}

pub fn Diary.begin_evening(edit self) {
  claim @kept() == old @kept()
  claim if old @phase == :dawn {
    @phase == :dusk and @tonight.twigs == old @tonight.twigs
  } else {
    identical(self, old self)
  }

  if @phase != :dawn { return }
  @past.push(:whole(@tonight))
  @tonight.strikes.clear()
  @phase = :dusk
}
