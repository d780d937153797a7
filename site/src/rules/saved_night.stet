// How a night is written in a save or a backup, where all three kinds have the same fields.
import json { Json }
import ./entries { Entry, Night, Rules, Traces, insects_a_night }
import ./insects { Strike }
import ./twigs { Twigs }

// parts.stet relies on `twigs` being the first field, and `strikes` the last. A text whose marks
// contradict what it holds can't be read.
pub data SavedNight {
  twigs: Twigs,
  is_damaged: Bool = false,
  rules: Rules = :original,
  removed: Traces? = none,
  strikes: List<Strike> = [],
}
  where strikes.size <= insects_a_night
    and (not is_damaged or strikes.is_empty())
    and (removed is none or (not is_damaged and twigs.tips.is_empty() and strikes.is_empty()))

pub SavedNight is Json

pub fn SavedNight.of(entry: Entry) -> SavedNight {
  match entry {
    :whole(night) => SavedNight { twigs: night.twigs, rules: night.rules, strikes: night.strikes }
    :damaged(twigs, rules) => SavedNight { twigs, is_damaged: true, rules }
    :removed(traces, rules) => SavedNight { twigs: Twigs { tips: [] }, rules, removed: traces }
  }
}

pub fn SavedNight.entry(take self) -> Entry {
  SavedNight { twigs, is_damaged, rules, removed, strikes } = take self
  if removed is some(traces) { return :removed(traces, rules) }
  if is_damaged { :damaged(twigs, rules) } else { :whole(Night { twigs, rules, strikes }) }
}

// It moves each night's twigs and strikes, where `map` would copy them.
pub fn entries_from(take saved: List<SavedNight>) -> List<Entry> {
  claim result == saved.map(night => (copy night).entry())

  var past = List<Entry>()
  for night in take saved { past.push(night.entry()) }
  past
}

pub fn read_entry(text: Str) -> Entry? { json.try_decode<SavedNight>(text)?.entry() }
