// The save in the browser's storage. saving.stet decides when it's read and written.
import json
import storage
import ../rules/diary { Diary, Reading }
import ../rules/reading { read_damaged }

pub const save_key = "window-spider"

// The slot does the writing, and puts a save that isn't whole aside before it overwrites it. It
// isn't asked what's saved, since after a failed write it holds that value and stops following
// other tabs.
live slot = storage.slot(save_key, Diary(), shows_notice: false)

// The browser's text, and what could be read of it.
pub data Save { text: Text?, reading: Reading, state: SaveState }
pub type SaveState = missing | whole | damaged | unreadable

// The save as this tab last wrote it, or last took it up.
pub var known = read_save(stored_text(), Diary())

// It's none unless another tab has saved since.
pub fn read_newer() -> Save? {
  text = stored_text()
  if text == @known.text { none } else { read_save(text, @known.reading.diary) }
}

pub fn take_up(newer: Save) { @known = newer }

// Whether a reload would now show this diary. A newer save is never overwritten.
pub fn save(diary: Diary) -> Bool {
  if stored_text() != @known.text { return false }
  write(diary)

  // The slot skips a value that it already holds, even over a damaged save, where it holds the last
  // whole diary or else a new one. So a restore or "Start over" can leave the save damaged, though
  // no write has failed. Writing what could be read of that save loses no night, and gives the slot
  // another value to hold, so the diary isn't skipped again.
  if @slot.is_unreadable and not @slot.has_failed {
    write(@known.reading.diary)
    write(diary)
  }

  @known.reading.diary == diary
}

// The text only changes if the slot neither failed nor skipped the write.
fn write(diary: Diary) {
  @slot.set(diary)
  text = stored_text()
  if text != @known.text {
    @known = Save { text, reading: Reading { diary }, state: :whole }
  }
}

// When the slot overwrites an older release's save, it keeps a copy, which the page never reads.
pub fn erase_replaced_save() {
  claim before Storage.set(_, key, text) { key == "window-spider.replaced" and text is none }

  _ = Storage.set(:local, "{save_key}.replaced", none)
}

fn stored_text() -> Text? { Storage.get(:local, save_key) }

// `fallback` stands in for a save whose nights can't be told apart.
fn read_save(found: Text?, fallback: Diary) -> Save {
  text = found else return Save { text: none, reading: Reading { diary: Diary() }, state: :missing }
  if json.try_decode<Diary>(text) is some(diary) {
    return Save { text, reading: Reading { diary }, state: :whole }
  }

  match read_damaged(text) {
    some(reading) => Save { text, reading, state: :damaged }
    none => Save { text, reading: Reading { diary: fallback }, state: :unreadable }
  }
}
