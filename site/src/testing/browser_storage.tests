// Reads and writes the browser's storage, behind the page's back.
import test_tabs { BrowserTab }

// It isn't taken from stored.stet, since a change to it there would lose everyone's nights.
pub const storage_key = "window-spider"

pub fn saved(tab: BrowserTab) -> Text { tab.stored(:local, storage_key) else "" }

// The copy of a damaged save. Each one after the first has a suffix.
pub fn put_aside(tab: BrowserTab, suffix: Str = "") -> Text? {
  tab.stored(:local, "{storage_key}.unread{suffix}")
}

// Saves as another tab would. A tab that's frozen, or in the back/forward cache, doesn't hear.
pub fn store_save(tab: BrowserTab, save: Str, is_heard: Bool = true) {
  tab.store(:local, storage_key, save, is_heard: is_heard)
}
