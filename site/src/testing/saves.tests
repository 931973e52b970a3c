// What the browser has saved, and the changes that are made to it behind a page's back.
import json
import test_tabs { BrowserTab }
import ../rules/worksheet { Worksheet }

pub fn stored(tab: BrowserTab) -> Text? { tab.stored(:local, "worksheet") }

pub fn save_in_other_tab(tab: BrowserTab, sheet: Worksheet) {
  tab.store(:local, "worksheet", json.encode(sheet))
}

// The page isn't told of this, or of the next, and only finds out if it looks.
pub fn save_in_unheard_tab(tab: BrowserTab, sheet: Worksheet) {
  tab.store(:local, "worksheet", json.encode(sheet), is_heard: false)
}

pub fn clear_unheard(tab: BrowserTab) { tab.store(:local, "worksheet", none, is_heard: false) }
