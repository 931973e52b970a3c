// Opens the page on a worksheet of the test's own.
import json
import test_tabs { BrowserTab, open_tab, role }
import ../rules/worksheet { Worksheet }

// The text needn't be a worksheet that this version would write.
pub fn open_saved(text: Str) -> BrowserTab {
  tab = open_tab("/")
  tab.store(:local, "worksheet", text)
  tab.reload()
  tab
}

pub fn open_with(sheet: Worksheet) -> BrowserTab { open_saved(json.encode(sheet)) }

pub fn open_setup(sheet: Worksheet) -> BrowserTab {
  tab = open_with(sheet)
  tab.click("Mine")
  tab
}
