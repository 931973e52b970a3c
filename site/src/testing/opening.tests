// Opens the page on a worksheet of the test's own.
import json
import test_tabs { BrowserTab, open_tab, role }
import ../rules/worksheet { Worksheet }

pub fn open_with(sheet: Worksheet) -> BrowserTab {
  tab = open_tab("/")
  tab.store(:local, "worksheet", json.encode(sheet))
  tab.reload()
  tab
}

pub fn open_setup(sheet: Worksheet) -> BrowserTab {
  tab = open_with(sheet)
  tab.click("Mine")
  tab
}
