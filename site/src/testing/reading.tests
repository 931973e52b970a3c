// Reads back what the page shows. Only those that say so leave the screen that's open.
import test_tabs { BrowserTab, css }

// The rows of Planned jobs, as in "Cut North Miner, 06:15–07:15".
pub fn listed(tab: BrowserTab) -> List<Text> { tab.texts(css(".what")) }

// The start of each row, as in "Cut North".
pub fn listed_titles(tab: BrowserTab) -> List<Text> { tab.texts(css(".what strong")) }

// The rest of each row, as in "Miner, 06:15–07:15".
pub fn listed_times(tab: BrowserTab) -> List<Text> { tab.texts(css(".what small")) }

// The shift's tons, and then what's left to cut, to secure and to extend.
pub fn figures(tab: BrowserTab) -> List<Text> { tab.texts(css(".figures dd")) }

pub fn tons(tab: BrowserTab) -> Text {
  [only] = tab.texts(css(".figures .main dd")) else panic("the screen gives the shift's tons once")
  only
}

// The headings whose rows on the handover say that they have no way in.
pub fn marked_with_no_way_in(tab: BrowserTab) -> List<Text> {
  names = tab.texts(css(".faces td:first-child"))
  rows = tab.texts(css(".faces tbody tr"))
  var found = List<Text>()
  for at, row in rows {
    if row.contains("No way in") { found.push(names[at]) }
  }

  found
}

// Goes from Mine to Plan to read something, as in `on_plan(tab, tons)`, and comes back.
pub fn on_plan<T: Owned>(tab: BrowserTab, read_screen: fn(BrowserTab) -> T) -> T {
  tab.click("Plan")
  shown = read_screen(tab)
  tab.click("Mine")
  shown
}

// Goes from Plan to Handover to read a run sheet, of which the first is number 1, and comes back.
pub fn run_sheet(tab: BrowserTab, number: Int) -> List<Text> {
  tab.click("Handover")
  lines = tab.texts(css(".run-sheet:nth-child({number}) :is(li, p)"))
  tab.click("Plan")
  lines
}
