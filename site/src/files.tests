import test_tabs { BrowserTab, css, open_tab }
import ./opening { open_with }
import ./rules/small_mine { miner, north, sheet_of }

with test_tabs

fn open_plan(tab: BrowserTab, contents: [u8]) {
  tab.add_file("plan.json", "application/json", contents)
  tab.type(css("input[type=file]"), "plan.json")
}

test "a plan that's saved to a file opens in another browser" {
  tab = open_with(sheet_of([(miner, north)]))
  tab.click("Save to a file")
  saved = tab.downloads()[0]
  expect saved.name == "shift-0600.json"

  other = open_tab("/", browser: "office")
  open_plan(other, saved.body)
  other.click("Replace")
  expect other.texts(css(".what")) == ["Cut North Miner, 06:15–07:15"]
}

test "a file that isn't a valid plan changes nothing" {
  tab = open_with(sheet_of([]))
  open_plan(tab, each("tons", json.encode(sheet_of([])).replace(`"speed":10`, `"speed":0`)).bytes)
  expect tab.is_visible("That isn't a plan that was saved from this page.")
    and tab.is_disabled("Undo")
}

test "starting an empty mine asks first, opens the editor, and can be undone" {
  tab = open_with(sheet_of([]))
  tab.click("New")
  tab.click("An empty mine")
  tab.click("Cancel")
  expect tab.is_disabled("Undo")

  tab.click("New")
  tab.click("An empty mine")
  tab.click("Replace")
  expect tab.is_visible("Tunnel layout") and tab.texts(css(".place .name")) == ["Workshop"]
  tab.click("Undo")
  expect tab.count(css(".place")) == 4
}
