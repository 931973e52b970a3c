import test_tabs { BrowserTab, css, open_tab }
import ./rules/example
import ./rules/mine { MachineId, Place }
import ./testing/bent_mine { bent_mine, corner, crossing, east_road, interrupted_hour }
import ./testing/building { down }
import ./testing/gestures { order_move, upload }
import ./testing/opening { open_saved, open_with }
import ./testing/reading { listed, listed_titles, tons }
import ./testing/saves { save_in_unheard_tab, stored }
import ./testing/small_mine { miner, north, sheet_of }

with test_tabs

test "a plan that's saved to a file opens in another browser" {
  tab = open_with(sheet_of([(miner, north)]))
  tab.click("Save to a file")
  saved = tab.downloads()[0]
  expect saved.name == "shift-0600.json"

  other = open_tab("/", browser: "office")
  upload(other, saved.body)
  other.click("Replace")
  expect listed(other) == ["Cut North Miner, 06:15–07:15"]
}

test "a passing bay is saved in a file" {
  var mine = bent_mine()
  mine.set_place(corner, Place { ..mine.places[corner], is_bay: true })
  tab = open_with(crossing(mine))
  tab.click("Save to a file")
  other = open_tab("/", browser: "office")
  upload(other, tab.downloads()[0].body)
  other.click("Replace")
  expect listed(other)[1] == "Secure E1 Bolter, 06:25–06:55"
}

test "stops and closures are saved in a file, which loses only those for things that it lacks" {
  var sheet = interrupted_hour()
  sheet.downtime.push(down(:passage(east_road), 300, 60))
  kept = json.encode(sheet)
  sheet.downtime.push(down(:machine(MachineId(9)), 0, 60))
  tab = open_with(sheet)
  tab.click("Save to a file")
  other = open_tab("/", browser: "office")
  upload(other, tab.downloads()[0].body)
  other.click("Replace")
  expect listed(other) == ["Cut W1 Miner, 06:30–08:00"]
  expect stored(other) == kept
}

test "a file gives a move's junction as its heading, with a flag, and is read back that way" {
  set_time_limit(120s)
  tab = open_tab("/")
  jobs = listed(tab)
  order_move(tab, "Miner 1", "Workshop")
  tab.click("Save to a file")
  saved = tab.downloads()[0].body
  expect saved.contains(
    `{"machine":3,"heading":9,"is_move":false},{"machine":0,"heading":0,"is_move":true}]`
  )

  other = open_tab("/", browser: "office")
  upload(other, saved)
  other.click("Replace")
  expect jobs.size == 4 and listed(other) == jobs + ["Move to Workshop Miner 1, 07:30–08:00"]
}

test "a save from before there were bays, stops or moves opens with its jobs, and none of those" {
  (field, when_unused) = each(("is_bay", "false"), ("downtime", "[]"), ("is_move", "false"))
  today = json.encode(crossing(bent_mine()))
  expect today.contains(
    `"orders":[{"machine":1,"heading":4,"is_move":false},{"machine":2,"heading":6,"is_move":false}]`
  )
  text = today.replace(",\"{field}\":{when_unused}", "")
  expect text != today and not text.contains(field)

  tab = open_saved(each(text, as_first_version(text)))
  expect tab.texts(css(".room")) == ["bend"]
  expect listed(tab) == ["Cut W1 Miner, 06:25–07:25", "Secure E1 Bolter, 06:45–07:15"]
}

test "a file that isn't a valid plan changes nothing" {
  tab = open_with(sheet_of([]))
  upload(tab, each("tons", json.encode(sheet_of([])).replace(`"speed":10`, `"speed":0`)).bytes)
  expect tab.is_visible("That isn't a plan that was saved from this page.")
    and tab.is_disabled("Undo")
}

fn as_first_version(text: Str) -> Text {
  expect text.contains(`"stet_version":2,`)
  text.replace(`"stet_version":2,`, "")
}

// The example's file, with one thing in it changed by hand.
fn edited_example(from: Str, to: Str) -> Text {
  text = json.encode(example.panel())
  expect text.contains(from)
  text.replace(from, to)
}

test "a file with a name or a passage that a run sheet couldn't tell apart is refused" {
  (from, to, fault) = each(
    ("East 1", "North 1", "Two things in it are called North 1."),
    ("Miner 2", "miner 1", "Two things in it are called miner 1."),
    ("Rig 1", "Workshop", "Two things in it are called Workshop."),
    ("East 1", " ", "A place or a machine in it has no name."),
    (`"a":4,"b":5`, `"a":4,"b":2`, "Two of its passages join the same two places."),
  )

  tab = open_with(sheet_of([]))
  text = edited_example(from, to)
  for contents in [text, as_first_version(text)] {
    tab.reload()
    upload(tab, contents.bytes)
    expect tab.is_visible("That plan can't be opened. {fault}")
    expect not tab.is_visible("Open this plan?") and tab.is_disabled("Undo")
  }
}

test "a file from before the names were checked still opens" {
  tab = open_with(sheet_of([]))
  upload(tab, as_first_version(edited_example("East 1", "East 9")).bytes)
  expect tab.is_visible("Open this plan?")
  tab.click("Replace")
  expect listed(tab)[1] == "Cut East 9 Miner 2, 06:22–08:02"
}

test "a browser that had already saved such a file keeps its plan, with the names told apart" {
  tab = open_saved(as_first_version(edited_example("East 1", "North 1")))
  expect listed(tab)[..2]
    == ["Cut North 1 Miner 1, 06:20–07:30", "Cut North 1 (2) Miner 2, 06:22–08:02"]
}

test "a file's orders for a machine that it doesn't have are dropped" {
  tab = open_with(sheet_of([]))
  upload(tab, json.encode(sheet_of([(MachineId(9), north), (miner, north)])).bytes)
  tab.click("Replace")
  expect listed(tab) == ["Cut North Miner, 06:15–07:15"] and tab.count(css(".alert")) == 0
}

test "a page that's behind another tab doesn't replace a plan that it never showed" {
  tab = open_with(sheet_of([]))
  save_in_unheard_tab(tab, sheet_of([(miner, north)]))
  tab.click("New")
  tab.click("An empty mine")
  tab.click("Replace")
  expect listed_titles(tab) == ["Cut North"]
}

test "the example can be loaded again" {
  tab = open_with(sheet_of([]))
  tab.click("New")
  tab.click("The example")
  tab.click("Replace")
  expect tons(tab) == "1,100 t"
}

test "starting an empty mine asks first, opens the editor, and can be undone" {
  tab = open_with(sheet_of([]))
  tab.click("New")
  tab.click("An empty mine")
  tab.click("Cancel")
  expect tab.is_disabled("Undo")

  tab.click("New")
  tab.click("An empty mine")
  tab.click("Replace")
  expect tab.is_visible("Tunnel layout") and tab.texts(css(".place .name")) == ["Workshop"]
  tab.click("Undo")
  expect tab.count(css(".place")) == 4
}
