import test_tabs { css, wait }
import ../rules/example
import ../rules/worksheet { Worksheet }
import ../testing/bent_mine { interrupted_hour }
import ../testing/large_mine { large_sheet }
import ../testing/opening { open_with }
import ../testing/reading { listed_titles, tons }
import ../testing/saves { save_in_unheard_tab }
import ../testing/small_mine { bolter, miner, north, rig, sheet_of, south }

with test_tabs

fn tons_in(text: Str) -> Int {
  text.replace(",", "").replace(" t", "").to_int() else panic("it's a weight")
}

test "each choice shows its journey, its times and what the shift would come to" {
  tab = open_with(sheet_of([], minutes: 60))
  expect tab.texts(css(".choices td")) == [
    "Cut North Miner, 150 m", "06:15–07:15", "225 t", "225 t best", "75 t", "Send",
    "Secure South Bolter, 200 m", "06:08–06:48", "–", "205 t −20 t", "95 t", "Send",
  ]
}

test "sending a choice plans it, and what's left is compared again" {
  tab = open_with(sheet_of([], minutes: 60))
  tab.click("Secure South with Bolter")
  expect tab.texts(css(".choices .job")) == ["Cut North Miner, 150 m", "Extend South Rig, 200 m"]

  // If the rig takes the main road next, the miner starts two minutes later still.
  expect tab.texts(css(".choices .total")) == ["205 t best", "195 t −10 t"]
}

test "of two choices with the same tons, only the one that starts first is marked as best" {
  var sheet = sheet_of([])
  sheet.mine.remove_machine(rig)
  tab = open_with(sheet)
  expect tab.texts(css(".choices .job strong")) == ["Secure South", "Cut North"]
  expect tab.texts(css(".choices .total")) == ["300 t best", "300 t same"]
}

test "a double click sends one machine" {
  tab = open_with(sheet_of([]))
  tab.double_click("Cut North with Miner")
  tab.click("Undo")
  expect tab.is_disabled("Undo")
}

test "planning the rest fills the shift, as one step of Undo" {
  tab = open_with(sheet_of([], minutes: 60))
  tab.click("Plan the rest")
  wait(1s)
  expect tab.is_visible("Added 2 jobs, for 225 t in all.")
  expect tab.is_visible("No other job can start in this shift.")
    and tab.is_disabled("Plan the rest")
  tab.click("Undo")
  expect tons(tab) == "0 t" and tab.is_disabled("Undo")
}

test "planning the rest gives way if the plan is changed meanwhile" {
  tab = open_with(sheet_of([(miner, north)]))
  tab.click("Plan the rest")
  tab.click("Send Bolter to South")
  wait(1s)
  expect tab.is_visible("Planning stopped, because the plan was changed.")
  expect tons(tab) == "300 t"
}

test "planning the rest gives way to a change in another tab that hasn't been heard" {
  tab = open_with(sheet_of([(miner, north)]))
  tab.click("Plan the rest")
  save_in_unheard_tab(tab, sheet_of([(bolter, south)]))
  wait(1s)
  expect tab.is_visible("Planning stopped, because the plan was changed.")
  expect listed_titles(tab) == ["Secure South"]
}

test "planning the rest can be stopped, and then adds nothing" {
  tab = open_with(sheet_of([]))
  tab.click("Plan the rest")
  tab.click("Stop planning (1)")
  wait(1s)
  expect tab.is_disabled("Undo") and tab.is_enabled("Plan the rest")
}

test "an empty mine says what's missing" {
  tab = open_with(example.blank())
  expect tab.is_visible(
    "Add headings and machines under Mine, and their jobs will be compared here."
  )
}

test "pointing at a choice shows its route and its bars, without planning it" {
  tab = open_with(sheet_of([]))
  tab.hover(css(".choices strong", text: "Secure South"))
  expect tab.count(css(".route line")) == 2
    and tab.attribute(css(".route line:last-child"), "y2") == "500"
  expect tab.name_of(css(".preview[data-look=job]")) == "Bolter: Secure South, 06:08–06:48"

  tab.hover(css("h1"))
  expect tab.count(css(".route, .preview")) == 0 and tab.is_disabled("Undo")
}

test "a large mine is compared, and planned for at least the best forecast" {
  set_time_limit(120s)
  tab = open_with(large_sheet(240))
  wait(1s)
  promised = tons_in(tab.texts(css(".choices .total strong"))[0])
  tab.click("Plan the rest")
  expect test_tabs.becomes_true(60s, () => tab.is_enabled("Undo"))
  expect tons_in(tons(tab)) >= promised > 0
}

test "the cards, the choices and Plan the rest all allow for stops" {
  tab = open_with(Worksheet { ..interrupted_hour(), orders: [] })
  wait(1s)
  expect tab.texts(css("[aria-label='Send Miner to W1']")) == ["Miner 06:30"]
  expect tab.texts(css(".choices tbody tr:first-child td"))[..4]
    == ["Cut W1 Miner, 250 m", "06:30–08:00", "75 t", "75 t best"]
  tab.click("Plan the rest")
  expect test_tabs.becomes_true(60s, () => tons(tab) == "75 t")
}
