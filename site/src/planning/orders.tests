import json
import test_tabs { BrowserTab, css, wait }
import ../opening { open_with }
import ../rules/small_mine { bolter, miner, north, north_road, rig, sheet_of, south, with_width }

with test_tabs

fn move_up(tab: BrowserTab, job: Str) {
  tab.press_in("Move {job}", "space")
  tab.press("up")
  tab.press("space")
  wait(1s)
}

test "moving a job up gives it the narrow passage first" {
  tab = open_with(sheet_of([(miner, north), (bolter, south)]))
  expect tab.texts(css(".what"))
    == ["Cut North Miner, 06:15–07:15", "Secure South Bolter, 06:18–06:58"]
  move_up(tab, "Secure South")
  expect tab.texts(css(".what"))
    == ["Secure South Bolter, 06:08–06:48", "Cut North Miner, 06:19–07:19"]
}

test "a job can't be moved ahead of its turn in the cycle" {
  tab = open_with(sheet_of([(bolter, south), (rig, south), (miner, south)]))
  move_up(tab, "Cut South")
  expect tab.is_visible(
    "That order wouldn't work. South needs its conveyor and air extended first."
  )
  expect tab.texts(css(".what strong")) == ["Secure South", "Extend South", "Cut South"]
}

test "canceling a job takes the heading's later jobs too, and says so" {
  tab = open_with(sheet_of([(miner, north), (bolter, south), (bolter, north)]))
  tab.click("Cancel Cut North")
  expect tab.is_visible("Also canceled 1 later job at North.")
  expect tab.texts(css(".what")) == ["Secure South Bolter, 06:08–06:48"]
  tab.click("Clear the plan")
  expect tab.count(css(".what")) == 0 and tab.is_disabled("Clear the plan")
}

test "a job that can no longer be done is flagged, and adds no tons" {
  var sheet = sheet_of([(miner, north)])
  sheet.mine = with_width(sheet.mine, north_road, :closed)
  tab = open_with(sheet)
  expect tab.texts(css(".what")) == ["Cut North Not planned: Miner has no open route to North."]
  expect tab.is_visible(
    "Left out of the figures: 1 job that can no longer be done. See Planned jobs."
  )
  expect tab.texts(css(".figures .main dd")) == ["0 t"]
}

test "a planned journey can be watched again" {
  tab = open_with(sheet_of([(miner, north), (bolter, south)]))
  tab.click("Watch Secure South")
  wait(3s)
  expect tab.texts(css(".clock")) == ["06:18"]
}

test "a tab that hasn't heard of a change doesn't cancel or move another job by mistake" {
  tab = open_with(sheet_of([(miner, north), (bolter, south)]))
  newer = sheet_of([(bolter, south), (miner, north)])
  tab.store(:local, "worksheet", json.encode(newer), is_heard: false)
  if each(true, false) { tab.click("Cancel Cut North") } else { move_up(tab, "Secure South") }
  expect tab.texts(css(".what strong")) == ["Secure South", "Cut North"]
}
