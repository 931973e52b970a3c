import test_tabs { BrowserTab, css, wait }
import ../testing/building { followed_by, move, with_width }
import ../testing/gestures { reorder_up }
import ../testing/opening { open_with }
import ../testing/reading { listed, listed_times, listed_titles, tons }
import ../testing/saves { save_in_unheard_tab }
import ../testing/small_mine {
  bolter, fork, main_road, miner, north, north_road, rig, sheet_of, shop, south,
}

with test_tabs

test "moving a job up gives it the narrow passage first" {
  tab = open_with(sheet_of([(miner, north), (bolter, south)]))
  expect listed(tab) == ["Cut North Miner, 06:15–07:15", "Secure South Bolter, 06:18–06:58"]
  reorder_up(tab, "Secure South")
  expect listed(tab) == ["Secure South Bolter, 06:08–06:48", "Cut North Miner, 06:19–07:19"]
}

test "a job can't be moved ahead of its turn in the cycle" {
  tab = open_with(sheet_of([(bolter, south), (rig, south), (miner, south)]))
  reorder_up(tab, "Cut South")
  expect tab.is_visible(
    "That order wouldn't work. South needs its conveyor and air extended first."
  )
  expect listed_titles(tab) == ["Secure South", "Extend South", "Cut South"]
}

test "canceling a job takes the heading's later jobs too, and says so" {
  tab = open_with(sheet_of([(miner, north), (bolter, south), (bolter, north)]))
  tab.click("Cancel Cut North")
  expect tab.is_visible("Also canceled 1 later job at North.")
  expect listed(tab) == ["Secure South Bolter, 06:08–06:48"]
  tab.click("Clear the plan")
  expect listed(tab).is_empty() and tab.is_disabled("Clear the plan")
}

test "a job that can no longer be done is flagged, and adds no tons" {
  var sheet = sheet_of([(miner, north)])
  sheet.mine = with_width(sheet.mine, north_road, :closed)
  tab = open_with(sheet)
  expect listed(tab) == ["Cut North Not planned: Miner has no open route to North."]
  expect tab.is_visible(
    "Left out of the figures: 1 job that can no longer be done. See Planned jobs."
  )
  expect tons(tab) == "0 t"
}

test "a planned journey can be watched again" {
  tab = open_with(sheet_of([(miner, north), (bolter, south)]))
  tab.click("Watch Secure South")
  wait(3s)
  expect tab.texts(css(".clock")) == ["06:18"]
}

test "a tab that hasn't heard of a change doesn't cancel or move another job by mistake" {
  tab = open_with(sheet_of([(miner, north), (bolter, south)]))
  newer = sheet_of([(bolter, south), (miner, north)])
  save_in_unheard_tab(tab, newer)
  if each(true, false) { tab.click("Cancel Cut North") } else { reorder_up(tab, "Secure South") }
  expect listed_titles(tab) == ["Secure South", "Cut North"]
}

test "a move is listed from when it sets off, and can be watched, canceled and brought back" {
  tab = open_with(followed_by(sheet_of([(miner, north)]), [move(bolter, fork), move(rig, fork)]))
  expected: List<Text> = [
    "Cut North Miner, 06:15–07:15",
    "Move to Fork Bolter, 06:10–06:14",
    "Move to Fork Rig, 06:14–06:16",
  ]

  expect listed(tab) == expected
  tab.click("Watch Move to Fork, Bolter")
  expect tab.texts(css(".clock")) == ["06:10"]
  wait(3s)
  expect tab.texts(css(".clock")) == ["06:14"]

  tab.click("Cancel Move to Fork, Bolter")
  expect listed(tab) == [expected[0], "Move to Fork Rig, 06:10–06:12"]
  tab.click("Undo")
  expect listed(tab) == expected
}

test "a move that's moved up keeps the focus, and isn't put where it couldn't be made" {
  tab = open_with(followed_by(sheet_of([]), [move(miner, fork), move(rig, fork), move(rig, shop)]))
  reorder_up(tab, "Move to Fork, Rig")
  expected: List<Text> = ["Rig, 06:00–06:02", "Miner, 06:02–06:12", "Rig, 06:12–06:14"]
  expect listed_times(tab) == expected and tab.is_focused("Move Move to Fork, Rig")
  reorder_up(tab, "Move to Shop, Rig")
  reorder_up(tab, "Move to Shop, Rig")
  expect tab.is_visible("That order wouldn't work. Rig would already be at Shop.")
  expect listed_titles(tab) == ["Move to Fork", "Move to Shop", "Move to Fork"]
}

test "a move that can no longer be made is flagged, and counted apart from the jobs" {
  var sheet = followed_by(sheet_of([(miner, north)]), [move(rig, fork), move(bolter, shop)])
  sheet.mine = with_width(sheet.mine, main_road, :closed)
  tab = open_with(sheet)
  expect listed(tab)[1..] == [
    "Move to Fork Not planned: Rig has no open route to Fork.",
    "Move to Shop Not planned: Bolter would already be at Shop.",
  ]
  expect tab.is_visible(
    "Left out of the figures: 1 job and 2 moves that can no longer be done. See Planned jobs."
  )
  tab.click("Cancel Cut North")
  expect tab.is_visible(
    "Left out of the figures: 2 moves that can no longer be done. See Planned jobs."
  )
}
