import test_tabs { BrowserTab, becomes_true, css, open_tab, role, wait }
import ../rules/example
import ../testing/bent_mine { bent_sheet, w1 }
import ../testing/building { followed_by, move }
import ../testing/gestures { add_stop, order_move, reorder_up, set_width, start_next_shift, upload }
import ../testing/opening { open_with }
import ../testing/reading { listed, run_sheet, tons }
import ../testing/saves { save_in_other_tab, save_in_unheard_tab }
import ../testing/small_mine { fork, miner, north, rig, sheet_of }

with test_tabs

fn open_cleared() -> BrowserTab {
  tab = open_tab("/")
  tab.click("Clear the plan")
  tab
}

test "a move goes after the example's jobs, is saved, and leaves its machine for the next shift" {
  set_time_limit(5m)
  tab = open_tab("/")
  (jobs, cards) = (listed(tab), tab.texts(css(".stage h3, .stage .count")))
  order_move(tab, "Miner 1", "Workshop")
  expect listed(tab) == jobs + ["Move to Workshop Miner 1, 07:30–08:00"]
  expect tons(tab) == "1,100 t" and tab.texts(css(".stage h3, .stage .count")) == cards
  expect run_sheet(tab, 1)[2..] == [
    "06:20–07:30 Cut North 1",
    "07:30–07:37 Drive from North 1 to North split narrow",
    "07:37–07:50 Drive from North split to Belt tip narrow",
    "07:50–08:00 Drive from Belt tip to Workshop",
    "Ends the shift at Workshop.",
  ]

  tab.reload()
  expect listed(tab) == jobs + ["Move to Workshop Miner 1, 07:30–08:00"]
  tab.click("Save to a file")
  other = open_tab("/", browser: "office")
  upload(other, tab.downloads()[0].body)
  other.click("Replace")
  expect listed(other) == listed(tab)

  tab.click("Handover")
  start_next_shift(tab)
  expect listed(tab).is_empty()
  order_move(tab, "Miner 1", "Belt tip")
  expect run_sheet(tab, 1)[0] == "14:00–14:10 Drive from Workshop to Belt tip"
}

test "a machine is serviced where it was moved to, and sets off from there" {
  set_time_limit(5m)
  tab = open_tab("/")
  order_move(tab, "Miner 1", "Workshop")
  add_stop(tab, "Miner 1", "08:00", "120", "Service")
  tab.click("Send Miner 1 to South 1")
  expect tons(tab) == "1,480 t"
    and run_sheet(tab, 1)[5..] == [
      "07:50–08:00 Drive from Belt tip to Workshop",
      "08:00–10:00 Stop at Workshop: Service",
      "10:00–10:10 Drive from Workshop to Belt tip",
      "10:10–10:23 Drive from Belt tip to South split narrow",
      "10:23–10:30 Drive from South split to South 1 narrow",
      "10:30–11:40 Cut South 1",
      "Ends the shift at South 1.",
    ]
}

test "a move outlasts the job before it, and waits for a stop" {
  set_time_limit(5m)
  tab = open_tab("/")
  order_move(tab, "Miner 1", "Workshop")
  tab.click("Cancel Cut North 1")
  expect listed(tab)[3..] == ["Move to Workshop Miner 1, 06:00–06:10"] and tons(tab) == "680 t"
  add_stop(tab, "All machines", "06:05", "30", "")
  expect listed(tab)[3..] == ["Move to Workshop Miner 1, 06:35–06:45"]
}

test "of two moves through one narrow passage, the one that's higher up goes first" {
  set_time_limit(5m)
  tab = open_cleared()
  order_move(tab, "Miner 1", "South bay")
  order_move(tab, "Bolter 1", "Workshop")
  expect listed(tab)
    == ["Move to South bay Miner 1, 06:00–06:30", "Move to Workshop Bolter 1, 06:13–06:27"]
  expect run_sheet(tab, 3)[0] == "06:00–06:13 Wait at South split for Miner 1"

  reorder_up(tab, "Move to Workshop, Bolter 1")
  expect listed(tab)
    == ["Move to Workshop Bolter 1, 06:00–06:14", "Move to South bay Miner 1, 06:08–06:38"]
}

test "a machine isn't moved to where it is, and a canceled move leaves another to that junction" {
  set_time_limit(5m)
  tab = open_cleared()
  order_move(tab, "Rig 1", "Workshop")
  expect tab.is_visible("Rig 1 would already be at Workshop.") and listed(tab).is_empty()
  order_move(tab, "Miner 1", "Workshop")
  order_move(tab, "Bolter 1", "Workshop")
  tab.click("Cancel Move to Workshop, Miner 1")
  expect listed(tab) == ["Move to Workshop Bolter 1, 06:00–06:14"]
}

test "a move is flagged while its way is closed, and goes with its machine" {
  set_time_limit(5m)
  tab = open_cleared()
  order_move(tab, "Miner 1", "Workshop")
  set_width(tab, "Workshop – Belt tip", "closed")
  tab.click("Plan")
  expect listed(tab) == ["Move to Workshop Not planned: Miner 1 has no open route to Workshop."]
  expect run_sheet(tab, 1) == ["Ends the shift at Belt tip."]

  tab.click("Undo")
  expect listed(tab) == ["Move to Workshop Miner 1, 06:00–06:10"]
  tab.click("Mine")
  tab.click("Remove Miner 1")
  tab.click("Plan")
  expect listed(tab).is_empty()
}

test "every junction is offered, but a bend or a late arrival is refused with the reason" {
  tab = open_with(bent_sheet([(miner, w1)], [], minutes: 60))
  expect tab.texts(css("[aria-label='Junction to move it to'] option"))
    == ["West", "Corner", "East"]
  order_move(tab, "Rig", "Corner")
  expect tab.is_visible("Corner is a bend, so Rig can't stay there.")
  order_move(tab, "Miner", "West")
  expect tab.is_visible("Miner couldn't reach West by the end of the shift.")
  expect tab.is_disabled("Undo")
}

test "a new move is played on the map, drawn on the timeline, and undone in one step" {
  tab = open_with(sheet_of([]))
  order_move(tab, "Miner", "Fork")
  wait(3s)
  expect tab.texts(css(".clock")) == ["06:10"]
  expect tab.attribute(css(".machine[data-stage=cut]"), "transform") == "translate(500 300)"
  expect tab.name_of(css(".track .bar")) == "Miner: Drive from Shop to Fork, 06:00–06:10"
  tab.click("Undo")
  expect listed(tab).is_empty() and tab.is_disabled("Undo")
}

test "the choices and the rest of the plan go on from a move, and add none" {
  tab = open_with(followed_by(sheet_of([], minutes: 60), [move(miner, fork)]))
  expect tab.texts(css(".choices .job")) == ["Cut North Miner, 50 m", "Secure South Bolter, 200 m"]
  tab.click("Plan the rest")
  wait(1s)
  expect listed(tab) == [
    "Move to Fork Miner, 06:00–06:10",
    "Cut North Miner, 06:15–07:15",
    "Secure South Bolter, 06:18–06:58",
  ]
}

test "the form orders what it shows, even after the machine that was picked has gone" {
  tab = open_with(sheet_of([]))
  tab.type("Machine to move", "Rig")
  tab.type("Junction to move it to", "Fork")
  var newer = sheet_of([])
  newer.mine.remove_machine(rig)
  save_in_other_tab(tab, newer)
  expect tab.value("Machine to move") == "{Int(miner)}"
  tab.click("Order the move")
  expect listed(tab) == ["Move to Fork Miner, 06:00–06:10"]
}

test "a move from a tab that hasn't yet heard of a change is turned down" {
  tab = open_with(sheet_of([]))
  save_in_unheard_tab(tab, sheet_of([(miner, north)]))
  order_move(tab, "Rig", "Fork")
  expect tab.is_visible("That wasn't done, because the plan was changed in another tab.")
  expect listed(tab) == ["Cut North Miner, 06:15–07:15"]
}

test "a mine with no machines has none to move" {
  expect not open_with(example.blank()).is_visible("Order the move")
}

test "a move doesn't hold a machine at the junction for its stop, and nothing warns of that" {
  set_time_limit(5m)
  tab = open_tab("/")
  order_move(tab, "Miner 1", "Workshop")
  add_stop(tab, "Miner 1", "09:00", "60", "")
  tab.click("Send Miner 1 to South 1")
  expect listed(tab)[4] == "Move to Workshop Miner 1, 07:30–08:00"
  expect tons(tab) == "1,480 t" and tab.count(css(".alert, .toast")) == 0
  expect run_sheet(tab, 1)[6..] == [
    "08:00–08:10 Drive from Workshop to Belt tip",
    "08:10–08:23 Drive from Belt tip to South split narrow",
    "08:23–08:30 Drive from South split to South 1 narrow",
    "08:30–09:00 Cut South 1",
    "09:00–10:00 Stop at South 1",
    "10:00–10:40 Cut South 1 continued",
    "Ends the shift at South 1.",
  ]
}

test "Plan the rest leaves most machines no time for a last move" {
  set_time_limit(5m)
  tab = open_tab("/")
  tab.click("Plan the rest")
  expect becomes_true(60s, () => tons(tab) == "4,256 t")
  jobs = listed(tab)
  for machine in ["Miner 1", "Miner 2", "Rig 1"] {
    order_move(tab, machine, "Workshop")
    expect tab.is_visible("{machine} couldn't reach Workshop by the end of the shift.")
  }

  order_move(tab, "Bolter 1", "Workshop")
  expect listed(tab) == jobs + ["Move to Workshop Bolter 1, 13:44–13:58"] and tons(tab) == "4,256 t"
}
