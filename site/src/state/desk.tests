import json
import test_tabs { BrowserTab, becomes_true, css, role, wait }
import ../rules/worksheet { Worksheet }
import ../testing/gestures { choose, enter, pick, start_next_shift }
import ../testing/large_mine { large_sheet }
import ../testing/opening { open_setup, open_with }
import ../testing/reading { listed, listed_titles }
import ../testing/saves { clear_unheard, save_in_other_tab, save_in_unheard_tab, stored }
import ../testing/small_mine { bolter, miner, north, sheet_of, south }

with test_tabs

type Gesture = press(Text) | fill(Text, Text) | choose(Text, Text) | keys(Text, Text)

// A gesture, with any part of the layout that's `picked` first, and the `answer` to any question.
data Change { screen: Text, gesture: Gesture, picked: Text? = none, answer: Text? = none }

fn in_plan(gesture: Gesture) -> Change { Change { screen: "Plan", gesture } }

fn in_mine(gesture: Gesture, picked: Text? = none, answer: Text? = none) -> Change {
  Change { screen: "Mine", gesture, picked, answer }
}

fn every_change() -> List<Change> {
  [
    in_plan(:press("Send Bolter to North")),
    in_plan(:press("Extend South with Rig")),
    in_plan(:press("Plan the rest")),
    in_plan(:press("Cancel Secure South")),
    in_plan(:press("Clear the plan")),
    in_plan(:keys("Move Secure South", "space up space")),
    in_plan(:keys("Move North", "space right space")),
    in_mine(:fill("Starts at", "07:00")),
    in_mine(:fill("Minutes long", "300")),
    in_mine(:fill("Name of North", "East")),
    in_mine(:fill("Minutes to cut North", "90")),
    in_mine(:fill("Tons from a cut of North", "900")),
    in_mine(:choose("First job at North", "Securing")),
    in_mine(:choose("First job at North", "Extending"), answer: "Take as done"),
    in_mine(:fill("Minutes already done at North", "5")),
    in_mine(:fill("Minutes already done at South", "5"), answer: "Take as done"),
    in_mine(:fill("Name of Rig", "Bertha")),
    in_mine(:fill("Where Rig starts", "Fork")),
    in_mine(:fill("Speed of Rig", "5")),
    in_mine(:fill("Minutes that Rig is out", "5")),
    in_mine(:press("Remove Rig")),
    in_mine(:press("Add a miner")),
    in_mine(:keys(role(:button, "Fork"), "up")),
    in_mine(:fill("Name", "Crosscut"), picked: "Fork"),
    in_mine(:press("Passing bay"), picked: "Fork"),
    in_mine(:press("Add a heading from here"), picked: "Fork"),
    in_mine(:press("Add a junction from here"), picked: "Fork"),
    in_mine(:press("Remove Fork"), picked: "Fork"),
    in_mine(:fill("Length in meters", "200"), picked: "Shop – Fork"),
    in_mine(:fill("Width", "double"), picked: "Shop – Fork"),
    in_mine(:press("Remove this passage"), picked: "Shop – Fork"),
    Change {
      screen: "Handover",
      gesture: :press("Start the next shift"),
      answer: "Start the shift",
    },
  ]
}

fn make(tab: BrowserTab, change: Change) {
  match change.gesture {
    :press(button) => tab.click(button)
    :fill(field, text) => {
      tab.type(field, text)
      tab.focus("Save to a file")
    }
    :choose(field, option) => choose(tab, field, option)
    :keys(target, keys) => {
      tab.focus(target)
      for key in keys.words() { tab.press(key) }
    }
  }

  if change.answer is some(button) { tab.click(button) }
  wait(1s)
}

test "a change is saved only from a page that shows the newest save, or else the planner is told" {
  set_time_limit(5m)
  changes = every_change()
  change = changes[each(0..changes.size)]
  shown = sheet_of([(miner, north), (bolter, south)], minutes: 120)
  tab = open_with(shown)
  tab.click(change.screen)
  if change.picked is some(part) { pick(tab, part) }

  newer = Worksheet { ..shown, card_order: [south] }
  save_in_unheard_tab(tab, newer)
  make(tab, change)
  expect stored(tab) == json.encode(newer)
  expect tab.has_text(css("body"), "because the plan was changed")

  // The page has caught up now, so the same thing works the second time.
  make(tab, change)
  expect stored(tab) != json.encode(newer)
}

test "just the last 200 changes can be undone" {
  set_time_limit(10m)
  var bare = sheet_of([], minutes: 60)
  bare.mine.remove_place(south)
  for machine in bare.mine.machines.keys() { bare.mine.remove_machine(machine) }
  (tab, field) = (open_setup(bare), "Tons from a cut of North")
  for amount in 1..=201 { enter(tab, field, "{amount}") }
  for _ in 0..200 { tab.click("Undo") }
  expect tab.value(field) == "1" and tab.is_disabled("Undo")
}

test "a save that fails isn't taken for another tab's change" {
  tab = open_with(sheet_of([]))
  tab.set_storage_full(true)
  tab.click("Send Miner to North")
  tab.click("Send Bolter to South")
  expect listed_titles(tab) == ["Cut North", "Secure South"]
  expect tab.is_visible("Your changes couldn't be saved on this device.")
}

const other_tab_message = "That wasn't done, because the plan was changed in another tab."
const question_message = "That wasn't done, because the plan changed while the question was open."

test "planning that ends while the next shift is being asked about isn't blamed on another tab" {
  set_time_limit(5m)
  tab = open_with(large_sheet(120))
  wait(1s)
  before = stored(tab)
  for button in ["Plan the rest", "Handover", "Start the next shift"] { tab.click(button) }
  expect stored(tab) == before
  expect becomes_true(60s, () => stored(tab) != before)

  planned = stored(tab)
  tab.click("Start the shift")
  expect stored(tab) == planned and tab.is_visible("Shift 06:00–08:00")
  expect tab.is_visible(question_message) and not tab.has_text(css("body"), "another tab")

  start_next_shift(tab)
  expect tab.is_visible("Shift 08:00–10:00")
}

type Cause = planning | other_tab | unheard_tab | clearing

table message_for(cause: Cause) -> Str {
  :planning                  => question_message
  :other_tab or :unheard_tab => other_tab_message
  :clearing                  => "That wasn't done, because what this browser had saved is gone."
}

test "whatever overtakes a question, the yes is refused, and a tab is blamed only if it was one" {
  set_time_limit(5m)
  (cause, asked) = (Cause.all[each(0..4)], each("shift", "job", "minutes"))
  shown = sheet_of([], minutes: 720)
  tab = open_with(sheet_of([]))

  // This was heard before the question, so it's not to blame.
  save_in_other_tab(tab, shown)
  wait(1s)
  if cause == :planning { tab.click("Plan the rest") }
  tab.click(if asked == "shift" { "Handover" } else { "Mine" })
  match asked {
    "shift" => tab.click("Start the next shift")
    "job" => choose(tab, "First job at North", "Extending")
    else => enter(tab, "Minutes already done at South", "5")
  }

  newer = Worksheet { ..shown, card_order: [south] }
  expect stored(tab) == json.encode(shown)
  match cause {
    :planning => wait(1s)
    :other_tab => save_in_other_tab(tab, newer)
    :unheard_tab => save_in_unheard_tab(tab, newer)
    :clearing => clear_unheard(tab)
  }

  overtaken = stored(tab)
  tab.click(if asked == "shift" { "Start the shift" } else { "Take as done" })
  expect stored(tab) == overtaken and tab.is_visible(message_for(cause))
  expect tab.has_text(css("body"), "another tab") == (cause is :other_tab | :unheard_tab)
}

test "a tab that made the last change it knows of still names the other that it hasn't heard from" {
  tab = open_with(sheet_of([]))
  tab.click("Send Miner to North")
  if each(false, true) { tab.click("Undo") }
  save_in_unheard_tab(tab, sheet_of([], minutes: 300))
  tab.click("Send Bolter to South")
  expect tab.is_visible(other_tab_message) and listed(tab).is_empty()
}
