// What a planner does on the page, where that takes more than a click.
import test_tabs { BrowserTab, css, role, wait }

pub fn enter(tab: BrowserTab, field: Str, text: Str) {
  tab.type(field, text)
  tab.press("enter")
}

// For a list that isn't the browser's own, which `type` can't pick from.
pub fn choose(tab: BrowserTab, field: Str, option: Str) {
  tab.click(field)
  tab.click(role(:option, option))
}

// Selects a place or a passage on the map under Mine.
pub fn pick(tab: BrowserTab, name: Str) { tab.press_in(role(:button, name), "enter") }

// This leaves the page on Mine.
pub fn set_width(tab: BrowserTab, passage: Str, width: Str) {
  tab.click("Mine")
  pick(tab, passage)
  tab.type("Width", width)
}

// Adds the shift's first stop, and leaves the page on Plan.
pub fn add_stop(tab: BrowserTab, subject: Str, start: Str, minutes: Str, reason: Str) {
  tab.click("Mine")
  tab.click("Add a stop")
  tab.type("What stop 1 is for", subject)
  enter(tab, "Start of stop 1", start)
  enter(tab, "Minutes of stop 1", minutes)
  enter(tab, "Reason for stop 1", reason)
  tab.click("Plan")
}

pub fn order_move(tab: BrowserTab, machine: Str, junction: Str) {
  tab.type("Machine to move", machine)
  tab.type("Junction to move it to", junction)
  tab.click("Order the move")
}

// Puts a row of Planned jobs ahead of the one above it.
pub fn reorder_up(tab: BrowserTab, row: Str) {
  tab.press_in("Move {row}", "space")
  tab.press("up")
  tab.press("space")
  wait(1s)
}

// This starts on Handover, and ends on Plan.
pub fn start_next_shift(tab: BrowserTab) {
  tab.click("Start the next shift")
  tab.click("Start the shift")
}

// Gives a file to Open a plan, and leaves its question unanswered.
pub fn upload(tab: BrowserTab, contents: [u8]) {
  tab.add_file("plan.json", "application/json", contents)
  tab.type(css("input[type=file]"), "plan.json")
}
