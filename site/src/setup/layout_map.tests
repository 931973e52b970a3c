import test_tabs { BrowserTab, css, role }
import ../testing/gestures { pick }
import ../testing/opening { open_setup }
import ../testing/small_mine { sheet_of }

with test_tabs

fn fork_is_at(tab: BrowserTab, spot: Str) -> Bool {
  tab.attribute(css("[aria-label=Fork] .place"), "transform") == "translate({spot})"
}

// Drags the fork 200 units of the map to the right, and keeps hold of it.
fn hold_fork_aside(tab: BrowserTab) {
  tab.point_at(css(".canvas"), 500.0, 300.0)
  tab.pointer_down()
  tab.point_at(css(".canvas"), 700.0, 300.0)
}

test "dragging a place is one step of Undo, and changes no lengths" {
  tab = open_setup(sheet_of([]))
  hold_fork_aside(tab)
  tab.pointer_up()
  expect fork_is_at(tab, "700 300") and tab.texts(css(".tunnel")) == ["100 m", "50 m", "100 m"]
  tab.click("Undo")
  expect fork_is_at(tab, "500 300") and tab.is_disabled("Undo")
}

test "Escape abandons a drag" {
  tab = open_setup(sheet_of([]))
  hold_fork_aside(tab)
  expect fork_is_at(tab, "700 300")
  tab.press("escape")
  tab.pointer_up()
  expect fork_is_at(tab, "500 300") and tab.is_disabled("Undo")
}

test "the keys pick a place and move it" {
  tab = open_setup(sheet_of([]))
  pick(tab, "Fork")
  tab.press("up")
  expect tab.value("Name") == "Fork" and fork_is_at(tab, "500 280")
}
