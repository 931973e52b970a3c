import test_tabs { BoundingBox, BrowserTab, css, open_tab, wait }

with test_tabs

fn expect_marks_apart(tab: BrowserTab, count: Int) {
  wait(1s)
  marks = tab.bounding_boxes(css(".machine .aside"))
  expect marks.size == count
  for at, mark in marks { expect not marks[..at].any(other => other.overlaps(mark)) }
}

test "three machines that moves bring to one junction can all be read" {
  set_time_limit(120s)
  tab = open_tab("/")
  tab.click("Clear the plan")
  for machine in ["Miner 2", "Bolter 1"] {
    tab.type("Machine to move", machine)
    tab.type("Junction to move it to", "Belt tip")
    tab.click("Order the move")
  }

  tab.type("Time in the shift", "60")
  expect_marks_apart(tab, 4)
}

test "twelve machines that start at one junction can all be read, on both maps" {
  set_time_limit(5m)
  junction = each("North bay", "Workshop")
  tab = open_tab("/")
  tab.click("Clear the plan")
  tab.click("Mine")
  for at in 0..8 {
    tab.click(["Add a miner", "Add a bolter", "Add a service rig"][at % 3])
  }

  for kind in ["Miner", "Bolter", "Service rig", "Rig"] {
    for number in 1..=5 {
      field = "Where {kind} {number} starts"
      if tab.is_visible(field) { tab.type(field, junction) }
    }
  }

  expect_marks_apart(tab, 12)
  tab.click("Plan")
  expect_marks_apart(tab, 12)
}
