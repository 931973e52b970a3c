import test_tabs { BrowserTab, css, open_tab, role }
import ../rules/example
import ../testing/bent_mine { bent_sheet, east_road, w1 }
import ../testing/building { down }
import ../testing/gestures { enter, pick }
import ../testing/opening { open_setup }
import ../testing/reading { listed_times, on_plan, tons }
import ../testing/small_mine { miner }

with test_tabs

test "a stop is added, edited and removed, and each change replans and can be undone" {
  set_time_limit(120s)
  tab = open_setup(bent_sheet([(miner, w1)], []))
  tab.click("Add a stop")
  expect (tab.value("Start of stop 1"), tab.value("Minutes of stop 1")) == ("10:00", "30")
  enter(tab, "Start of stop 1", "07:00")
  enter(tab, "Minutes of stop 1", "20")
  expect on_plan(tab, listed_times) == ["Miner, 06:25–07:45"]
  tab.type("What stop 1 is for", "Bolter")
  expect on_plan(tab, listed_times) == ["Miner, 06:25–07:25"]
  tab.type("What stop 1 is for", "Miner")
  enter(tab, "Reason for stop 1", " Picks ")
  tab.click("Repeat stop 1 every shift")

  tab.click("Remove stop 1")
  expect on_plan(tab, listed_times) == ["Miner, 06:25–07:25"]
  tab.click("Undo")
  expect on_plan(tab, listed_times) == ["Miner, 06:25–07:45"]
  expect tab.value("Reason for stop 1") == "Picks" and tab.is_checked("Repeat stop 1 every shift")
}

test "a closure is for the passage that's picked, and a time is taken as its field is left" {
  tab = open_setup(bent_sheet([(miner, w1)], [down(:all_machines, 400, 5)]))
  tab.click("Add a closure")
  tab.type("Start of closure 1", "06:15")
  enter(tab, "Minutes of closure 1", "45")
  tab.type("What closure 1 is for", "Corner – East")
  expect on_plan(tab, listed_times) == ["Miner, 07:25–08:25"]
  tab.type("What closure 1 is for", "West – W2")
  expect on_plan(tab, listed_times) == ["Miner, 06:25–07:25"]
}

test "a start outside the shift or a bad length is refused, with what's accepted" {
  set_time_limit(120s)
  tab = open_setup(bent_sheet([], [down(:all_machines, 60, 30)]))
  for (field, entries, kept, range) in [
    (
      "Start of stop 1",
      ["14:00", "05:59", ""],
      "07:00",
      "a time within the shift, from 06:00 to 13:59",
    ),
    ("Minutes of stop 1", ["0", "1441", ""], "30", "a whole number from 1 to 1440"),
  ] {
    for typed in entries {
      expect not tab.is_visible("{field}: enter {range}.")
      enter(tab, field, typed)
      expect tab.is_visible("{field}: enter {range}.")
      expect tab.value(field) == kept and tab.is_disabled("Undo")
      tab.click("Dismiss")
    }
  }

  for (start, minutes) in [("13:59", "1440"), ("06:00", "1")] {
    enter(tab, "Start of stop 1", start)
    enter(tab, "Minutes of stop 1", minutes)
    expect (tab.value("Start of stop 1"), tab.value("Minutes of stop 1")) == (start, minutes)
  }
}

test "in the example, a stop is saved, moves with the shift, and is ignored outside it" {
  set_time_limit(5m)
  tab = open_tab("/")
  tab.click("Mine")
  tab.click("Add a stop")
  enter(tab, "Start of stop 1", "07:00")
  tab.reload()
  expect tons(tab) == "1,100 t"
  expect on_plan(tab, listed_times).map(it => it.cut_text("–").1)
    == ["08:00", "08:32", "07:58", "07:31"]

  enter(tab, "Starts at", "22:00")
  expect tab.value("Start of stop 1") == "23:00"
  enter(tab, "Start of stop 1", "01:00")
  tab.click("Undo")
  flag = "Outside the shift, so it's ignored."
  expect not tab.is_visible(flag)
  enter(tab, "Minutes long", "60")
  expect tab.is_visible(flag) and tab.value("Start of stop 1") == "23:00"
  expect on_plan(tab, listed_times)[0] == "Miner 1, 22:20–23:30"

  enter(tab, "Minutes long", "480")
  expect not tab.is_visible(flag) and on_plan(tab, listed_times)[0] == "Miner 1, 22:20–00:00"
  enter(tab, "Starts at", "06:00")
  tab.click("Remove stop 1")
  tab.click("Plan")
  tab.click("Plan the rest")
  expect test_tabs.becomes_true(60s, () => tons(tab) == "4,256 t")
}

test "a removed machine or passage takes its own, and a stop for all covers a new machine" {
  downtime = [
    down(:machine(miner), 0, 90),
    down(:passage(east_road), 0, 90),
    down(:all_machines, 0, 7),
  ]
  tab = open_setup(bent_sheet([], downtime))
  tab.click("Remove Miner")
  expect tab.texts(css(".kind")) == ["Close", "Stop"]
  pick(tab, "Corner – East")
  tab.click("Remove this passage")
  expect tab.texts(css(".kind")) == ["Stop"] and tab.value("Minutes of stop 1") == "7"

  tab.click("Add a miner")
  tab.click("Plan")
  expect tab.texts(role(:button, "Send Miner 1 to W1")) == ["Miner 1 06:12"]
}

test "a mine with no passages has none to close" {
  tab = open_setup(example.blank())
  tab.click("Add a closure")
  expect tab.is_visible("That needs a passage, and the mine has none.") and tab.is_disabled("Undo")
}
