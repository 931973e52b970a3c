import test_tabs { css, role }
import ../rules/example
import ../testing/gestures { choose, enter, pick }
import ../testing/opening { open_setup }
import ../testing/reading { listed, tons }
import ../testing/saves { stored }
import ../testing/small_mine { bolter, miner, north, rig, sheet_of, south }

with test_tabs

test "job lengths, tons and work already done all reach the plan" {
  tab = open_setup(sheet_of([(miner, north), (bolter, south)]))
  enter(tab, "Minutes to cut North", "100")
  enter(tab, "Tons from a cut of North", "1000")
  enter(tab, "Minutes already done at North", "25")
  enter(tab, "Minutes to secure South", "50")
  tab.click("Plan")
  expect listed(tab) == ["Cut North Miner, 06:15–07:30", "Secure South Bolter, 06:18–07:08"]
  expect tons(tab) == "750 t"
}

test "the minutes to extend reach the plan, and change no other job" {
  tab = open_setup(sheet_of([(bolter, south), (rig, south)]))
  enter(tab, "Minutes to extend South", "15")
  tab.click("Plan")
  expect listed(tab) == ["Secure South Bolter, 06:08–06:48", "Extend South Rig, 06:54–07:09"]
}

test "a waiting job can't have all of its minutes done, and a new first job has none" {
  tab = open_setup(sheet_of([]))
  enter(tab, "Minutes already done at North", "60")
  expect tab.is_visible("Minutes already done at North: enter a whole number from 0 to 59.")
  enter(tab, "Minutes already done at North", "40")
  enter(tab, "Minutes to cut North", "30")
  expect tab.value("Minutes to cut North") == "60"
  expect tab.is_visible(
    "Minutes to cut North: enter a whole number from 41 to 1440. The job already has 40 minutes done."
  )
  choose(tab, "First job at North", "Extending")
  tab.click("Take as done")
  expect tab.value("Minutes already done at North") == "0"
}

test "a machine's name, place, speed and late start all reach the plan" {
  tab = open_setup(sheet_of([(miner, north)]))
  tab.type("Where Miner starts", "Fork")
  enter(tab, "Speed of Miner", "5")
  enter(tab, "Minutes that Miner is out", "30")
  enter(tab, "Name of Miner", "Bertha")
  tab.click("Plan")
  expect listed(tab) == ["Cut North Bertha, 06:40–07:40"]
}

test "two machines can't start in one heading" {
  tab = open_setup(sheet_of([]))
  tab.type("Where Miner starts", "North")
  tab.type("Where Rig starts", "North")
  expect tab.is_visible("A heading has room for only one machine.")
  expect tab.value("Where Rig starts") == tab.value("Where Bolter starts")
}

test "a machine that's added after one was removed doesn't inherit its jobs" {
  tab = open_setup(sheet_of([(miner, north)]))
  tab.click("Remove Miner")
  tab.click("Add a miner")
  tab.click("Plan")
  expect listed(tab).is_empty() and tab.is_visible("Send Miner 1 to North")
}

test "the shift can be moved and shortened" {
  tab = open_setup(sheet_of([(miner, north)]))
  enter(tab, "Starts at", "23:30")
  enter(tab, "Minutes long", "60")
  tab.click("Plan")
  expect tab.is_visible("Shift 23:30–00:30") and tons(tab) == "225 t"
}

test "a mine is built up from nothing at all" {
  tab = open_setup(example.blank())
  pick(tab, "Workshop")
  tab.click("Remove Workshop")
  tab.click("Add a miner")
  expect tab.is_visible("That needs a junction, and the mine has none.")

  tab.click("Add a junction")
  tab.click("Add a heading from here")
  tab.click("Add a miner")
  tab.click("Plan")
  tab.click("Send Miner 1 to Heading 1")
  expect listed(tab) == ["Cut Heading 1 Miner 1, 06:14–07:34"]
}

test "a number that's refused gets the range that its field accepts" {
  tab = open_setup(example.panel())
  for (field, typed, range) in [
    ("Minutes to cut North 1", "9", "10 to 1440"),
    ("Minutes long", "721", "60 to 720"),
    ("Speed of Miner 1", "7.5", "1 to 1000"),
  ] {
    enter(tab, field, typed)
    expect tab.is_visible("{field}: enter a whole number from {range}.") and tab.is_disabled("Undo")
  }
}

const number_fields: List<(Text, Int, Int)> = [
  ("Minutes long", 60, 720),
  ("Length in meters", 1, 50_000),
  ("Minutes to cut North", 10, 1440),
  ("Minutes to secure North", 10, 1440),
  ("Minutes to extend North", 10, 1440),
  ("Tons from a cut of North", 1, 100_000),
  ("Minutes already done at North", 0, 59),
  ("Speed of Miner", 1, 1000),
  ("Minutes that Miner is out", 0, 1440),
]

test "every number field says what it accepts, and accepts just that" {
  set_time_limit(5m)
  var sheet = sheet_of([])
  sheet.mine.remove_place(south)
  for machine in [bolter, rig] { sheet.mine.remove_machine(machine) }
  tab = open_setup(sheet)
  pick(tab, "Shop – Fork")
  expect tab.count(css("input[inputmode], input[type=number]")) == number_fields.size

  (field, least, most) = number_fields[each(0..number_fields.size)]
  shown = tab.value(field)
  message = "{field}: enter a whole number from {least} to {most}."
  for typed in ["{least - 1}", "{most + 1}", "{least}.5", "far", "", "9".repeat(30)] {
    expect not tab.is_visible(message)
    enter(tab, field, typed)
    tab.focus("Save to a file")
    expect tab.is_visible(message) and not tab.has_text(css("body"), "isn't valid")
    expect tab.value(field) == shown and tab.is_disabled("Undo")
    tab.click("Dismiss")
  }

  for number in [most, least] {
    saved = stored(tab)
    enter(tab, field, number.with_commas())
    expect stored(tab) != saved and not tab.is_visible(message)
  }

  tab.click("Undo")
  expect tab.value(field) == "{most}"
}
