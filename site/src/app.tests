import test_tabs { BrowserTab, becomes_true, css, open_tab, role, wait }
import ./rules/downtime { Downtime }
import ./rules/example
import ./rules/mine { Machine, MachineId, PassageId, Place, PlaceId }
import ./rules/shift { Shift }
import ./rules/worksheet { Worksheet }
import ./testing/bent_mine { east_road, interrupted_hour }
import ./testing/building { down, move }
import ./testing/gestures { pick, start_next_shift }
import ./testing/opening { open_saved, open_with }
import ./testing/reading { figures, listed, listed_titles, run_sheet, tons }
import ./testing/saves { save_in_unheard_tab }
import ./testing/small_mine { bolter, miner, north, sheet_of, south }

with test_tabs

test "a first visit shows the example, with each machine's first job" {
  tab = open_tab("/")
  expect listed(tab) == [
    "Cut North 1 Miner 1, 06:20–07:30",
    "Cut East 1 Miner 2, 06:22–08:02",
    "Secure North 2 Bolter 1, 06:23–07:28",
    "Extend East 2 Rig 1, 06:21–07:01",
  ]
  expect figures(tab) == ["1,100 t", "2 headings 1,020 t", "3", "1"]
}

test "the shift that README.md plans comes out as it says" {
  set_time_limit(5m)
  tab = open_tab("/")
  expect listed(tab)[0] == "Cut North 1 Miner 1, 06:20–07:30" and tons(tab) == "1,100 t"

  for button in ["Mine", "Add a stop", "Plan"] { tab.click(button) }
  wait(2s)
  expect tab.texts(css(".choices .job"))[0] == "Cut East 2 Miner 1, 590 m"
  expect tab.texts(css(".choices .total"))[0] == "3,982 t best"

  tab.click("Send Miner 1 to South 1")
  expect listed(tab)[4] == "Cut South 1 Miner 1, 08:10–09:20" and tons(tab) == "1,480 t"
  expect tab.texts(css(".stage[data-stage=secure] h3")).has("South 1 380 t")

  wait(2s)
  tab.click("Plan the rest")
  expect becomes_true(60s, () => tab.is_visible("Added 15 jobs, for 4,008 t in all."))
  expect run_sheet(tab, 1)[11..14]
    == ["09:56–10:00 Cut East 2", "10:00–10:30 Stop at East 2", "10:30–12:06 Cut East 2 continued"]

  tab.click("Handover")
  expect figures(tab)[..2] == ["4,008 t", "2 headings 512 t 1 still running"]
  start_next_shift(tab)
  expect listed(tab) == ["Cut South 2 Miner 2, 14:00–14:21", "Secure East 2 Bolter 1, 14:00–14:22"]
  expect tons(tab) == "132 t"
}

test "the planner is told if what was saved can't be read" {
  tab = open_saved("damaged")
  expect tab.is_visible(
    "What this browser had saved couldn't be read, so this is the example mine."
  )
}

test "two tabs that give orders in turn keep both" {
  first = open_with(sheet_of([]))
  second = open_tab("/")
  first.click("Send Miner to North")
  second.click("Send Bolter to South")
  expect listed_titles(first) == ["Cut North", "Secure South"]
}

test "an order from a tab that hasn't yet heard of a change is turned down" {
  tab = open_with(sheet_of([]))
  save_in_unheard_tab(tab, sheet_of([(miner, north)]))
  tab.click("Send Miner to North")
  expect tab.is_visible("That wasn't done, because the plan was changed in another tab.")
  expect listed_titles(tab) == ["Cut North"]
}

test "every screen fits a phone" {
  tab = open_tab("/")
  tab.resize(390, 800)
  for screen in ["Mine", "Handover", "Plan"] {
    tab.click(screen)
    expect not tab.overflows_horizontally(css("html"))
  }
}

// The example, with each name made of the stem and then the number that tells it from the others.
fn named_after(stem: Str) -> Worksheet {
  var sheet = example.panel()
  for id, place in copy sheet.mine.places {
    sheet.mine.set_place(id, Place { ..place, name: "{stem}{10 + Int(id)}" })
  }

  for id, machine in copy sheet.mine.machines {
    sheet.mine.set_machine(id, Machine { ..machine, name: "{stem}{Int(id)}" })
  }

  // The second is flagged, since its machine is there already.
  sheet.orders.extend([move(MachineId(3), PlaceId(0)), move(MachineId(3), PlaceId(0))])

  // A reason can be any length.
  reason = stem.repeat(3)
  sheet.downtime = [
    Downtime { subject: :machine(MachineId(0)), start: 60, minutes: 30, reason },
    Downtime { subject: :passage(PassageId(1)), start: 0, minutes: 30, reason },
  ]

  Worksheet { ..sheet, shift: Shift { ..sheet.shift, minutes: 180 } }
}

// This leaves out fields and tables, which scroll, and the labels on the map and on the bars.
fn expect_all_text_shows(tab: BrowserTab) {
  for tag in ["h2", "h3", "h4", "p", "li", "span", "button"] {
    expect not tab.overflows_horizontally(css("html, {tag}:not(.tracks *, th *, .sr-only)"))
  }
}

test "no name in a card, a list or a button is cut off, on any screen or on paper" {
  set_time_limit(5m)
  stem = each("Service rig ", "Panel 7 south west crosscut 14 entry number ", "W".repeat(58))
  tab = open_with(named_after(stem))
  for width in [390, 1024, 1280] {
    tab.resize(width, 800)
    tab.click("Plan")
    for rows in ["Machines", "Headings", "Narrow passages"] {
      tab.click(rows)
      expect_all_text_shows(tab)
    }

    tab.click("Mine")
    pick(tab, "{stem}11")
    expect_all_text_shows(tab)
    tab.click("Handover")
    expect_all_text_shows(tab)
  }

  tab.resize(680, 1000)
  tab.set_printing(true)
  expect_all_text_shows(tab)
}

test "clicking and typing at random breaks nothing" {
  set_time_limit(120s)
  tab = open_with(sheet_of([(miner, north), (bolter, south)], minutes: 180))
  tab.click(each("Plan", "Mine"))
  tab.run_random_steps(60)
}

test "clicking and typing at random breaks nothing in a mine with stops and closures" {
  set_time_limit(120s)
  var sheet = interrupted_hour()
  sheet.downtime.push(down(:passage(east_road), 5, 10))
  tab = open_with(sheet)
  tab.click(each("Plan", "Mine"))
  tab.run_random_steps(60)
}
