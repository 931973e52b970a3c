import test_tabs { BrowserTab, css }
import ../rules/cycle { Face, JobLengths, Stage }
import ../rules/downtime { Downtime }
import ../rules/mine { Machine, Place }
import ../rules/plan { ShiftMinutes }
import ../rules/worksheet { Worksheet }
import ../testing/bent_mine {
  bent_mine, bent_sheet, crossing, e1, east_road, interrupted_hour, w1, w1_road,
}
import ../testing/building { down, with_width }
import ../testing/gestures { start_next_shift }
import ../testing/opening { open_with }
import ../testing/reading { figures, listed, listed_titles, tons }
import ../testing/saves { save_in_unheard_tab }
import ../testing/small_mine { bolter, main_road, miner, north, north_road, rig, sheet_of, south }

with test_tabs

// The miner has done 55 of its 60 minutes when this shift ends, and the rig 6 of its 25.
fn open_handover() -> BrowserTab {
  tab = open_with(sheet_of([(miner, north), (bolter, south), (rig, south)], minutes: 70))
  tab.click("Handover")
  tab
}

test "the sheet gives each heading's tons, and the work that's left there" {
  tab = open_handover()
  expect figures(tab) == ["275 t", "1 heading 25 t 1 still running", "0", "1 1 still running"]
  expect tab.texts(css(".faces td")) == [
    "North", "275 t", "Finish cutting, 5 min left", "25 t", "Miner",
    "South", "0 t", "Finish extending, 19 min left", "–", "Rig",
  ]
}

test "a job that ends with the shift is finished, and one that has had a minute is begun" {
  (minutes, job, next) = each(
    (ShiftMinutes(75), "06:15–07:15 Cut North", "Secure, 30 min"),
    (ShiftMinutes(74), "06:15–07:15 Cut North into the next shift", "Finish cutting, 1 min left"),
    (ShiftMinutes(83), "06:15–07:15 Cut North", "Finish securing, 29 min left"),
  )

  tab = open_with(sheet_of([(miner, north), (bolter, north)], minutes: minutes))
  tab.click("Handover")
  expect tab.texts(css(".run-sheet .job"))[0] == job and tab.texts(css(".faces td"))[2] == next
}

test "a heading that nothing reached is shown as the shift found it, with no machine" {
  tab = open_with(sheet_of([]))
  tab.click("Handover")
  expect tab.is_visible("Work left for the 14:00–22:00 shift")
  expect tab.texts(css(".faces td")) == [
    "North", "0 t", "Cut, 60 min", "300 t", "–",
    "South", "0 t", "Secure, 40 min", "–", "–",
  ]
  expect Stage.all.map(stage => tab.count(css(".faces [data-stage={stage.name}]"))) == [1, 1, 0]
}

test "a run sheet has every wait, drive and job, and where the machine is left" {
  tab = open_handover()
  expect tab.texts(css(".run-sheet:nth-child(2) li")) == [
    "06:00–06:10 Wait at Shop for Miner",
    "06:10–06:14 Drive from Shop to Fork narrow",
    "06:14–06:18 Drive from Fork to South narrow",
    "06:18–06:58 Secure South",
    "06:58–07:02 Drive from South to Fork narrow",
  ]
  expect tab.texts(css(".run-sheet:nth-child(1) .job"))
    == ["06:15–07:15 Cut North into the next shift"]
  expect tab.texts(css(".run-sheet p"))
    == ["Ends the shift at North.", "Ends the shift at Fork.", "Ends the shift at South."]
}

test "a machine waits short of a bend for one that's coming the other way" {
  tab = open_with(crossing(bent_mine()))
  tab.click("Handover")
  expect tab.texts(css(".run-sheet:nth-child(1) li")) == [
    "06:00–06:10 Drive from East to Corner narrow",
    "06:10–06:20 Drive from Corner to West narrow",
    "06:20–06:25 Drive from West to W1 narrow",
    "06:25–07:25 Cut W1",
  ]
  expect tab.texts(css(".run-sheet:nth-child(2) li")) == [
    "06:00–06:20 Wait at West for Miner",
    "06:20–06:30 Drive from West to Corner narrow",
    "06:30–06:40 Drive from Corner to East narrow",
    "06:40–06:45 Drive from East to E1 narrow",
    "06:45–07:15 Secure E1",
  ]
}

test "a run sheet begins with the time that its machine is out of service, on paper too" {
  var sheet = sheet_of([(miner, north)])
  sheet.mine.set_machine(miner, Machine { ..sheet.mine.machines[miner], delay: 1 })
  sheet.mine.set_machine(rig, Machine { ..sheet.mine.machines[rig], delay: 45 })
  tab = open_with(sheet)
  tab.click("Handover")
  tab.set_printing(each(false, true))
  expect tab.texts(css(".run-sheet h4")) == ["Miner", "Bolter", "Rig"]
  expect tab.texts(css(".run-sheet li")) == [
    "06:00–06:01 Out of service",
    "06:01–06:11 Drive from Shop to Fork narrow",
    "06:11–06:16 Drive from Fork to North narrow",
    "06:16–07:16 Cut North",
    "06:00–06:45 Out of service",
  ]
}

test "each screen, and the printout, says how many jobs are left out of the figures" {
  var sheet = sheet_of([(miner, north), (bolter, south), (bolter, north)])
  sheet.mine = with_width(sheet.mine, north_road, :closed)
  notice = "Left out of the figures: 2 jobs that can no longer be done. See Planned jobs."
  tab = open_with(sheet)
  for screen in ["Mine", "Plan", "Handover"] {
    tab.click(screen)
    expect tab.texts(css(".alert")) == [notice]
  }

  tab.set_printing(true)
  expect tab.is_visible(notice)
    and tab.texts(css(".run-sheet .job")) == ["06:08–06:48 Secure South"]
}

test "a sheet with nothing left out has no such notice" {
  expect open_handover().count(css(".alert")) == 0
}

test "a printout has the sheet, and none of the page's buttons" {
  tab = open_handover()
  expect tab.is_visible("Print") and tab.is_visible("Undo")
  tab.set_printing(true)
  expect tab.is_visible("Handover for the 06:00–07:10 shift")
  expect not tab.is_visible("Print") and not tab.is_visible("Undo")
}

test "on paper, the tons end where their column's title does, even if it's the one sorted by" {
  set_time_limit(120s)
  tab = open_handover()
  if each(false, true) { tab.click("Cut this shift") }
  tab.set_printing(true)
  for width in [680, 1000] {
    tab.resize(width, 1000)
    for column in [2, 4] {
      title = tab.bounding_box(css(".faces th:nth-child({column}) button > span"))
      cells = tab.bounding_boxes(css(".faces td:nth-child({column}) span"))
      expect cells.size == 2
      for tons in cells {
        expect (tons.x + tons.width).is_near(title.x + title.width, 1.0)
      }
    }
  }
}

type FakePrinter {}

FakePrinter is Printer {
  fn open_dialog(self) {}
}

test "Print asks for the browser's dialog" with Printer = FakePrinter {} {
  tab = open_handover()
  expect Printer.open_dialog.calls.size == 0
  tab.click("Print")
  expect Printer.open_dialog.calls.size == 1
}

test "a long name with no spaces doesn't push the printout off the paper" {
  var sheet = sheet_of([(miner, north)])
  name: mine.Name = "Panel_7_South_West_Crosscut_14_Entry_3_Left"
  sheet.mine.set_place(north, Place { ..sheet.mine.places[north], name })
  tab = open_with(sheet)
  tab.click("Handover")
  tab.resize(680, 1000)
  tab.set_printing(true)
  expect not tab.overflows_horizontally(css("html, .run-sheet"))
}

test "the next shift picks up the unfinished jobs, once the planner has agreed" {
  tab = open_handover()
  tab.click("Plan")
  tab.type("Time in the shift", "30")
  tab.click("Handover")
  tab.click("Start the next shift")
  expect tab.is_visible("Start the 07:10–08:20 shift?")
  tab.click("Cancel")
  expect tab.is_visible("Shift 06:00–07:10")

  start_next_shift(tab)
  expect tab.is_visible("Shift 07:10–08:20")
  expect listed(tab) == ["Cut North Miner, 07:10–07:15", "Extend South Rig, 07:10–07:29"]
  expect tons(tab) == "25 t"
  expect tab.texts(css(".clock")) == ["07:10"]
  expect tab.texts(css(".since")) == ["Extending until 07:29", "Cutting until 07:15"]
}

test "a cut that three shifts share adds up to its tons, and then has to be secured" {
  // The cut runs for 45, 60 and 25 of its 130 minutes. Each rounded down alone, they'd lose a ton.
  var sheet = sheet_of([(miner, north)], minutes: 60)
  face = Face { lengths: JobLengths { cut: 130, secure: 30, extend: 20 }, tons: 400, due: :cut }
  sheet.mine.set_place(north, Place { ..sheet.mine.places[north], face })
  tab = open_with(sheet)
  for (cut, due, ready) in [
    ("138 t", "Finish cutting, 85 min left", "262 t"),
    ("185 t", "Finish cutting, 25 min left", "77 t"),
    ("77 t", "Secure, 30 min", "–"),
  ] {
    tab.click("Handover")
    expect tab.texts(css(".faces td"))[..5] == ["North", cut, due, ready, "Miner"]
    expect tons(tab) == cut
    start_next_shift(tab)
  }

  expect tab.is_visible("Send Bolter to North") and not tab.is_visible("Send Miner to North")
}

test "a drive along a double-width passage isn't marked as narrow" {
  var sheet = sheet_of([(miner, north)])
  sheet.mine = with_width(sheet.mine, main_road, :double)
  tab = open_with(sheet)
  tab.click("Handover")
  expect tab.texts(css(".run-sheet li span"))
    == ["Drive from Shop to Fork", "Drive from Fork to North narrow", "Cut North"]
}

test "two tabs that both start the next shift start it once, and keep what was done since" {
  (tab, other) = (open_handover(), test_tabs.open_tab("/"))
  other.click("Handover")
  tab.click("Start the next shift")
  start_next_shift(other)
  other.click("Cancel Cut North")
  tab.click("Start the shift")
  expect tab.is_visible("Shift 07:10–08:20") and listed_titles(other) == ["Extend South"]
}

test "the next shift isn't started from a plan that another tab has changed, though unheard" {
  tab = open_handover()
  tab.click("Start the next shift")
  save_in_unheard_tab(tab, sheet_of([(bolter, south)]))
  tab.click("Start the shift")
  expect tab.is_visible("Shift 06:00–14:00")
    and tab.texts(css(".run-sheet .job")) == ["06:08–06:48 Secure South"]
}

// The lines of the first two run sheets, which are the miner's and the bolter's.
fn run_sheets(sheet: Worksheet) -> (List<Text>, List<Text>) {
  tab = open_with(sheet)
  tab.click("Handover")
  (tab.texts(css(".run-sheet:nth-child(1) li")), tab.texts(css(".run-sheet:nth-child(2) li")))
}

test "a run sheet has each stop with its place and reason, between the parts of a paused job" {
  picks = Downtime { ..down(:machine(miner), 60, 30), reason: "Picks" }
  orders = [(miner, w1), (bolter, w1)]
  expect run_sheets(bent_sheet(orders, [picks])).0[3..] == [
    "06:25–07:00 Cut W1",
    "07:00–07:30 Stop at W1: Picks",
    "07:30–07:55 Cut W1 continued",
    "07:55–08:00 Drive from W1 to West narrow",
  ]

  (cutting, securing) = run_sheets(bent_sheet(orders, [down(:all_machines, 80, 20), picks]))
  expect cutting[4..7]
    == ["07:00–07:30 Stop at W1: Picks", "07:20–07:40 Stop at W1", "07:40–08:05 Cut W1 continued"]
  expect securing == [
    "06:00–07:20 Wait at West for Miner",
    "07:20–07:40 Stop at West",
    "07:40–08:10 Wait at West for Miner",
    "08:10–08:15 Drive from West to W1 narrow",
    "08:15–08:45 Secure W1",
  ]
}

test "a wait says when it's for a stop or a closure, and doesn't blame who went through meanwhile" {
  crossed = [(miner, w1), (bolter, e1)]
  expect run_sheets(bent_sheet(crossed, [down(:machine(miner), 15, 30)])).0[..3] == [
    "06:00–06:15 Wait at East for its stop",
    "06:15–06:45 Stop at East",
    "06:45–06:55 Drive from East to Corner narrow",
  ]

  (cutting, securing) = run_sheets(bent_sheet(crossed, [down(:passage(east_road), 15, 45)]))
  expect cutting[0] == "06:00–07:00 Wait at East for the closure of Corner – East"
  expect securing[..2] == [
    "06:00–07:00 Wait at West for the closure of Corner – East",
    "07:00–07:20 Wait at West for Miner",
  ]

  behind = bent_sheet([(miner, w1), (bolter, w1)], [down(:passage(w1_road), 60, 60)])
  expect run_sheets(behind).0[4] == "07:25–08:00 Wait at W1 for the closure of West – W1"
}

test "a run sheet has a stop that comes after the last job, and one that runs past the end" {
  (cutting, idle) = run_sheets(interrupted_hour())
  expect cutting[3..] == [
    "06:25–06:30 Stop at W1: Tea",
    "06:30–06:45 Cut W1",
    "06:45–07:15 Stop at W1 into the next shift",
    "07:15–08:00 Cut W1 continued after this shift",
  ]
  expect idle == ["06:25–06:30 Stop at West: Tea"]
}

test "the sheet lists this shift's stops and closures in order, and what runs on into the next" {
  var sheet = interrupted_hour()
  sheet.downtime.push(down(:machine(rig), 60, 10))
  sheet.downtime.push(Downtime { ..down(:passage(east_road), 40, 30), is_every_shift: true })
  sheet.downtime.push(Downtime { ..down(:machine(bolter), 50, 10), reason: "Fuel" })
  tab = open_with(sheet)
  tab.click("Handover")
  tab.set_printing(each(false, true))
  expect tab.texts(css(".downtime td")) == [
    "All machines stopped", "06:25–06:30", "Tea", "Again 07:25–07:30",
    "Corner – East closed", "06:40–07:10", "–", "Runs on 07:00–07:10. Again 07:40–08:10",
    "Miner stopped", "06:45–07:15", "–", "Runs on 07:00–07:15",
    "Bolter stopped", "06:50–07:00", "Fuel", "–",
  ]
  expect not tab.is_visible("This shift has none.")
}

test "a sheet with no stops or closures says so" {
  expect open_handover().is_visible("This shift has none.")
}

test "a cut that stops and shifts both split gets all its minutes and its tons" {
  set_time_limit(120s)
  tab = open_with(interrupted_hour())
  for (job, totals, due, stops) in [
    (
      "06:30–08:00",
      "75 t, 2 headings 525 t 1 still running",
      "Finish cutting, 45 min left",
      "06:25–06:30 06:45–07:15",
    ),
    (
      "07:15–08:05",
      "200 t, 2 headings 325 t 1 still running",
      "Finish cutting, 5 min left",
      "07:00–07:15 07:25–07:30",
    ),
    ("08:00–08:05", "25 t, 1 heading 300 t", "Secure, 30 min", "08:25–08:30"),
  ] {
    expect listed(tab) == ["Cut W1 Miner, {job}"]
    tab.click("Handover")
    expect figures(tab)[..2].join(", ") == totals and tab.texts(css(".faces td"))[2] == due
    expect tab.texts(css(".downtime td:nth-child(2)")).join(" ") == stops
    start_next_shift(tab)
  }
}
