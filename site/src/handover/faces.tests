import test_tabs { BrowserTab, css, open_tab, role }
import ../rules/cycle { Stage }
import ../rules/mine { Mine, PlaceId }
import ../testing/building { with_width }
import ../testing/gestures { enter, pick, set_width }
import ../testing/opening { open_with }
import ../testing/random_mine { random_sheet }
import ../testing/reading { figures, listed, marked_with_no_way_in, on_plan }

with test_tabs

test "headings behind closed passages are still counted, and the sheet says that they've no way in" {
  set_time_limit(120s)
  tab = open_tab("/")
  passages = ["South split – South 1", "South bay – South 2"]
  for passage in passages { set_width(tab, passage, "closed") }
  for screen in ["Plan", "Handover"] {
    tab.click(screen)
    expect figures(tab)
      == ["1,100 t", "2 headings 1,020 t 1 with no way in, 380 t", "3 1 with no way in", "1"]
  }

  for is_printing in [true, false] {
    tab.set_printing(is_printing)
    expect marked_with_no_way_in(tab) == ["South 1", "South 2"]
    expect tab.texts(css(".downtime td")) == [
      "South split – South 1 closed", "All shift", "Its width is set to closed", "Still closed",
      "South bay – South 2 closed", "All shift", "Its width is set to closed", "Still closed",
    ]
    expect not tab.is_visible("This shift has none.")
  }

  for passage in passages { set_width(tab, passage, "single") }
  tab.click("Add a closure")
  tab.type("What closure 1 is for", passages[0])
  enter(tab, "Start of closure 1", "06:00")
  enter(tab, "Minutes of closure 1", "1440")
  tab.click("Handover")
  expect tab.texts(css(".downtime td:first-child")) == ["South split – South 1 closed"]
  expect marked_with_no_way_in(tab).is_empty() and not tab.has_text(css(".figures"), "no way in")
}

test "a heading has a way in while its machine is there, and needs none if there's no such machine" {
  set_time_limit(120s)
  tab = open_tab("/")
  tab.click("Clear the plan")
  tab.click("Mine")
  tab.type("Where Miner 1 starts", "South 1")
  set_width(tab, "South split – South 1", "closed")
  tab.click("Handover")
  expect tab.texts(css(".downtime td:first-child")) == ["South split – South 1 closed"]
  expect marked_with_no_way_in(tab).is_empty()

  tab.click("Plan")
  tab.click("Send Miner 1 to South 1")
  expect listed(tab) == ["Cut South 1 Miner 1, 06:00–07:10"]
  tab.click("Handover")
  expect marked_with_no_way_in(tab) == ["South 1"] and figures(tab)[2] == "3 1 with no way in"

  tab.click("Mine")
  tab.click("Remove Bolter 1")
  tab.click("Handover")
  expect marked_with_no_way_in(tab).is_empty() and figures(tab)[2] == "3"
}

test "a closed passage is listed ahead of the stops, and marks only the heading behind it" {
  set_time_limit(120s)
  tab = open_tab("/")
  tab.click("Mine")
  tab.click("Add a stop")
  set_width(tab, "South bay – East 2", "closed")
  expect on_plan(tab, listed)[3] == "Extend East 2 Not planned: Rig 1 has no open route to East 2."
  tab.click("Handover")
  expect figures(tab)[3] == "2 1 with no way in" and marked_with_no_way_in(tab) == ["East 2"]
  expect tab.texts(css(".downtime td")) == [
    "South bay – East 2 closed", "All shift", "Its width is set to closed", "Still closed",
    "All machines stopped", "10:00–10:30", "–", "–",
  ]
}

test "a machine at a bend blocks an order, but leaves no heading without a way in" {
  set_time_limit(120s)
  tab = open_tab("/")
  tab.click("Clear the plan")
  tab.click("Mine")
  tab.click("Remove Miner 2")
  pick(tab, "North 1")
  tab.click("Remove North 1")
  tab.type("Where Rig 1 starts", "North split")
  set_width(tab, "Belt tip – South split", "closed")
  tab.click("Plan")
  tab.click("Send Miner 1 to East 1")
  expect tab.is_visible("Rig 1 starts at a bend, and blocks the way until it has driven out.")
  tab.click("Handover")
  expect figures(tab)[1] == "2 headings 1,060 t" and marked_with_no_way_in(tab).is_empty()
}

// A plain model, which spreads out from the heading until nothing more is added.
fn lacks_a_way_in(mine: Mine, heading: PlaceId) -> Bool {
  var linked = Set.of([heading])
  for _ in 0..mine.places.size {
    for _, passage in mine.passages {
      for (near, far) in [(passage.a, passage.b), (passage.b, passage.a)] {
        is_on_the_way = near == heading or linked.has(near) and mine.face(near) is none
        if is_on_the_way and passage.width != :closed { linked.add(far) }
      }
    }
  }

  crew = mine.machines.values().filter(it => it.stage == mine.face(heading)?.due)
  not crew.is_empty() and not crew.any(it => linked.has(it.place))
}

test "in any mine, the sheet owns up to each closed passage and each heading with no way in" {
  set_time_limit(5m)
  seed = each(0..16)
  var sheet = random_sheet(u32(seed), 6, has_downtime: true, has_moves: true)
  sheet.shift.minutes = 60
  for at in 0..seed % 3 {
    id = copy sheet.mine.passages.key_at((seed + 2 * at) % sheet.mine.passages.size)
    sheet.mine = with_width(sheet.mine, id, :closed)
  }

  next = sheet.next_shift().mine
  expected = next.headings().filter(id => lacks_a_way_in(next, id))
  tab = open_with(sheet)
  tab.click("Handover")
  expect marked_with_no_way_in(tab) == expected.map(id => Text(next.places[id].name))
  for at, stage in Stage.all {
    faces = expected.filter_map(id => next.face(id)).filter(face => face.due == stage)
    tons = faces.sum(face => face.tons - face.tons * face.minutes_done / face.lengths.cut)
    note = "{faces.size} with no way in"
      + if stage == :cut { ", {tons.with_commas()} t" } else { "" }
    figure = figures(tab)[at + 1]
    expect if faces.is_empty() {
      not figure.contains("way in")
    } else {
      figure.ends_with(" {note}")
    }
  }

  closed = next.passages.values().filter(it => it.width == :closed)
  expect tab.texts(css(".downtime tbody tr"))
      .filter(row => row.contains("All shift"))
      .map(row => Text(row.cut_text(" closed").0))
    == closed.map(it => "{next.places[it.a].name} – {next.places[it.b].name}")
}
