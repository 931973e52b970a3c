import test_tabs { css, wait }
import ../rules/mine { Machine, Place, Spot }
import ../rules/worksheet { Worksheet }
import ../testing/bent_mine { bent_mine, bent_sheet, corner, east_road, w1 }
import ../testing/building { down, starting_at }
import ../testing/large_mine { large_mine }
import ../testing/opening { open_with }
import ../testing/reading { tons }
import ../testing/small_mine { bolter, miner, north, rig, sheet_of, south }

with test_tabs

test "the map shows each place, passage and machine" {
  tab = open_with(sheet_of([]))
  expect tab.texts(css(".place .name")) == ["Shop", "Fork", "North", "South"]
  expect tab.texts(css(".place .state")) == ["to cut", "to secure"]
  expect tab.texts(css(".tunnel")) == ["100 m", "50 m", "100 m"]
  expect tab.texts(css(".machine")) == ["M", "B", "R"]
}

test "a machine's mark has its whole fleet number" {
  var sheet = sheet_of([])
  for (id, name) in [(miner, "CM1"), (bolter, "CM-02"), (rig, "Rig 201")] {
    sheet.mine.set_machine(id, Machine { ..sheet.mine.machines[id], name })
  }

  expect open_with(sheet).texts(css(".machine")) == ["C1", "C02", "R201"]
}

test "the slider puts each machine where it will be at that minute" {
  tab = open_with(sheet_of([(miner, north), (bolter, south)]))
  tab.type("Time in the shift", "5")
  expect tab.attribute(css(".machine[data-stage=cut]"), "transform") == "translate(300 300)"
  expect tab.texts(css(".machine.held")) == ["B"]

  tab.type("Time in the shift", "45")
  expect tab.attribute(css(".machine[data-stage=cut]"), "transform") == "translate(500 100)"
  expect tab.texts(css(".place .state")) == ["Cutting 50%", "Securing 67%"]
  expect tab.texts(css(".clock, .so-far")) == ["06:45", "150 t so far"]
}

test "playing can be paused, stops at the shift's end, and then starts over" {
  tab = open_with(sheet_of([(miner, north)], minutes: 60))
  tab.click("Play the shift")
  wait(1s)
  tab.click("Pause")
  paused = tab.texts(css(".clock"))
  wait(1s)
  expect paused != ["06:00"] and tab.texts(css(".clock")) == paused

  tab.click("Play the shift")
  wait(10s)
  expect tab.texts(css(".clock, .so-far")) == ["07:00", "225 t so far"]
  tab.click("Play the shift")
  expect tab.texts(css(".clock")) == ["06:00"]
}

// Sixteen headings in two rows, which end `inset` from the map's corners.
fn out_to_the_corners(inset: Int) -> Worksheet {
  var mine = large_mine()
  for at, id in mine.headings() {
    spot = Spot {
      x: inset + at / 2 * (1000 - 2 * inset) / 7,
      y: inset + at % 2 * (600 - 2 * inset),
    }

    mine.set_place(id, Place { ..mine.places[id], spot })
  }

  Worksheet { ..sheet_of([], minutes: 60), mine }
}

test "no button covers the name of a heading in the map's corner" {
  tab = open_with(out_to_the_corners(each(60, 30, 0)))
  tab.resize(1440, 900)
  buttons = tab.bounding_boxes(css(".map button"))
  for name in tab.bounding_boxes(css(".heading .name")) {
    expect not buttons.any(button => button.overlaps(name))
  }
}

test "no button is over any part of the map, and no heading's name is above or below it" {
  set_time_limit(120s)
  tab = open_with(out_to_the_corners(0))
  for width in [390, 800, 1024, 1440] {
    tab.resize(width, 900)
    frame = tab.bounding_box(css(".zoomable-frame"))
    expect not tab.bounding_boxes(css(".map button")).any(button => button.overlaps(frame))
    for name in tab.bounding_boxes(css(".heading .name")) {
      expect frame.y <= name.y and name.y + name.height <= frame.y + frame.height
    }
  }
}

test "two machines that start at one bend can both be seen" {
  mine = starting_at(starting_at(bent_mine(), miner, corner), bolter, corner)
  marks = open_with(Worksheet { ..sheet_of([]), mine }).bounding_boxes(css(".machine text"))
  expect not marks[0].overlaps(marks[1])
}

test "the map marks a stopped machine and a closed stretch, and counts no tons in a stop" {
  downtime = [down(:machine(miner), 60, 30), down(:passage(east_road), 70, 30)]
  tab = open_with(bent_sheet([(miner, w1), (bolter, w1)], downtime))
  for (minute, tons, face, stopped, closed) in [
    ("59", "170 t so far", "Cutting 56%", 0, 0),
    ("60", "175 t so far", "Paused at 58%", 1, 0),
    ("89", "175 t so far", "Paused at 58%", 1, 2),
    ("90", "175 t so far", "Cutting 58%", 0, 2),
    ("100", "225 t so far", "Cutting 75%", 0, 0),
  ] {
    tab.type("Time in the shift", minute)
    expect tab.texts(css(".so-far")) == [tons] and tab.texts(css(".place .state"))[0] == face
    expect tab.count(css(".stopped")) == stopped == tab.count(css("[data-stage=cut] .stopped"))
    expect tab.count(css(".shut")) == closed
    expect tab.texts(css(".tunnel"))[..2].count(it => it == "closed") == closed
  }

  expect tons(tab) == "300 t"
}
