import test_tabs { BrowserTab, css, wait }
import ../rules/mine { Machine, MachineId }
import ../rules/worksheet { Worksheet }
import ../testing/bent_mine { bent_mine, corner, e1 }
import ../testing/building { starting_at, with_width }
import ../testing/large_mine { large_sheet }
import ../testing/opening { open_with }
import ../testing/reading { listed, tons }
import ../testing/small_mine { bolter, miner, north, north_road, rig, sheet_of }

with test_tabs

fn columns(tab: BrowserTab) -> List<List<Text>> {
  Stage.all.map(stage => tab.texts(css(".stage[data-stage={stage.name}] h3")))
}

fn drag_card(tab: BrowserTab, card: Str, stage: Stage) {
  tab.drag(css(".heading-card h3", text: card), css(".stage[data-stage={stage.name}] .cards"))
  wait(1s)
}

test "a card is dragged all the way round its cycle" {
  tab = open_with(sheet_of([]))
  expect columns(tab) == [["North 300 t"], ["South 500 t"], []]
  drag_card(tab, "North 300 t", :secure)
  drag_card(tab, "North 300 t", :extend)
  drag_card(tab, "North 300 t", :cut)
  expect columns(tab) == [["North 300 t"], ["South 500 t"], []]
  expect tab.texts(css(".since")) == ["Extending until 08:15", "Waiting since 06:00"]
  expect tons(tab) == "300 t"
}

test "a card can't be dragged back to be cut before its cycle is complete" {
  tab = open_with(sheet_of([(miner, north)]))
  drag_card(tab, "North 300 t", :cut)
  expect tab.is_visible("North needs its roof secured first.")
  expect columns(tab) == [[], ["North 300 t", "South 500 t"], []] and tab.is_disabled("Undo")
}

test "a held card says what dropping it would do, and Escape plans nothing" {
  tab = open_with(sheet_of([]))
  tab.point_at(css(".heading-card h3", text: "North 300 t"), 10.0, 5.0)
  tab.pointer_down()
  tab.point_at(css(".stage[data-stage=secure] .cards"), 50.0, 50.0)
  wait(1s)
  expect tab.texts(css(".hint")) == ["Miner cuts North, 06:15–07:15."]
  expect tab.count(css(".route")) == 1
  tab.press("escape")
  tab.pointer_up()
  expect tab.count(css(".route")) == 0
  expect columns(tab) == [["North 300 t"], ["South 500 t"], []] and tab.is_disabled("Undo")
}

test "a drop sends the machine that can start soonest" {
  var sheet = sheet_of([])
  sheet.mine.set_machine(MachineId(9), Machine {
    ..sheet.mine.machines[miner],
    name: "Quick",
    speed: 50,
  })

  tab = open_with(sheet)
  expect tab.texts(css(".offer")) == ["Miner 06:15", "Quick 06:03", "Bolter 06:08"]
  drag_card(tab, "North 300 t", :secure)
  expect tab.is_visible("Cutting until 07:03")
}

test "a card's buttons show the whole of each machine's name" {
  var sheet = sheet_of([])
  first = Machine { ..sheet.mine.machines[miner], name: "Continuous miner 1" }
  sheet.mine.set_machine(miner, first)
  sheet.mine.set_machine(MachineId(9), Machine { ..first, name: "Continuous miner 2" })
  tab = open_with(sheet)
  expect tab.texts(css(".offer span"))[..2] == ["Continuous miner 1", "Continuous miner 2"]
  expect not tab.overflows_horizontally(css(".offer, .offer span"))
}

test "a drop is refused when the mine has no machine for the job" {
  var sheet = sheet_of([])
  sheet.mine.remove_machine(bolter)
  tab = open_with(sheet)
  drag_card(tab, "South 500 t", :extend)
  expect tab.is_visible("There's no bolter. Add one under Mine.")
}

test "a machine's button sends it, and the map follows its journey" {
  tab = open_with(sheet_of([]))
  tab.click("Send Miner to North")
  wait(5s)
  expect tab.texts(css(".clock")) == ["06:15"]
  tab.reload()
  expect columns(tab) == [[], ["North 300 t", "South 500 t"], []]
}

test "a machine that has no route says so" {
  tab = open_with(Worksheet {
    ..sheet_of([]),
    mine: with_width(sheet_of([]).mine, north_road, :closed),
  })

  expect tab.texts(css(".offer")) == ["Miner no route", "Bolter 06:08"]
  tab.click("Send Miner to North")
  expect tab.is_visible("Miner has no open route to North.") and tab.is_disabled("Undo")
}

test "an order can be undone and redone, until another tab changes the plan" {
  tab = open_with(sheet_of([]))
  tab.click("Send Bolter to South")
  tab.press("ctrl+z")
  expect columns(tab) == [["North 300 t"], ["South 500 t"], []]
  tab.click("Redo")
  expect columns(tab) == [["North 300 t"], [], ["South 500 t"]]

  test_tabs.open_tab("/").click("Send Miner to North")
  expect columns(tab) == [[], ["North 300 t"], ["South 500 t"]] and tab.is_disabled("Undo")
}

test "a card whose job can't start in this shift is left for the next, and won't move" {
  tab = open_with(sheet_of([(miner, north)], minutes: 60))
  expect tab.texts(css(".since")) == ["Still cutting at 07:00", "Waiting since 06:00"]
  expect tab.texts(css(".offers")) == ["Left for the next shift", "Bolter 06:18"]
  drag_card(tab, "North 300 t", :extend)
  expect tab.is_visible("Bolter couldn't start at North before the shift ends.")
}

test "a card keeps its buttons while any machine can start in time" {
  var sheet = sheet_of([])
  sheet.mine.set_machine(MachineId(9), Machine {
    ..sheet.mine.machines[miner],
    name: "Late",
    delay: 500,
  })

  expect open_with(sheet).texts(css(".offer")) == ["Miner 06:15", "Late too late", "Bolter 06:08"]
}

test "a card shows a job that ends just as the shift does, and one that the last shift began" {
  tab = open_with(sheet_of([(miner, north)], minutes: 75))
  expect tab.texts(css(".since"))[0] == "Cutting until 07:15"

  next = sheet_of([(miner, north)], minutes: 60).next_shift()
  expect open_with(Worksheet { ..next, orders: [] }).texts(css(".since"))[0]
    == "45 min already done"
}

test "a machine that's trapped in a heading is named" {
  mine = with_width(starting_at(sheet_of([]).mine, rig, north), north_road, :closed)
  tab = open_with(Worksheet { ..sheet_of([]), mine })
  tab.click("Send Miner to North")
  expect tab.is_visible("Rig is in North, and has no way out.")
}

test "cards can be arranged within a column, which plans nothing" {
  tab = open_with(sheet_of([(miner, north)]))
  tab.press_in("Move South", "space")
  tab.press("up")
  tab.press("space")
  tab.reload()
  expect columns(tab) == [[], ["South 500 t", "North 300 t"], []] and listed(tab).size == 1
}

test "a card that's dragged across the buttons of others keeps its own preview" {
  tab = test_tabs.open_tab("/")
  tab.point_at(css(".heading-card h3", text: "South 1 380 t"), 10.0, 5.0)
  tab.pointer_down()
  tab.point_at(css(".stage[data-stage=secure] .cards"), 50.0, 60.0)
  wait(1s)
  expect tab.count(css(".route line")) == 4
  expect tab.name_of(css(".preview[data-look=job]")) == "Miner 1: Cut South 1, 08:10–09:20"
}

test "a machine that starts at a bend is named until it has been sent out of the way" {
  tab = open_with(Worksheet { ..sheet_of([]), mine: starting_at(bent_mine(), miner, corner) })
  tab.click("Send Bolter to E1")
  expect tab.is_visible("Miner starts at a bend, and blocks the way until it has driven out.")
  expect tab.is_disabled("Undo")
  tab.click("Send Miner to W1")
  tab.click("Send Bolter to E1")
  expect listed(tab) == ["Cut W1 Miner, 06:15–07:15", "Secure E1 Bolter, 06:35–07:05"]
}

test "an order that was given before a machine was put at a bend is flagged with its name" {
  tab = open_with(Worksheet {
    ..sheet_of([(bolter, e1)]),
    mine: starting_at(bent_mine(), miner, corner),
  })

  expect tab.has_text(css(".what"), "Miner starts at a bend")
}

test "a long column gives its count, and says that it has more to scroll to" {
  tab = open_with(large_sheet(60))
  tab.resize(1440, 900)
  expect tab.texts(css(".stage .count")) == ["6", "5", "5"]
  expect tab.texts(css(".stage .more")) == ["3 more below", "2 more below", "2 more below"]
}

fn expect_hidden_cards_are_counted(tab: BrowserTab) {
  wait(1s)
  for stage in Stage.all {
    column = ".stage[data-stage={stage.name}]"
    frame = tab.bounding_box(css("{column} .cards"))
    cards = tab.bounding_boxes(css("{column} .cards > li"))
    above = cards.count(card => card.y < frame.y - 1.0)
    below = cards.count(card => card.y + card.height > frame.y + frame.height + 1.0)
    expect tab.texts(css("{column} .count")) == ["{cards.size}"]
    expect tab.texts(css("{column} .more"))
      == [(above, "above"), (below, "below")]
        .filter(((count, _)) => count > 0)
        .map(((count, side)) => "{count} more {side}")
  }
}

test "a column counts the cards that are out of sight, as it's scrolled, resized and changed" {
  set_time_limit(120s)
  tab = open_with(large_sheet(60))
  for (width, height) in [(1440, 2000), (390, 800), (1024, 700), (1440, 900)] {
    tab.resize(width, height)
    expect_hidden_cards_are_counted(tab)
  }

  for distance in [60.0, 2000.0] {
    tab.scroll_by(css(".stage[data-stage=cut] .cards"), 0.0, distance)
    expect_hidden_cards_are_counted(tab)
  }

  tab.click("Send Miner 3 to Room 15")
  expect_hidden_cards_are_counted(tab)
  expect tab.texts(css(".stage .count")) == ["5", "6", "5"]
}
