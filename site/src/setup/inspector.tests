import test_tabs { BrowserTab, css, role }
import ../rules/example
import ../testing/bent_mine { bent_mine, crossing }
import ../testing/building { with_width }
import ../testing/gestures { enter, pick, start_next_shift }
import ../testing/opening { open_setup }
import ../testing/reading { listed }
import ../testing/saves { save_in_unheard_tab }
import ../testing/small_mine { bolter, main_road, miner, north, sheet_of, south }

with test_tabs

test "changing a passage changes the times of the plan" {
  tab = open_setup(sheet_of([(miner, north), (bolter, south)]))
  pick(tab, "Shop – Fork")
  enter(tab, "Length in meters", "200")
  tab.type("Width", "double")
  tab.click("Plan")
  expect listed(tab) == ["Cut North Miner, 06:25–07:25", "Secure South Bolter, 06:12–06:52"]
}

test "a length that makes no sense isn't saved" {
  tab = open_setup(sheet_of([]))
  pick(tab, "Shop – Fork")
  enter(tab, "Length in meters", each("0", "", "far"))
  expect tab.texts(css(".tunnel"))[0] == "100 m" and tab.is_disabled("Undo")
}

test "a junction is added, joined up and given a heading" {
  tab = open_setup(sheet_of([]))
  pick(tab, "Fork")
  tab.click("Add a junction from here")
  enter(tab, "Name", " East bay ")
  tab.click("Add a heading from here")
  tab.click("Add a passage to…")
  tab.click(role(:menuitem, "Shop"))
  expect tab.texts(css("aside h2")) == ["East bay – Shop"]
  expect tab.texts(css(".tunnel"))[3..] == ["160 m", "160 m", "560 m"]
  tab.click("Plan")
  expect tab.is_visible("Send Miner to Heading 1")
}

test "a name that's blank or taken is turned down" {
  tab = open_setup(sheet_of([]))
  pick(tab, "Fork")
  enter(tab, "Name", "north")
  expect tab.is_visible("Something else is already called north.") and tab.value("Name") == "Fork"
  enter(tab, "Name", "  ")
  expect tab.is_visible("Enter a short name.") and tab.is_disabled("Undo")
}

test "a name that another tab has just used is turned down, though this one hasn't heard" {
  tab = open_setup(sheet_of([]))
  pick(tab, "Fork")
  var newer = sheet_of([])
  newer.mine.set_place(south, Place { ..newer.mine.places[south], name: "Crosscut" })
  save_in_unheard_tab(tab, newer)
  enter(tab, "Name", "Crosscut")
  expect tab.is_visible("That wasn't done, because the plan was changed in another tab.")
    and tab.value("Name") == "Fork"
  enter(tab, "Name", "Crosscut")
  expect tab.is_visible("Something else is already called Crosscut.")
    and tab.value("Name") == "Fork"
}

test "a passage that another tab has narrowed isn't widened again by a change to its length" {
  var wide = sheet_of([])
  wide.mine = with_width(wide.mine, main_road, :double)
  tab = open_setup(wide)
  pick(tab, "Shop – Fork")
  save_in_unheard_tab(tab, sheet_of([]))
  enter(tab, "Length in meters", "200")
  expect tab.value("Width") == "single"
}

test "a removed heading takes its jobs with it, and a place with a machine stays" {
  tab = open_setup(sheet_of([(miner, north), (bolter, south)]))
  pick(tab, "Shop")
  tab.click("Remove Shop")
  expect tab.is_visible("A machine starts the shift there. Move it first.")
  pick(tab, "North")
  tab.click("Remove North")
  expect tab.texts(css("aside h2")) == ["Tunnel layout"]
  tab.click("Plan")
  expect listed(tab) == ["Secure South Bolter, 06:08–06:48"]
}

test "machines pass at a bend that's marked as a bay, which lasts a reload and a shift" {
  tab = open_setup(crossing(bent_mine()))
  pick(tab, "Corner")
  warning = "This is a bend, so machines can't wait or pass here."
  expect tab.is_visible(warning) and tab.texts(css(".room")) == ["bend"]
  expect tab.count(css(".chamber.bend")) == 1
  tab.click("Passing bay")
  expect not tab.is_visible(warning) and tab.count(css(".chamber.bend")) == 0

  tab.reload()
  expect listed(tab) == ["Cut W1 Miner, 06:25–07:25", "Secure E1 Bolter, 06:25–06:55"]
  tab.click("Handover")
  start_next_shift(tab)
  expect tab.is_visible("Shift 14:00–22:00") and tab.texts(css(".room")) == ["passing bay"]

  tab.click("Mine")
  pick(tab, "Corner")
  expect tab.is_checked("Passing bay")
  tab.click("Passing bay")
  tab.click("Plan")
  expect tab.texts(css(".room")) == ["bend"]
}

test "a new mine's Workshop is a bay, so its machines aren't stuck between two headings" {
  tab = open_setup(example.blank())
  pick(tab, "Workshop")
  expect tab.is_checked("Passing bay")
  for button in [
    "Add a heading from here",
    "Add a miner",
    "Add a heading from here",
    "Add a bolter",
  ] {
    tab.click(button)
  }

  tab.click("Plan")
  tab.click("Send Miner 1 to Heading 2")
  expect listed(tab) == ["Cut Heading 2 Miner 1, 06:14–07:34"]
}
