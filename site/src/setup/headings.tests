import test_tabs { BrowserTab, css, open_tab }
import ../rules/cycle { MinutesDone }
import ../rules/mine { Place }
import ../testing/gestures { choose, enter, start_next_shift }
import ../testing/opening { open_setup }
import ../testing/reading { listed, on_plan, tons }
import ../testing/saves { stored }
import ../testing/small_mine { north, sheet_of }

with test_tabs

test "skipping an unsecured heading on to its cut asks first" {
  tab = open_tab("/")
  tab.click("Mine")
  choose(tab, "First job at North 2", "Cutting")
  expect tab.is_visible("Take securing and extending as done at North 2?")
  tab.click("Cancel")
  expect tab.texts("First job at North 2") == ["Securing"] and tab.is_disabled("Undo")

  choose(tab, "First job at North 2", "Cutting")
  tab.click("Take as done")
  expect tab.texts("First job at North 2") == ["Cutting"] and tab.count(css("dialog")) == 0
  tab.click("Undo")
  expect tab.texts("First job at North 2") == ["Securing"] and tab.is_disabled("Undo")
}

table taken_as_done(from: Stage, to: Stage) -> Str? {
  :cut    | :extend => "cutting and securing"
  :secure | :extend => "securing"
  :secure | :cut    => "securing and extending"
  :extend | :cut    => "extending"
  _       | _       => none
}

fn open_north(due: Stage, minutes_done: MinutesDone) -> BrowserTab {
  var sheet = sheet_of([])
  face = Face { ..(sheet.mine.face(north) else panic("it's a heading")), due, minutes_done }
  sheet.mine.set_place(north, Place { ..sheet.mine.places[north], face })
  open_setup(sheet)
}

test "a change of the first job that skips work or wipes minutes is saved only after a yes" {
  set_time_limit(5m)
  (from, done) = (Stage.all[each(0..3)], each(MinutesDone(0), MinutesDone(5)))
  to = each(from.next(), from.next().next())
  tab = open_north(from, done)
  saved = stored(tab)

  choose(tab, "First job at North", from.doing)
  choose(tab, "First job at North", to.doing)
  jobs = taken_as_done(from, to)
  if jobs is not none or done > 0 {
    question = jobs.map(it => "Take {it} as done at North?") else "Change North to securing?"
    loss = "The 5 minutes of {from.doing.lower_ascii()} already done will be lost."
    for by_key in [true, false] {
      expect tab.is_visible(question) and tab.has_text(css("dialog"), loss) == (done > 0)
      if by_key { tab.press("escape") } else { tab.click("Cancel") }
      expect stored(tab) == saved and tab.is_disabled("Undo")
      expect tab.texts("First job at North") == [from.doing]
      choose(tab, "First job at North", to.doing)
    }

    tab.click(if jobs is none { "Change the job" } else { "Take as done" })
  }

  expect tab.count(css("dialog")) == 0 and stored(tab) != saved
  expect tab.texts("First job at North") == [to.doing]
  expect tab.value("Minutes already done at North") == "0"
}

test "a yes doesn't cover a job that another tab has added since the question" {
  (tab, other) = (open_tab("/"), open_tab("/"))
  tab.click("Mine")
  other.click("Mine")
  choose(tab, "First job at East 2", "Cutting")
  expect tab.is_visible("Take extending as done at East 2?")
  choose(other, "First job at East 2", "Securing")
  tab.click("Take as done")
  expect tab.texts("First job at East 2") == ["Securing"]
  expect tab.is_visible("That wasn't done, because the plan was changed in another tab.")
}

fn open_example() -> BrowserTab {
  tab = open_tab("/")
  tab.click("Mine")
  tab
}

test "raising the minutes of securing that are done asks first, and lowering them doesn't" {
  set_time_limit(120s)
  (tab, field) = (open_example(), "Minutes already done at North 2")
  enter(tab, field, "64")
  expect tab.is_visible("Take 64 minutes of securing as done at North 2?")
  tab.click("Cancel")
  expect tab.value(field) == "0" and tab.is_disabled("Undo")
  expect on_plan(tab, listed)[2] == "Secure North 2 Bolter 1, 06:23–07:28"

  enter(tab, field, "64")
  tab.click("Take as done")
  expect tab.value(field) == "64"
  expect on_plan(tab, listed)[2] == "Secure North 2 Bolter 1, 06:23–06:24"

  enter(tab, field, "20")
  expect tab.count(css("dialog")) == 0
  expect on_plan(tab, listed)[2] == "Secure North 2 Bolter 1, 06:23–07:08"

  for (button, shown) in [("Undo", "64"), ("Undo", "0"), ("Redo", "64")] {
    tab.click(button)
    expect tab.value(field) == shown and tab.count(css("dialog")) == 0
  }
}

test "leaving the minutes of extending asks once, and a cut's minutes ask nothing" {
  set_time_limit(120s)
  tab = open_example()
  tab.type("Minutes already done at East 2", "10")
  if each(true, false) { tab.press("tab") } else { tab.click(css("h2", text: "Headings")) }
  expect tab.is_visible("Take 10 minutes of extending as done at East 2?")
  tab.click("Take as done")
  expect tab.count(css("dialog")) == 0
  expect on_plan(tab, listed)[3] == "Extend East 2 Rig 1, 06:21–06:51"

  enter(tab, "Minutes already done at North 1", "10")
  expect tab.count(css("dialog")) == 0
  expect on_plan(tab, listed)[0] == "Cut North 1 Miner 1, 06:20–07:20"
  expect on_plan(tab, tons) == "1,040 t"
}

test "of a heading's numbers, only more minutes of securing or extending ask, and a no saves nothing" {
  set_time_limit(5m)
  due = Stage.all[each(0..3)]
  tab = open_north(due, 12)
  for (field, typed, is_more_done) in [
    ("Minutes already done at North", "13", true),
    ("Minutes already done at North", "0", false),
    ("Minutes already done at North", "14", true),
    ("Minutes to {due.name} North", "15", false),
    ("Minutes to {due.next().name} North", "10", false),
    ("Tons from a cut of North", "900", false),
  ] {
    (saved, shown) = (stored(tab), tab.value(field))
    enter(tab, field, typed)
    if is_more_done and due != :cut {
      expect tab.is_visible("Take {typed} minutes of {due.doing.lower_ascii()} as done at North?")
      tab.press("escape")
      expect stored(tab) == saved and tab.value(field) == shown
      enter(tab, field, typed)
      tab.click("Take as done")
    }

    expect tab.count(css("dialog")) == 0
    expect stored(tab) != saved and tab.value(field) == typed
  }
}

test "the question about minutes stays open if the field is left for another screen" {
  tab = open_north(:secure, 0)
  tab.type("Minutes already done at North", "1")
  if each(true, false) { tab.tap("Plan") } else { tab.click("Plan") }
  expect tab.is_visible("Take 1 minute of securing as done at North?")
  expect tab.is_visible("The plan will allow only 29 of its 30 minutes.")
  tab.click("Take as done")
  tab.click("Mine")
  expect tab.value("Minutes already done at North") == "1"
}

// The example's second shift of 60 minutes, which finds 40 minutes of North 1's cut done.
fn open_second_hour() -> BrowserTab {
  tab = open_example()
  enter(tab, "Minutes long", "60")
  tab.click("Handover")
  start_next_shift(tab)
  tab.click("Mine")
  tab
}

test "a part-done cut that's made longer asks nothing, and yields the rest by its new length" {
  set_time_limit(120s)
  tab = open_second_hour()
  enter(tab, "Minutes to cut North 1", "100")
  expect tab.count(css("dialog")) == 0
  expect on_plan(tab, listed)[0] == "Cut North 1 Miner 1, 07:00–08:00"
  tab.click("Handover")
  expect tab.texts(css(".faces td"))[..3] == ["North 1", "252 t", "Secure, 35 min"]
  expect tons(tab) == "660 t"
}

test "a machine that's out for a whole shift loses its part-done job's order, but not its minutes" {
  set_time_limit(120s)
  tab = open_second_hour()
  enter(tab, "Minutes that Miner 1 is out", "60")
  tab.click("Plan")
  expect listed(tab)[0]
    == "Cut North 1 Not planned: Miner 1 couldn't start at North 1 before the shift ends."
  expect tons(tab) == "408 t"

  tab.click("Handover")
  start_next_shift(tab)
  expect listed(tab) == ["Cut East 1 Miner 2, 08:00–08:02"]
  expect tab.texts(css(".heading-card h3"))[0] == "North 1 420 t"
  expect tab.texts(css(".since"))[0] == "40 min already done"
}

// Goes to the foot of the list with the arrow keys, past Securing, and then chooses Extending.
fn go_down_to_extending(tab: BrowserTab) {
  saved = stored(tab)
  tab.focus("First job at North 1")
  for key in ["down", "down", "down", "enter"] {
    tab.press(key)
    expect stored(tab) == saved
  }

  expect tab.is_visible("Take cutting and securing as done at North 1?")
}

test "declining a first job that the keys chose leaves the heading as it was" {
  set_time_limit(120s)
  tab = open_example()
  go_down_to_extending(tab)
  tab.click("Cancel")
  expect tab.texts("First job at North 1") == ["Cutting"] and tab.is_disabled("Undo")
  expect on_plan(tab, tons) == "1,100 t"

  chosen_by = each("mouse", "enter", "space")
  if chosen_by == "mouse" {
    choose(tab, "First job at North 1", "Securing")
  } else {
    tab.focus("First job at North 1")
    for key in ["down", "down", chosen_by] { tab.press(key) }
  }

  expect tab.count(css("dialog")) == 0 and on_plan(tab, tons) == "680 t"
}

test "a part-done cut loses its minutes only after a yes, even for securing" {
  set_time_limit(120s)
  (tab, field) = (open_second_hour(), "Minutes already done at North 1")
  go_down_to_extending(tab)
  tab.click("Cancel")
  expect tab.texts("First job at North 1") == ["Cutting"] and tab.value(field) == "40"
  expect on_plan(tab, listed)[0] == "Cut North 1 Miner 1, 07:00–07:30"
  expect on_plan(tab, tons) == "588 t"

  choose(tab, "First job at North 1", "Securing")
  expect tab.has_text(css("dialog"), "The 40 minutes of cutting already done will be lost.")
  tab.click("Change the job")
  expect tab.value(field) == "0" and on_plan(tab, tons) == "408 t"
  tab.click("Undo")
  expect tab.value(field) == "40" and on_plan(tab, tons) == "588 t"
}

test "no key that only moves through the first jobs saves one, however the list is left" {
  set_time_limit(5m)
  (due, way_out) = (Stage.all[each(0..3)], each("escape", "tab"))
  tab = open_north(due, 0)
  saved = stored(tab)
  for key in ["down", "up", "home", "end", "c", "s", "e"] {
    tab.focus("First job at North")
    for pressed in [key, key, way_out] { tab.press(pressed) }
    expect stored(tab) == saved and tab.count(css("dialog")) == 0
    expect tab.texts("First job at North") == [due.doing]
  }
}
