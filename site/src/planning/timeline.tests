import test_tabs { BrowserTab, css }
import ../rules/downtime { Downtime }
import ../rules/mine { Machine }
import ../testing/bent_mine { bent_sheet, east_road, interrupted_hour, w1 }
import ../testing/building { down, with_width }
import ../testing/opening { open_with }
import ../testing/small_mine { bolter, main_road, miner, north, rig, sheet_of }

with test_tabs

fn bars(tab: BrowserTab, lane: Int) -> List<Text> {
  selector = ".track:nth-child({lane + 2}) .bar"
  List.filled_by(tab.count(css(selector)), at => tab.name_of(css("{selector}:nth-child({at + 1})")))
}

test "the timeline shows the same steps by machine, by heading and by narrow passage" {
  tab = open_with(sheet_of([(miner, north), (bolter, north)]))
  expect tab.texts(css(".names span")) == ["Miner", "Bolter", "Rig"]
  expect bars(tab, 1) == [
    "Bolter: Wait at Shop for Miner, 06:00–06:10",
    "Bolter: Drive from Shop to Fork, 06:10–06:14",
    "Bolter: Wait at Fork for Miner, 06:14–07:20",
    "Bolter: Drive from Fork to North, 07:20–07:22",
    "Bolter: Secure North, 07:22–07:52",
  ]

  tab.click("Headings")

  // The bolter's bar only has room for its initial.
  expect tab.texts(css(".bar span")) == ["Miner", "B"] and bars(tab, 1).is_empty()

  tab.click("Narrow passages")
  expect tab.texts(css(".names span")) == ["Shop – Fork", "Fork – North", "Fork – South"]
  expect bars(tab, 0) == [
    "Miner: Drive from Shop to Fork, 06:00–06:10",
    "Bolter: Drive from Shop to Fork, 06:10–06:14",
  ]
}

test "a bar is drawn to scale and stops at the shift's end, and a click moves the map there" {
  tab = open_with(sheet_of([(miner, north)], minutes: 60))
  tracks = tab.bounding_box(css(".tracks"))
  job = tab.bounding_box(css(".bar.runs-on"))
  expect (job.x - tracks.x).is_near(tracks.width / 4.0, 1.0)
    and job.width.is_near(tracks.width * 0.75, 1.0)

  tab.point_at(css(".tracks"), tracks.width / 3.0, 10.0)
  tab.pointer_down()
  tab.pointer_up()
  expect tab.texts(css(".clock")) == ["06:20"]
}

test "the hours are marked on the hour, and a late machine is shown as out of service" {
  var sheet = sheet_of([], minutes: 120)
  sheet.shift.starts_at = 23 * 60 + 30
  sheet.mine.set_machine(rig, Machine { ..sheet.mine.machines[rig], delay: 45 })
  tab = open_with(sheet)
  expect tab.texts(css(".hours span")) == ["00:00", "01:00"]
  expect bars(tab, 2) == ["Rig: Out of service, 23:30–00:15"]
}

test "a double-width passage isn't among the narrow ones" {
  var sheet = sheet_of([])
  sheet.mine = with_width(sheet.mine, main_road, :double)
  tab = open_with(sheet)
  tab.click("Narrow passages")
  expect tab.texts(css(".names span")) == ["Fork – North", "Fork – South"]
}

fn looks(tab: BrowserTab, lane: Int) -> List<Text> {
  selector = ".track:nth-child({lane + 2}) .bar"
  List.filled_by(
    tab.count(css(selector)),
    at => tab.attribute(css("{selector}:nth-child({at + 1})"), "data-look") else "",
  )
}

test "stops and closures are told from waits, and a closure is on all of its stretch" {
  closure = Downtime { ..down(:passage(east_road), 15, 45), reason: "Belt" }
  tab = open_with(bent_sheet([(miner, w1)], [closure, down(:machine(miner), 100, 30)]))
  closed = "Closure of Corner – East: Belt, 06:15–07:00"
  expect tab.texts(css(".names span")) == ["Miner", "Bolter", "Rig", "Corner – East"]
  expect looks(tab, 0) == ["wait", "drive", "drive", "drive", "job", "stop", "job"]
  expect bars(tab, 0)[0] == "Miner: Wait at East for the closure of Corner – East, 06:00–07:00"
  expect bars(tab, 3) == [closed] and looks(tab, 3) == ["closure"]

  tab.click("Headings")
  expect bars(tab, 0)[1..] == [
    "Miner: Cut W1, 07:25–07:40",
    "Miner: Cut W1, 08:10–08:55",
    "Miner: Stop at W1, 07:40–08:10",
  ]

  tab.click("Narrow passages")
  expect [0, 1, 2].map(lane => bars(tab, lane).has(closed)) == [true, true, false]
}

test "the part of a paused job that's after the shift has no bar" {
  tab = open_with(interrupted_hour())
  expect looks(tab, 0)[3..] == ["stop", "job", "stop"]
  expect tab.name_of(css(".bar.runs-on")) == "Miner: Stop at W1, 06:45–07:15"
}

test "a preview marks the bars that it adds, though a stop comes after them" {
  tab = open_with(
    bent_sheet([(miner, w1)], [down(:machine(miner), 400, 30), down(:passage(east_road), 400, 5)])
  )
  tab.hover("Send Miner to W2")
  expect tab.name_of(css(".preview[data-look=job]")) == "Miner: Cut W2, 07:35–08:35"
  expect tab.count(css(".preview[data-look=closure]")) == 0
}
