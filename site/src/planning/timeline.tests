import test_tabs { BrowserTab, css }
import ../opening { open_with }
import ../rules/mine { Machine }
import ../rules/small_mine { bolter, main_road, miner, north, rig, sheet_of, with_width }

with test_tabs

fn bars(tab: BrowserTab, lane: Int) -> List<Text> {
  selector = ".track:nth-child({lane + 2}) .bar"
  List.filled_by(tab.count(css(selector)), at => tab.name_of(css("{selector}:nth-child({at + 1})")))
}

test "the timeline shows the same steps by machine, by heading and by narrow passage" {
  tab = open_with(sheet_of([(miner, north), (bolter, north)]))
  expect tab.texts(css(".names span")) == ["Miner", "Bolter", "Rig"]
  expect bars(tab, 1) == [
    "Bolter: Wait at Shop for Miner, 06:00–06:10",
    "Bolter: Drive from Shop to Fork, 06:10–06:14",
    "Bolter: Wait at Fork for Miner, 06:14–07:20",
    "Bolter: Drive from Fork to North, 07:20–07:22",
    "Bolter: Secure North, 07:22–07:52",
  ]

  tab.click("Headings")

  // The bolter's bar only has room for its initial.
  expect tab.texts(css(".bar span")) == ["Miner", "B"] and bars(tab, 1).is_empty()

  tab.click("Narrow passages")
  expect tab.texts(css(".names span")) == ["Shop – Fork", "Fork – North", "Fork – South"]
  expect bars(tab, 0) == [
    "Miner: Drive from Shop to Fork, 06:00–06:10",
    "Bolter: Drive from Shop to Fork, 06:10–06:14",
  ]
}

test "a bar is drawn to scale and stops at the shift's end, and a click moves the map there" {
  tab = open_with(sheet_of([(miner, north)], minutes: 60))
  tracks = tab.bounding_box(css(".tracks"))
  job = tab.bounding_box(css(".bar.runs-on"))
  expect (job.x - tracks.x).is_near(tracks.width / 4.0, 1.0)
    and job.width.is_near(tracks.width * 0.75, 1.0)

  tab.point_at(css(".tracks"), tracks.width / 3.0, 10.0)
  tab.pointer_down()
  tab.pointer_up()
  expect tab.texts(css(".clock")) == ["06:20"]
}

test "the hours are marked on the hour, and a late machine is shown as out of service" {
  var sheet = sheet_of([], minutes: 120)
  sheet.shift.starts_at = 23 * 60 + 30
  sheet.mine.set_machine(rig, Machine { ..sheet.mine.machines[rig], delay: 45 })
  tab = open_with(sheet)
  expect tab.texts(css(".hours span")) == ["00:00", "01:00"]
  expect bars(tab, 2) == ["Rig: Out of service, 23:30–00:15"]
}

test "a double-width passage isn't among the narrow ones" {
  var sheet = sheet_of([])
  sheet.mine = with_width(sheet.mine, main_road, :double)
  tab = open_with(sheet)
  tab.click("Narrow passages")
  expect tab.texts(css(".names span")) == ["Fork – North", "Fork – South"]
}
