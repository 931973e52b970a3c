import test_tabs { BoundingBox, BrowserTab, css, open_tab, wait }
import ../rules/example
import ../rules/mine { Machine, MachineId, Place, Spot }
import ../rules/worksheet { Worksheet }
import ../testing/bent_mine { bent_mine, corner }
import ../testing/building { down, move, with_width }
import ../testing/gestures { order_move }
import ../testing/large_mine { large_mine }
import ../testing/opening { open_with }
import ../testing/small_mine { fork, main_road, rig, sheet_of, shop, small_mine }

with test_tabs

fn expect_marks_apart(tab: BrowserTab, count: Int) {
  wait(1s)
  marks = tab.bounding_boxes(css(".machine .aside"))
  expect marks.size == count
  for at, mark in marks { expect not marks[..at].any(other => other.overlaps(mark)) }
}

test "three machines that moves bring to one junction can all be read" {
  set_time_limit(120s)
  tab = open_tab("/")
  tab.click("Clear the plan")
  for machine in ["Miner 2", "Bolter 1"] { order_move(tab, machine, "Belt tip") }

  tab.type("Time in the shift", "60")
  expect_marks_apart(tab, 4)
}

test "twelve machines that start at one junction can all be read, on both maps" {
  set_time_limit(5m)
  junction = each("North bay", "Workshop")
  tab = open_tab("/")
  tab.click("Clear the plan")
  tab.click("Mine")
  for at in 0..8 {
    tab.click(["Add a miner", "Add a bolter", "Add a service rig"][at % 3])
  }

  for kind in ["Miner", "Bolter", "Service rig", "Rig"] {
    for number in 1..=5 {
      field = "Where {kind} {number} starts"
      if tab.is_visible(field) { tab.type(field, junction) }
    }
  }

  expect_marks_apart(tab, 12)
  tab.click("Plan")
  expect_marks_apart(tab, 12)
}

// The mine with twelve machines, which are dealt out among these junctions.
fn crowded(take site: Mine, junctions: [PlaceId], first_number: Int = 1) -> Worksheet {
  for id in site.machines.keys() { site.remove_machine(id) }
  for at in 0..12 {
    stage = Stage.all[at % 3]
    site.set_machine(MachineId(at), Machine {
      name: "{stage.machine} {first_number + at}",
      stage,
      speed: 20,
      place: junctions[at % junctions.size],
    })
  }

  Worksheet { ..sheet_of([], minutes: 60), mine: site }
}

fn with_shop_at(x: Int, y: Int) -> Mine {
  var site = small_mine()
  site.set_place(shop, Place { ..site.places[shop], spot: Spot { x, y } })
  site
}

fn crowds() -> List<Worksheet> {
  panel = example.panel().mine
  setting_off = crowded(with_width(small_mine(), main_road, :double), [shop])
  panel.junctions().map(junction => crowded(panel, [junction])) + [
    crowded(panel, [PlaceId(0), PlaceId(1)]),
    crowded(panel, [PlaceId(4)], first_number: 201),
    Worksheet { ..crowded(panel, [PlaceId(4)]), downtime: [down(:all_machines, 0, 30)] },
    Worksheet { ..setting_off, orders: setting_off.mine.machines.keys().map(id => move(id, fork)) },
    crowded(large_mine(), [PlaceId(6)]),
    crowded(large_mine(), [PlaceId(6), PlaceId(8)]),
    crowded(bent_mine(), [corner]),
    crowded(with_shop_at(0, 0), [shop]),
    crowded(with_shop_at(1000, 600), [shop]),
  ]
}

fn middle(box: BoundingBox) -> Point {
  Point { x: box.x + box.width / 2.0, y: box.y + box.height / 2.0 }
}

test "each of a crowd is on the map, clear of other marks and names, and nearest its own junction" {
  set_time_limit(5m)
  all = crowds()
  sheet = all[each(0..all.size)]
  tab = open_with(sheet)
  for screen in ["Plan", "Mine"] {
    tab.click(screen)
    expect_marks_apart(tab, 12)
    canvas = tab.bounding_box(css(".canvas"))
    names = tab.bounding_boxes(css(".place text"))
    places = tab.bounding_boxes(css(".chamber, .face")).map(middle)
    for at, mark in tab.bounding_boxes(css(".machine rect")) {
      expect canvas.x <= mark.x and mark.x + mark.width <= canvas.x + canvas.width
      expect canvas.y <= mark.y and mark.y + mark.height <= canvas.y + canvas.height
      expect not names.any(name => name.overlaps(mark))
      own = try sheet.mine.places.keys().find(sheet.mine.machines[MachineId(at)].place)
      distance = middle(mark).distance_to(places[own])
      expect places.all(place => middle(mark).distance_to(place) >= distance)
    }
  }
}

test "a machine that has set off is drawn under those that are still standing" {
  tab = open_with(Worksheet { ..sheet_of([]), orders: [move(rig, fork)] })
  expect tab.texts(css(".machine")) == ["M", "B", "R"] and tab.count(css(".tethers line")) == 3
  tab.type("Time in the shift", "1")
  expect tab.texts(css(".machine")) == ["R", "M", "B"] and tab.count(css(".tethers line")) == 2
}
