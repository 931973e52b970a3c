import ../testing/building { starting_at }
import ../testing/small_mine { bolter, fork, main_road, miner, north, shop, small_mine, south }

test "a mine lists its headings, its junctions and the machines for each stage" {
  mine = small_mine()
  expect mine.headings() == [north, south] and mine.junctions() == [shop, fork]
  expect mine.machines_for(:secure) == [bolter]
}

test "a heading has room for one machine, and a junction for any number" {
  mine = starting_at(small_mine(), miner, north)
  expect starting_at(mine, bolter, north) fails LayoutError.heading_taken
  expect starting_at(mine, miner, north) == mine
  expect starting_at(starting_at(mine, miner, fork), bolter, fork).machines[bolter].place == fork
}

test "a passage joins two different places that exist" {
  var mine = small_mine()
  passage = mine.passages[main_road]
  expect mine.set_passage(main_road, Passage { ..passage, b: shop }) fails LayoutError.same_ends
  expect mine.set_passage(main_road, Passage {
    ..passage,
    b: PlaceId(9),
  }) fails LayoutError.no_such_place
}

test "two places have at most one passage between them, whichever way round it's entered" {
  var mine = small_mine()
  (a, b) = each((shop, fork), (fork, shop))
  passage = Passage { a, b, meters: 30, width: :double }
  expect mine.set_passage(PassageId(9), passage) fails LayoutError.already_joined
  expect mine.set_passage(main_road, passage) succeeds
}

test "a place or a machine can keep its name, but can't have a blank one or another's" {
  var mine = small_mine()
  (place, machine) = (mine.places[north], mine.machines[miner])
  taken: Name = each(Name("south"), "BOLTER")
  expect mine.set_place(north, Place { ..place, name: taken }) fails LayoutError.name_taken(_)
  expect mine.set_machine(miner, Machine { ..machine, name: taken }) fails LayoutError.name_taken(_)
  expect mine.set_place(north, Place { ..place, name: " " }) fails LayoutError.blank_name
  expect mine.set_machine(miner, Machine { ..machine, name: " " }) fails LayoutError.blank_name
  expect mine.set_place(north, Place { ..place, name: "NORTH" }) succeeds
  expect mine.set_machine(miner, Machine { ..machine, name: "miner" }) succeeds
}

test "a place goes with its passages, but not from under a machine" {
  var mine = small_mine()
  expect mine.remove_place(shop) fails LayoutError.machine_there
  mine.remove_place(north)
  expect mine.places.keys() == [shop, fork, south] and mine.passages.size == 2
}

test "a saved mine reads back, unless it has two machines in one heading" {
  mine = starting_at(small_mine(), miner, north)
  expect json.try_decode<Mine>(json.encode(mine)) == mine
  expect json.try_decode<Mine>(json.encode(mine).replace(`"place":1`, `"place":3`)) is none
}

test "nor does one read back with a name or a passage that's there twice, or a blank name" {
  (from, to) = each(
    ("South", "north"),
    ("Bolter", "Rig"),
    ("Rig", "Shop"),
    ("Fork", " "),
    ("Rig", " "),
    (`"a":2,"b":3`, `"a":2,"b":1`),
  )

  expect json.try_decode<Mine>(json.encode(small_mine()).replace(from, to)) is none
}
