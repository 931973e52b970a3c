import ./small_mine { bolter, fork, main_road, miner, moved, north, shop, small_mine, south }

test "a mine lists its headings, its junctions and the machines for each stage" {
  mine = small_mine()
  expect mine.headings() == [north, south] and mine.junctions() == [shop, fork]
  expect mine.machines_for(:secure) == [bolter]
}

test "a heading has room for one machine, and a junction for any number" {
  mine = moved(small_mine(), miner, north)
  expect moved(mine, bolter, north) fails LayoutError.heading_taken
  expect moved(mine, miner, north) == mine
  expect moved(moved(mine, miner, fork), bolter, fork).machines[bolter].place == fork
}

test "a passage joins two different places that exist" {
  var mine = small_mine()
  passage = mine.passages[main_road]
  expect mine.set_passage(main_road, Passage { ..passage, b: shop }) fails LayoutError.same_ends
  expect mine.set_passage(main_road, Passage {
    ..passage,
    b: PlaceId(9),
  }) fails LayoutError.no_such_place
}

test "a place goes with its passages, but not from under a machine" {
  var mine = small_mine()
  expect mine.remove_place(shop) fails LayoutError.machine_there
  mine.remove_place(north)
  expect mine.places.keys() == [shop, fork, south] and mine.passages.size == 2
}

test "a saved mine reads back, unless it has two machines in one heading" {
  mine = moved(small_mine(), miner, north)
  expect json.try_decode<Mine>(json.encode(mine)) == mine
  expect json.try_decode<Mine>(json.encode(mine).replace(`"place":1`, `"place":3`)) is none
}
