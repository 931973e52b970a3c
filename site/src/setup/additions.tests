import ../testing/small_mine { fork, north, north_road, shop, small_mine }

test "a new heading goes where there's room, at the end of a passage of its own" {
  var site = small_mine()
  added = add_heading(edit site, fork)
  expect site.places[added].name == "Heading 1"
    and site.places[added].spot == Spot { x: 660, y: 300 }
  expect site.passages.values().last() == Passage { a: fork, b: added, meters: 160, width: :single }
  second = add_heading(edit site, fork)
  expect site.places[second].name == "Heading 2"
    and site.places[second].spot != site.places[added].spot
}

test "a place can only be joined to a junction that it isn't joined to" {
  var site = small_mine()
  added = add_junction(edit site, fork)
  expect joinable(site, shop) == [added] and joinable(site, fork).is_empty()
  expect joinable(site, north).is_empty()
  site.remove_passage(north_road)
  expect joinable(site, north) == [shop, fork, added]
}

test "a name is taken whatever its case" {
  expect small_mine().is_name_taken("NORTH") and small_mine().is_name_taken("rig")
  expect not small_mine().is_name_taken("North 2")
}

expect spot_near(Point { x: -30.0, y: 9000.0 }) == Spot { x: 0, y: 600 }
