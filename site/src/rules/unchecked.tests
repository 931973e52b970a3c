import ./random_mine { random_mine }
import ./small_mine { fork, miner, shop, small_mine, south }

fn unchecked_of(mine: Mine) -> UncheckedMine {
  UncheckedMine { places: mine.places, passages: mine.passages, machines: mine.machines }
}

test "a mine that breaks no rule passes the check, and isn't changed by mending" (seed: u32) {
  mine = random_mine(seed)
  expect unchecked_of(mine).check() succeeds
  expect json.encode(unchecked_of(mine).mended()) == json.encode(mine)
}

test "mending loses no place or machine, whatever their names" {
  name: Name = each(Name("North"), " ", "é".repeat(30))
  mine = random_mine(u32(each(0..5)))
  var saved = unchecked_of(mine)
  for id, place in mine.places { saved.places[id] = Place { ..place, name } }
  for id, machine in mine.machines { saved.machines[id] = Machine { ..machine, name } }

  mended = saved.mended()
  expect mended.passages == mine.passages
  expect mine.places.all((id, place) => Place { ..mended.places[id], name: place.name } == place)
  expect mine.machines.all((id, it) => Machine { ..mended.machines[id], name: it.name } == it)
}

test "mending numbers a name that's blank or taken, and keeps the first of two passages" {
  var saved = unchecked_of(small_mine())
  saved.places[fork].name = " "
  saved.places[south].name = "north"
  saved.machines[miner].name = "North"
  saved.passages[PassageId(9)] = Passage { a: fork, b: shop, meters: 5, width: :double }

  mended = saved.mended()
  expect mended.places.values().map(it => it.name) == ["Shop", "Unnamed (2)", "North", "north (2)"]
  expect mended.machines[miner].name == "North (3)" and mended.passages == small_mine().passages
}

test "mending doesn't give one heading the name that another already has" {
  var saved = unchecked_of(small_mine())
  saved.places[fork].name = "North"
  saved.places[south].name = "North (2)"
  expect saved.mended().places.values().map(it => it.name)
    == ["Shop", "North", "North (3)", "North (2)"]
}
