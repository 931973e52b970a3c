import ../testing/random_mine { random_mine }
import ../testing/small_mine { fork, miner, shop, small_mine, south }

fn unchecked_of(mine: Mine) -> UncheckedMine {
  UncheckedMine { places: mine.places, passages: mine.passages, machines: mine.machines }
}

test "a mine that breaks no rule passes the check, and isn't changed by mending" (seed: u32) {
  mine = random_mine(seed)
  expect unchecked_of(mine).check() succeeds
  expect json.encode(unchecked_of(mine).mended()) == json.encode(mine)
}

test "mending loses no place or machine, whatever their names" {
  name: Name = each(Name("North"), " ", "é".repeat(30))
  mine = random_mine(u32(each(0..5)))
  var saved = unchecked_of(mine)
  for id, place in mine.places { saved.places[id] = Place { ..place, name } }
  for id, machine in mine.machines { saved.machines[id] = Machine { ..machine, name } }

  mended = saved.mended()
  expect mended.passages == mine.passages
  expect mine.places.all((id, place) => Place { ..mended.places[id], name: place.name } == place)
  expect mine.machines.all((id, it) => Machine { ..mended.machines[id], name: it.name } == it)
}

test "mending numbers a name that's blank or taken, and keeps the first of two passages" {
  var saved = unchecked_of(small_mine())
  saved.places[fork].name = " "
  saved.places[south].name = "north"
  saved.machines[miner].name = "North"
  saved.passages[PassageId(9)] = Passage { a: fork, b: shop, meters: 5, width: :double }

  mended = saved.mended()
  expect mended.places.values().map(it => it.name) == ["Shop", "Unnamed (2)", "North", "north (2)"]
  expect mended.machines[miner].name == "North (3)" and mended.passages == small_mine().passages
}

test "mending doesn't give one heading the name that another already has" {
  var saved = unchecked_of(small_mine())
  saved.places[fork].name = "North"
  saved.places[south].name = "North (2)"
  expect saved.mended().places.values().map(it => it.name)
    == ["Shop", "North", "North (3)", "North (2)"]
}

table Sample | text: Str {
  plain      | "North"
  alike      | " north"
  second     | "North (2)"
  third      | "north (3)"
  twice      | "North (2) (2)"
  blank      | " "
  unnamed    | "Unnamed (2)"
}

test "after mending, a name that was saved still means the first thing that had it" (
  samples: [Sample; 7],
) {
  var saved = unchecked_of(small_mine())
  for at, id in saved.places.keys() { saved.places[id].name = samples[at].text }
  for at, id in saved.machines.keys() { saved.machines[id].name = samples[4 + at].text }

  mended = saved.mended()
  after = mended.places.values().map(it => it.name) + mended.machines.values().map(it => it.name)
  for sample in samples {
    if names.is_blank(sample.text) { continue }
    expect after.find_where(name => names.are_alike(name, sample.text))
      == samples.find_where(other => names.are_alike(other.text, sample.text))
  }
}
