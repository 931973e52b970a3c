import ./assignment { Assignment }
import ./mine { Machine, Meters, Passage, Place, Spot }
import ./plan { Refusal }
import ../testing/bent_mine { bent_mine, corner, e1, e2, east, w1, w2, west }
import ../testing/building { narrow, starting_at, with_width }
import ../testing/models { is_a_bend, stretch_of }
import ../testing/plans { assignments, making_way, planned }
import ../testing/random_mine { random_mine }
import ../testing/small_mine { bolter, miner, rig }

const yard = PlaceId(9)

fn with_yard(take mine: Mine, passage: Passage) -> Mine {
  mine.set_place(yard, Place { name: "Yard", spot: Spot { x: 500, y: 50 } })
  mine.set_passage(PassageId(9), passage)
  mine
}

// When the last order's machine sets off, starts its job and finishes it.
fn times(all: [Assignment]) -> (Int, Int, Int) {
  last = all[all.size - 1]
  (last.journey()[0].start, last.start(), last.end())
}

test "a stretch has just the passages that bends join" (seed: u32) {
  mine = random_mine(seed)
  found = Stretches(mine)
  for place, _ in mine.places { expect found.has_bend_at(place) == is_a_bend(mine, place) }
  for one, _ in mine.passages {
    stretch = stretch_of(mine, one)
    for other, _ in mine.passages { expect found.joins(one, other) == stretch.has(other) }
  }
}

test "machines pass where one passage is double-width, or there's a third that's closed" {
  mine = each(
    with_width(bent_mine(), PassageId(1), :double),
    with_yard(bent_mine(), Passage { ..narrow(corner, yard, 10), width: :closed }),
  )

  expect times(assignments(mine, [(miner, w1), (bolter, e1)])) == (0, 25, 55)
}

test "each passage of a stretch is rounded up by itself" {
  var mine = bent_mine()
  mine.set_passage(PassageId(1), narrow(west, corner, 101))
  mine.set_passage(PassageId(2), narrow(corner, east, 101))
  expect assignments(mine, [(miner, w1)])[0].journey().map(it => it.end) == [11, 22, 27]
}

test "a machine backs out past every bend" {
  var mine = starting_at(bent_mine(), miner, west)
  mine.remove_place(e2)
  both = assignments(mine, [(bolter, e1), (rig, e1)])
  expect both.map(it => (it.start(), it.end())) == [(25, 55), (105, 125)]
  expect making_way(both[1]).map(it => (it.to, it.start, it.end))
    == [(east, 55, 60), (corner, 60, 70), (west, 70, 80)]
  expect times(both) == (80, 105, 125)
}

test "a machine that starts at a bend holds its stretch until it has driven out" {
  mine = starting_at(bent_mine(), miner, corner)
  expect planned(mine, [(bolter, e1)]) fails Refusal.blocked(miner)
  expect times(assignments(mine, [(miner, w1)])) == (0, 15, 75)
  expect times(assignments(mine, [(miner, w1), (bolter, e1)])) == (10, 35, 65)
}

test "nobody slips through while the machine at the bend is out of service" {
  var mine = bent_mine()
  mine.set_machine(miner, Machine { ..mine.machines[miner], place: corner, delay: 100 })
  expect times(assignments(mine, [(miner, w1), (bolter, e1)])) == (110, 135, 165)
}

test "two machines that start in one stretch block each other" {
  mine = starting_at(starting_at(bent_mine(), miner, corner), bolter, corner)
  expect planned(mine, [(miner, w1)]) fails Refusal.blocked(bolter)
  expect planned(mine, [(bolter, e1)]) fails Refusal.blocked(miner)
}

test "a machine at a bend blocks the one that would have to back out for it" {
  var mine = starting_at(starting_at(bent_mine(), miner, e1), bolter, corner)
  mine.remove_place(e2)
  expect planned(mine, [(bolter, e1)]) fails Refusal.blocked(bolter)
}

test "a machine that there's a way round isn't blamed" {
  var mine = with_yard(starting_at(bent_mine(), miner, corner), narrow(yard, e1, 50))
  mine.set_passage(PassageId(5), narrow(east, yard, 50))
  mine.set_passage(PassageId(8), narrow(west, east, 900))
  expect planned(starting_at(mine, rig, yard), [(bolter, e1)]) fails Refusal.blocked(rig)
  expect times(assignments(mine, [(bolter, e1)])) == (0, 100, 130)
}

test "a machine with only bends to back out to is trapped" {
  var mine = starting_at(starting_at(bent_mine(), miner, e1), bolter, w1)
  mine.remove_machine(rig)
  for heading in [w2, e2] { mine.remove_place(heading) }
  expect planned(mine, [(bolter, e1)]) fails Refusal.trapped(miner)
}

test "a ring of bends leads nowhere" {
  var mine = starting_at(starting_at(bent_mine(), bolter, e1), rig, e2)
  for id in 3..=6 { mine.remove_passage(PassageId(id)) }
  mine.set_passage(PassageId(3), narrow(west, east, 100))
  expect planned(mine, [(miner, w1)]) fails Refusal.no_way_there
}

// E1 is at the end of the stretch, and has a second way in from the Yard, as only a file can give
// it.
fn with_back_door(meters: Meters) -> Mine {
  var mine = with_yard(starting_at(bent_mine(), miner, west), narrow(yard, e1, meters))
  mine.remove_place(e2)
  mine
}

test "a machine that starts at a bend does its waiting at a junction" {
  mine = starting_at(starting_at(with_back_door(10), bolter, yard), rig, corner)
  journey = assignments(mine, [(bolter, e1), (rig, e1)])[1].journey()
  expect journey.map(it => (it.to, it.start)) == [(west, 0), (corner, 12), (east, 22), (e1, 32)]
}

test "the shift's end leaves no machine backing out through a stretch" {
  var mine = starting_at(with_back_door(1000), miner, e1)
  mine.set_machine(bolter, Machine { ..mine.machines[bolter], place: yard, speed: 1000 })
  mine.set_machine(miner, Machine { ..mine.machines[miner], delay: 40 })
  expect times(assignments(mine, [(bolter, e1)], minutes: 66)) == (45, 46, 76)
  expect planned(mine, [(bolter, e1)], minutes: 65) fails Refusal.too_late
}
