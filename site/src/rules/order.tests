import ../testing/building { job, move }
import ../testing/small_mine { miner, north }

test "an order that an earlier version saved, with a heading, is still read" {
  expect json.decode<Order>(`{"machine":1,"heading":3}`) == job(miner, north)
}

test "any order is saved as a heading and a flag, and reads back" (machine: u16, place: u16) {
  (order, is_move) = each(
    (job(MachineId(machine), PlaceId(place)), false),
    (move(MachineId(machine), PlaceId(place)), true),
  )

  text = json.encode(order)
  expect text == "\{\"machine\":{machine},\"heading\":{place},\"is_move\":{is_move}}"
  expect json.decode<Order>(text) == order
}
