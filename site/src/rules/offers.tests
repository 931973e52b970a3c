import ./mine { Machine, MachineId, Place, Spot }
import ../testing/plans { planned }
import ../testing/small_mine { miner, north, small_mine }

fn sent(drop: Drop) -> MachineId? {
  if drop is :sends(offer) { offer.order.machine } else { none }
}

test "a drop prefers a machine that can do the job, and then one that's only too late" {
  (cut_off, late, island) = (MachineId(8), MachineId(9), PlaceId(9))
  var mine = small_mine()
  able = copy mine.machines[miner]
  mine.remove_machine(miner)
  mine.set_place(island, Place { name: "Island", spot: Spot { x: 0, y: 0 } })
  mine.set_machine(cut_off, Machine { ..able, name: "Cut off", place: island })
  mine.set_machine(late, Machine { ..able, name: "Late", delay: 500 })
  expect sent(drop_on(planned(mine, []), north, :secure)) == late

  mine.set_machine(miner, able)
  expect sent(drop_on(planned(mine, []), north, :secure)) == miner
}
