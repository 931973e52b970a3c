// All that the planner has entered, which is what's saved. Times and routes are never saved.
// They're worked out again from the orders, so they follow any change to the mine.
import json { Json }
import ./next_shift
import ./carryover
import ./downtime { Downtime }
import ./mine { Mine, PlaceId }
import ./outcome
import ./order { Order }
import ./plan { Assigned, Plan, Progress, Refusal }
import ./shift { Shift }
import ./step { Step }

// `card_order` is how the planner has arranged the board, and has no effect on the plan.
pub data Worksheet {
  mine: Mine,
  shift: Shift,
  orders: List<Order> = [],
  card_order: List<PlaceId> = [],
  downtime: List<Downtime> = [],
}

pub Worksheet is Json { is_saved = true }

// A change to the mine can leave an order stalled. It's kept, in case the change is reversed.
// `turn` counts the earlier orders that are just the same.
pub data Entry { order: Order, turn: Int, progress: Progress }

// The plan that the orders come to, and an entry for each of them.
pub data Replay { plan: Plan, entries: List<Entry> }

spec fn listed_steps(entries: [Entry]) -> [Step] {
  entries.flat_map(entry => if entry.progress is :planned(it) { it.steps[..] } else { [] })
}

// The steps end with the order's machine at its place. A job's are drives and then that job, and a
// move's are only drives by its machine.
spec fn is_as_ordered(order: Order, steps: [Step]) -> Bool {
  last = steps.last() else return false
  last.machine == order.machine and match order.errand {
    :job(heading) => last.is_job_at(heading)
      and every drive in steps[..steps.size - 1] { drive.action is :drive(_) }
    :move(junction) => last.to == junction
      and every drive in steps { drive.action is :drive(_) and drive.machine == order.machine }
  }
}

pub fn Worksheet.replay(self) -> Replay {
  claim identical(result.plan.schedule.mine, @mine) and result.plan.minutes == @shift.minutes
  claim result.plan.schedule.downtime == @downtime.filter(it => it.start < @shift.minutes)
  claim result.entries.map(entry => entry.order) == @orders

  // The plan has just the steps of the entries that are listed as planned, and each of those is
  // what was ordered.
  claim result.plan.schedule.steps == listed_steps(result.entries)
  claim every entry in result.entries {
    if entry.progress is :planned(it) { is_as_ordered(entry.order, it.steps) }
  }

  var plan = Plan(@mine, @shift.minutes, @downtime), entries = List<Entry>()
  for at, order in @orders {
    invariant plan.schedule.steps == listed_steps(entries)
    invariant every entry in entries {
      if entry.progress is :planned(it) { is_as_ordered(entry.order, it.steps) }
    }

    progress = {
      Assigned { plan: longer, assignment } = plan.assigning(order)
      plan = longer
      Progress.planned(assignment)
    } catch refusal {
      Progress.stalled(refusal)
    }

    turn = @orders[..at].count(earlier => earlier == order)
    entries.push(Entry { order, turn, progress })
  }

  Replay { plan, entries }
}

// A heading's later jobs were waiting on this one, so they go too, unless it was stalled anyway. A
// move takes nothing with it, and goes with nothing.
pub fn Worksheet.cancel_order(edit self, at: Int) {
  require 0 <= at < @orders.size
  spec later = (old @orders)[at + 1..]
  claim identical(self, Worksheet { ..old self, orders: @orders })
  claim if (old self).replay() returns replay {
    @orders
      == (old @orders)[..at]
        + if (old @orders)[at].errand is :job(heading)
            and replay.entries[at].progress is not :stalled(_) {
              later.filter(order => order.errand != :job(heading))
            } else {
              later
            }
  }

  is_stalled = @replay().entries[at].progress is :stalled(_)
  :job(heading) = @orders.remove(at).errand else return
  if is_stalled { return }
  @orders = @orders[..at] + @orders[at..].filter(order => order.errand != :job(heading))
}

pub data WouldStall { order: Order, refusal: Refusal }

// An earlier order has the first claim on its machine and on the passages.
pub fn Worksheet.reorder(edit self, from: Int, to: Int) {
  claim if fails { @orders == old @orders }
  claim identical(self, Worksheet { ..old self, orders: @orders })
  claim if succeeds {
    @orders[to] == old @orders[from] and @orders.without(to) == (old @orders).without(from)
  }

  var before = @replay().entries
  before.insert(to, before.remove(from))
  reordered = Worksheet { ..self, orders: before.map(entry => entry.order) }
  for at, entry in reordered.replay().entries {
    if entry.progress is :stalled(refusal) and before[at].progress is not :stalled(_) {
      fail WouldStall { order: entry.order, refusal }
    }
  }

  self = reordered
}

// Drops the orders, stops and closures for machines, places and passages that have been removed.
pub fn Worksheet.drop_unknown(edit self) {
  claim every order: Order {
    @orders.has(order)
      == ((old @orders).has(order) and @mine.machines.has(order.machine) and match order.errand {
        :job(heading) => @mine.headings().has(heading)
        :move(junction) => @mine.junctions().has(junction)
      })
  }

  claim every it: Downtime {
    @downtime.has(it)
      == ((old @downtime).has(it) and match it.subject {
        :all_machines => true
        :machine(id) => @mine.machines.has(id)
        :passage(id) => @mine.passages.has(id)
      })
  }

  @downtime = @downtime.filter(it => it.belongs_in(@mine))
  @orders = @orders.filter(order => order.belongs_in(@mine))
}

pub fn Worksheet.cards(self) -> List<PlaceId> {
  @mine.headings().sorted_by(heading => @card_order.find(heading) else @card_order.size)
}

// The following shift, which begins by finishing the jobs that this one leaves running.
pub fn Worksheet.next_shift(self) -> Worksheet {
  claim if @replay() returns replay { carryover.is_handed_on(replay.plan, result.mine) }
  claim if @replay() returns replay {
    result.orders
      == replay.plan.schedule.steps
        .filter(step => step.action is :work(_) and step.end > @shift.minutes)
        .map(job => Order { machine: job.machine, errand: :job(job.to) })
  }

  claim carryover.is_downtime_handed_on(@downtime, @shift.minutes, result.downtime)
  claim result.shift.minutes == @shift.minutes
    and result.shift.starts_at == (@shift.starts_at + @shift.minutes) % (24 * 60)

  plan = @replay().plan
  Worksheet {
    ..self,
    mine: next_shift.mine_at_end(plan),
    shift: @shift.next(),
    orders: next_shift.unfinished_orders(plan),
    downtime: downtime.for_next_shift(@downtime, @shift.minutes),
  }
}
