import ./yields
import ../testing/plans { job_times, jobs_in, planned }
import ../testing/random_mine { random_plan }
import ../testing/small_mine { bolter, miner, north, rig, small_mine, south }

fn choices(plan: Plan) -> List<Choice> {
  best_first(plan.candidates().filter_map(order => some(weigh(plan, order)) catch _ { none }))
}

test "the forecast shows what it costs to let the bolter into the main road first" {
  // The miner starts North at 15 if it leads, and at 19 if it follows. A cut is 5 tons a minute.
  ranked = choices(planned(small_mine(), [], minutes: 60))
  expect ranked.map(it => (it.order.machine, it.assignment.start(), it.outcome.tons))
    == [(miner, 15, 225), (bolter, 8, 205)]
}

test "nothing is offered once the shift is full" {
  plan = planned(small_mine(), [(miner, north), (bolter, south)], minutes: 60)
  expect choices(plan).is_empty() and with_soonest(plan) is none
}

test "the soonest job is the one that trying every candidate finds" (seed: u32) {
  plan = random_plan(seed, 5, has_downtime: each(false, true), has_moves: each(false, true))
  starts = plan.candidates()
    .filter_map(order => some(plan.assigning(order).assignment.start()) catch _ { none })
  expect with_soonest(plan).map(it => job_times(it)[jobs_in(plan).size].0) == starts.min()
}

test "always taking the best choice yields at least the tons that were forecast" (seed: u32) {
  var plan = random_plan(seed, 12, has_downtime: each(false, true)), promised = 0
  while choices(plan).first() is some(best) {
    expect best.outcome.tons >= promised
    promised = best.outcome.tons
    plan = plan.adding(best.order)
  }

  expect yields.tons(plan) >= promised
}

test "a shortlist starts with the soonest job, so keeping to it keeps the forecast" (seed: u32) {
  plan = random_plan(seed, 5)
  first = shortlist(plan, 2).first().map(order => plan.adding(order))
  expect first == with_soonest(plan) and shortlist(plan, 2).size == min(choices(plan).size, 2)
}

test "of two choices with the same tons, the one that leaves more ready to cut is better" {
  choice = choices(planned(small_mine(), []))[0]
  fuller = Choice {
    ..choice,
    outcome: Outcome { ..choice.outcome, tons_ready: choice.outcome.tons_ready + 1 },
  }

  expect best_first([choice, fuller]) == [fuller, choice]
}

test "of two choices that come to the same, the one that starts first is better" {
  // There's time for both jobs whichever goes first, and then the bolter can start at 8.
  var mine = small_mine()
  mine.remove_machine(rig)
  ranked = choices(planned(mine, []))
  expect ranked.map(it => (it.order.machine, it.assignment.start())) == [(bolter, 8), (miner, 15)]
  expect ranked[0].outcome == ranked[1].outcome
}
