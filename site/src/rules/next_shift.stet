// The mine and the orders that a plan leaves for the next shift. carryover.stet defines them.
import ./carryover
import ./cycle { Face }
import ./mine { Machine, MachineId, Mine, PassageId, Place, PlaceId }
import ./order { Order }
import ./plan { Plan }
import ./schedule { has_a_place_of_its_own }

// A heading's face as the next shift will find it.
pub fn face_at_end(plan: Plan, heading: PlaceId) -> Face {
  require plan.schedule.mine.is_heading(heading)
  claim plan.schedule.mine.face(heading) is some(found)
    and carryover.is_face_left(found, plan.schedule, heading, plan.minutes, result)

  face = plan.schedule.mine.face(heading) else panic("it's a heading")
  job = plan.schedule.last_job_at(heading) else return face
  stage = job.stage() else panic("it's a job")
  if job.end <= plan.minutes { return Face { ..face, due: stage.next(), minutes_done: 0 } }
  left = plan.schedule.minutes_left(job, plan.minutes)
  Face { ..face, due: stage, minutes_done: face.lengths.of_stage(stage) - left }
}

// The jobs that are still running when the shift ends, as orders for the next.
pub fn unfinished_orders(plan: Plan) -> List<Order> {
  plan.schedule.steps
    .filter(step => step.action is :work(_) and step.end > plan.minutes)
    .map(job => Order { machine: job.machine, errand: :job(job.to) })
}

pub fn mine_at_end(plan: Plan) -> Mine {
  claim carryover.is_handed_on(plan, result)
  claim never panics

  start = plan.schedule.mine
  var next = Mine()
  {
    for id, place in start.places {
      invariant next.passages.is_empty() and next.machines.is_empty()
      invariant every it: PlaceId {
        next.places.has(it) == (start.places.has(it) and not _rest.has(it))
      }

      invariant every it, left in next.places {
        carryover.is_place_left(plan, it, start.places[it], left)
      }

      next.set_place(id, Place {
        ..place,
        face: if place.face is none { none } else { face_at_end(plan, id) },
      })
    }

    for id, passage in start.passages {
      invariant every it: PassageId {
        next.passages.get(it) == if _rest.has(it) { none } else { start.passages.get(it) }
      }

      next.set_passage(id, passage)
    }

    for id, machine in start.machines {
      invariant every it: MachineId {
        next.machines.has(it) == (start.machines.has(it) and not _rest.has(it))
      }

      invariant every it, left in next.machines {
        carryover.is_machine_left(plan, it, start.machines[it], left)
      }

      proof has_a_place_of_its_own(plan.schedule, id)
      prove not next.is_name_taken(machine.name, except_machine: id)
      prove if next.is_heading(plan.schedule.place_of(id)) {
        every _, other in next.machines { other.place != plan.schedule.place_of(id) }
      }

      delay = max(machine.delay - plan.minutes, 0)
      next.set_machine(id, Machine { ..machine, place: plan.schedule.place_of(id), delay })
    }
  } catch _ {
    panic("a plan leaves at most one machine in each heading")
  }

  next
}
