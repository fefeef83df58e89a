// What a change to one request does to everyone's hours and turn. The mutations that start or end a
// hold, or call off a job, make their claims in these terms. None of this runs.
part proofs/alike_desks

import ./fair_queue { Desk }
import ./fairness
import ./rows { Request }
import ./state { State }

// In hundredths, as the rule for the next job counts them.
pub spec fn used(db: State, department_id: Int) -> Int {
  fairness.hundredths_used(db.desk(), department_id)
}

pub spec fn keeps_used_hours(before: State, after: State) -> Bool {
  if before.desk() returns one and after.desk() returns other {
    every id: Int {
      fairness.hundredths_used(other, id) == fairness.hundredths_used(one, id)
    }
  }
}

pub spec fn keeps_queue(before: State, after: State) -> Bool {
  if before.desk() returns one and after.desk() returns other {
    if one.queue() returns jobs and other.queue() returns later_jobs { later_jobs == jobs }
  }
}

// ## Why those claims hold

// Nothing that the queue depends on has changed, apart from this one request.
pub spec fn differ_only_at(before: State, after: State, number: Int) -> Bool {
  identical(after.departments, before.departments)
    and after.period == before.period
    and every other: Int {
      other == number or after.requests.row(other) == before.requests.row(other)
    }
}

pub proof fn hold_moves_nothing(before: State, after: State, number: Int) {
  require differ_only_at(before, after, number)
  require before.requests.row(number) is some(was)
    and after.requests.row(number) is some(now)
    and now == Request { ..was, hold_id: now.hold_id }

  spec is_outside_queue =
    before.requests.row(number) is some(was) and (was.stage is not :waiting or was.estimate is none)
  claim keeps_used_hours(before, after)
  claim if before.is_valid() and is_outside_queue { keeps_queue(before, after) }

  desk_has_it_replaced(before, after, number)
  if before.is_valid()
      and is_outside_queue
      and before.desk() returns one
      and after.desk() returns other {
    if one.queue() returns jobs and other.queue() returns rivals {
      alike_desks_have_one_queue(one, other, jobs, rivals)
    }
  }
}
