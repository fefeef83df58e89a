// Why a hold on a request that's outside the queue leaves the queue as it was. The desks before and
// after have the same next job, and are still alike once it has been taken.
part of turns

// The desks are the same, but for the hold on one request that's in neither's queue.
spec fn are_alike(one: Desk, other: Desk) -> Bool {
  identical(one.departments, other.departments)
    and one.period == other.period
    and one.requests.size == other.requests.size
    and every i, it in one.requests {
      identical(other.requests[i], it)
        or (identical(other.requests[i], Request { ..it, hold_id: other.requests[i].hold_id })
          and (it.stage is not :waiting or it.estimate is none))
    }
}

proof fn alike_desks_use_the_same(one: Desk, other: Desk, id: Int) {
  require are_alike(one, other)
  claim fairness.hundredths_used(one, id) == fairness.hundredths_used(other, id)
}

proof fn alike_desks_have_one_next(one: Desk, other: Desk, job: Request, rival: Request) {
  require are_alike(one, other), fairness.has_no_repeats(one)
  require fairness.is_next(one, job), fairness.is_next(other, rival)
  claim job == rival

  prove every id: Int {
    fairness.hundredths_used(one, id) == fairness.hundredths_used(other, id)
  } by {
    alike_desks_use_the_same(one, other, id)
  }
}

proof fn alike_desks_wait_alike(one: Desk, other: Desk) {
  require are_alike(one, other)
  claim fairness.is_anyone_waiting(one) == fairness.is_anyone_waiting(other)
}

proof fn taking_keeps_them_alike(one: Desk, other: Desk, jobs: [Request]) {
  require are_alike(one, other), fairness.has_no_repeats(one)
  claim are_alike(fairness.after_taking(one, jobs), fairness.after_taking(other, jobs))
  claim fairness.has_no_repeats(fairness.after_taking(one, jobs))

  if jobs.size > 0 { taking_keeps_them_alike(one, other, jobs[..jobs.size - 1]) }
}

proof fn turns_agree(one: Desk, other: Desk, jobs: [Request], rivals: [Request], count: Int) {
  require are_alike(one, other), fairness.has_no_repeats(one)
  require fairness.are_in_turn(one, jobs), fairness.are_in_turn(other, rivals)
  require 0 <= count <= jobs.size, count <= rivals.size
  claim identical(jobs[..count], rivals[..count])

  if count == 0 { return }
  taken = jobs[..count - 1]
  turns_agree(one, other, jobs, rivals, count - 1)
  taking_keeps_them_alike(one, other, taken)
  alike_desks_have_one_next(
    fairness.after_taking(one, taken),
    fairness.after_taking(other, taken),
    jobs[count - 1],
    rivals[count - 1],
  )
}

proof fn alike_desks_have_one_queue(one: Desk, other: Desk, jobs: [Request], rivals: [Request]) {
  require are_alike(one, other), fairness.has_no_repeats(one)
  require fairness.is_queue(one, jobs), fairness.is_queue(other, rivals)
  claim jobs == rivals

  count = min(jobs.size, rivals.size)
  turns_agree(one, other, jobs, rivals, count)
  taking_keeps_them_alike(one, other, jobs[..count])
  (later, other_later) =
    (fairness.after_taking(one, jobs[..count]), fairness.after_taking(other, jobs[..count]))
  alike_desks_wait_alike(later, other_later)
  prove jobs.size <= count or fairness.is_next(later, jobs[count])
  prove rivals.size <= count or fairness.is_next(other_later, rivals[count])
  prove jobs.size == rivals.size
}

pub proof fn desk_has_it_replaced(before: State, after: State, number: Int) {
  require differ_only_at(before, after, number)
  require before.requests.row(number) is not none, after.requests.row(number) is not none
  claim if before.desk() returns one and after.desk() returns other {
    identical(one.departments, other.departments) and any at in 0..one.requests.size {
      before.requests.row(number) == one.requests[at]
        and after.requests.row(number) is some(now)
        and identical(other.requests, one.requests.with_item_at(at, now))
    }
  }

  (rows, new_rows) = (before.requests.entries(), after.requests.entries())
  (keys, new_keys) = (rows.map(it => it.0), new_rows.map(it => it.0))
  prove every it in keys { new_keys.has(it) }
  prove every it in new_keys { keys.has(it) }
  same_members_sorted(keys, new_keys, (a, b) => a < b)
  prove keys.has(number)
  at = keys.find(number) else return
  now = after.requests.row(number) else return
  prove every i, it in rows { new_rows[i].0 == it.0 and (i == at or new_rows[i].1 == it.1) }
  if before.desk() returns one and after.desk() returns other {
    prove before.requests.row(number) == one.requests[at]
    prove identical(other.requests, one.requests.with_item_at(at, now))
  }
}
