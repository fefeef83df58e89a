// The tests behind `State.rules` and `State.invariants`, in the same order. Each compares the State
// before a change with the State after it. They don't use access.stet, so that a slip there is
// caught here.
import server/saved_state { Tx }
import ./numbering
import ./roles { Role }
import ./rows { Event, Request }
import ./state { EventKey, Requests, State }

fn is_manager(tx: Tx) -> Bool { tx.role >= Role.manager.rank() }

fn is_on_team(tx: Tx) -> Bool { tx.role >= Role.analyst.rank() }

fn leads(db: State, tx: Tx, department_id: Int) -> Bool {
  not is_on_team(tx) and db.leads.get(tx.user_id) == department_id
}

// The request has started, and the caller is its analyst or a manager.
fn works_on(tx: Tx, request: Request) -> Bool {
  analyst_id = request.analyst_id() else return false
  is_manager(tx) or (is_on_team(tx) and analyst_id == tx.user_id)
}

// ## Setting up the desk

pub fn only_managers_set_up(before: State, after: State, tx: Tx) -> Bool {
  is_manager(tx)
    or (after.names.all_changes(before.names, (_, _, _) => false)
      and after.departments.all_changes(before.departments, (_, _, _) => false)
      and after.leads.all_changes(before.leads, (_, _, _) => false)
      and after.period == before.period
      and after.weekly_hours == before.weekly_hours)
}

// Going back would count an old period's jobs again, in place of this one's.
pub fn periods_go_forward(before: State, after: State) -> Bool {
  after.period == before.period or after.period.number > before.period.number
}

// ## Requests that haven't started

pub fn only_leads_ask(before: State, after: State, tx: Tx) -> Bool {
  adds_and_withdraws = after.requests.all_changes(before.requests, (number, old_row, new_row) => {
    now = new_row else return true
    is_lead = leads(before, tx, now.department_id)
    was = old_row else return is_lead and now.stage is :waiting and after.briefs.has(number)
    now.stage is not :withdrawn or (is_lead and was.stage is :waiting)
  })

  edits = after.briefs.all_changes(before.briefs, (number, _, _) => {
    request = after.requests.get(number) else return false
    request.stage is :waiting and leads(before, tx, request.department_id)
  })

  adds_and_withdraws and edits
}

pub fn new_requests_go_last(before: State, after: State, tx: Tx) -> Bool {
  after.requests.all_changes(before.requests, (number, old_row, new_row) => {
    (none, some(added)) = (old_row, new_row) else return true
    number > before.requests.size()
      and (added.number, added.rank) == (number, number)
      and added.asked_by == tx.user_id
      and added.asked_at == tx.now
  })
}

pub fn only_leads_reorder(before: State, after: State, tx: Tx) -> Bool {
  after.requests.all_changes(before.requests, (_, old_row, new_row) => {
    (some(was), some(now)) = (old_row, new_row) else return true
    now.rank == was.rank or (was.stage is :waiting and leads(before, tx, was.department_id))
  })
}

pub fn only_managers_decline(before: State, after: State, tx: Tx) -> Bool {
  after.requests.all_changes(before.requests, (_, was, now) => {
    now?.stage is not some(:declined) or (is_manager(tx) and was?.stage is some(:waiting))
  })
}

// ## Estimates

pub fn only_team_estimates(before: State, after: State, tx: Tx) -> Bool {
  is_on_team(tx)
    or after.requests.all_changes(before.requests, (_, was, now) => now?.estimate == was?.estimate)
}

// Hours may run past an estimate, so this tests just one that has changed.
pub fn new_estimates_cover_hours(before: State, after: State) -> Bool {
  after.requests.all_changes(before.requests, (_, was, new_row) => {
    now = new_row else return true
    now.estimate == was?.estimate or (now.estimate is some(hours) and hours >= now.spent)
  })
}

// ## Jobs

pub fn only_next_job_starts(before: State, after: State, tx: Tx) -> Bool {
  after.requests.all_changes(before.requests, (number, old_row, new_row) => {
    (some(was), some(now)) = (old_row, new_row) else return true
    match (was.stage, now.stage) {
      (:waiting, :started(analyst_id)) =>
        is_on_team(tx) and analyst_id == tx.user_id and before.desk().next_job()?.number == number
      (:waiting, :finished(_, _) | :called_off(_, _)) => false
      else => true
    }
  })
}

// harms.stet has it proved that an estimate is marked for as long as it's older than the words.
pub fn jobs_start_on_fresh_estimates(before: State, after: State) -> Bool {
  after.requests.all_changes(before.requests, (_, old_row, new_row) => {
    (some(was), some(now)) = (old_row, new_row) else return true
    is_starting = was.analyst_id() is none and now.analyst_id() is not none
    not (is_starting and was.is_estimate_stale)
  })
}

pub fn only_its_analyst_works(before: State, after: State, tx: Tx) -> Bool {
  after.requests.all_changes(before.requests, (_, old_row, now) => {
    was = old_row else return true
    is_answered_by_lead = leads(before, tx, was.department_id)
      and was.hold_id is not none
      and now == Request { ..was, hold_id: none }
    was.analyst_id() is none or works_on(tx, was) or is_answered_by_lead
  })
}

// Otherwise an analyst could reach any job, by taking those ahead of it and letting them go.
pub fn only_managers_put_back(before: State, after: State, tx: Tx) -> Bool {
  is_manager(tx) or after.requests.all_changes(before.requests, (_, old_row, new_row) => {
    (some(was), some(now)) = (old_row, new_row) else return true
    was.analyst_id() is none or now.analyst_id() is not none
  })
}

pub fn only_managers_call_off(before: State, after: State, tx: Tx) -> Bool {
  is_manager(tx) or after.requests.all_changes(before.requests, (_, was, now) => {
    now?.stage is not some(:called_off(_, _)) or now?.stage == was?.stage
  })
}

// ## Hours

// The rules on requests don't see a change to the entries that leaves their total alone.
pub fn only_its_analyst_records(before: State, after: State, tx: Tx) -> Bool {
  after.time_entries.all_changes(before.time_entries, (entry_key, old_row, new_row) => {
    job = before.requests.get(entry_key.0) else return false
    if not works_on(tx, job) { return false }
    entry = new_row else return true
    old_row is none
      and entry.number == entry_key.0
      and entry.recorded_by == tx.user_id
      and entry.at == tx.now
  })
}

// These are the ways in which a job that has started could drop out of its department's count.
pub fn jobs_stay_counted(before: State, after: State) -> Bool {
  after.requests.all_changes(before.requests, (_, old_row, new_row) => {
    (some(was), some(now)) = (old_row, new_row) else return true
    if was.estimate is not none and now.estimate is none { return false }
    match (was.stage, now.stage) {
      (:started(_), :finished(_, period) | :called_off(_, period)) => period == after.period.number
      (:started(_), :waiting) => was.spent == 0
      else => true
    }
  })
}

// This isn't an invariant, since an earlier release could save such a job, and the server has to
// start on its data.
pub fn no_job_is_free(before: State, after: State) -> Bool {
  after.requests.all_new_values(
    before.requests,
    it => it.stage is :finished(_, _) | :called_off(_, _) and it.spent <= 0,
    is_free => not is_free,
  )
}

// `hours_add_up` then keeps the job's total from changing too.
pub fn past_hours_are_final(before: State, after: State) -> Bool {
  after.time_entries.all_changes(before.time_entries, (entry_key, _, _) => {
    match before.requests.get(entry_key.0)?.stage {
      some(:finished(_, period) | :called_off(_, period)) => period >= before.period.number
      else => true
    }
  })
}

// ## Holds

// A request has one hold at a time, and closing it is the only other change that can end one.
pub fn only_those_entitled_hold(before: State, after: State, tx: Tx) -> Bool {
  after.requests.all_changes(before.requests, (_, old_row, new_row) => {
    now = new_row else return true
    was = old_row else return now.hold_id is none
    if now.hold_id == was.hold_id { return true }
    if now.stage is :withdrawn | :declined | :called_off(_, _) { return now.hold_id is none }
    if now != (Request { ..was, hold_id: now.hold_id }) { return false }

    is_lead = leads(before, tx, was.department_id)
    match (was.hold_id, now.hold_id, was.stage) {
      (none, _, :waiting) => is_manager(tx) or is_lead or (is_on_team(tx) and was.estimate is none)
      (none, _, _) => works_on(tx, was)
      (_, none, _) => is_manager(tx) or is_lead or works_on(tx, was)
      else => false
    }
  })
}

// `is_true_line` sees to it that the line is the one that tells of the hold.
pub fn holds_have_their_lines(before: State, after: State) -> Bool {
  after.requests.all_changes(before.requests, (number, was, now) => {
    id = now?.hold_id else return true
    was?.hold_id == id or (after.history.has((id, number)) and not before.history.has((id, number)))
  })
}

pub fn held_work_stands_still(before: State, after: State) -> Bool {
  after.requests.all_changes(before.requests, (_, old_row, new_row) => {
    (some(was), some(now)) = (old_row, new_row) else return true
    if was.hold_id is none { return true }
    match (was.stage, now.stage) {
      (:waiting, :started(_)) | (:waiting | :started(_), :finished(_, _)) => false
      (:waiting, _) => now.rank == was.rank and now.estimate == was.estimate
      else => true
    }
  })
}

// ## The record

pub fn requests_last(before: State, after: State) -> Bool {
  after.requests.all_changes(before.requests, (_, old_row, new_row) => {
    was = old_row else return true
    now = new_row else return false
    (now.number, now.department_id) == (was.number, was.department_id)
      and now.asked_by == was.asked_by
      and now.asked_at == was.asked_at
      and (was.stage is :waiting | :started(_) or now.stage == was.stage)
  })
    and after.briefs.all_changes(before.briefs, (_, _, brief) => brief is not none)
    and after.history.all_old_rows(before.history, _ => false)
}

pub fn is_true_line(
  before: State,
  after: State,
  tx: Tx,
  event_key: EventKey,
  event: Event,
) -> Bool {
  (id, number) = event_key
  now = after.requests.get(number) else return false
  if event.actor_id != tx.user_id or event.at != tx.now { return false }
  if not (is_on_team(tx) or leads(before, tx, now.department_id)) { return false }

  was = before.requests.get(number) else return event.deed is :asked
  if now.hold_id == id and was.hold_id != id { return event.deed is :held }
  match (event.deed, was.stage, now.stage) {
    (:commented, _, _) => true
    (:ended_hold, _, _) => was.hold_id is not none and now.hold_id is none
    (:edited, :waiting, :waiting) => not is_on_team(tx)
    (:estimated(hours), :waiting, :waiting) => is_on_team(tx) and now.estimate == hours
    (:estimated(hours), :started(_), :started(_)) => works_on(tx, was) and now.estimate == hours
    (:corrected(hours), _, _) => now.spent == hours and was.spent != hours
    (:handed_over(name), :started(_), :started(analyst_id)) =>
      works_on(tx, was) and name == (after.names.get(analyst_id) else "Someone")
    (:finished(hours), :started(_), :finished(_, _)) => now.spent == hours
    (:called_off(hours), :started(_), :called_off(_, _)) => now.spent == hours
    (:started, :waiting, :started(_))
      | (:put_back, :started(_), :waiting)
      | (:withdrew, :waiting, :withdrawn)
      | (:declined, :waiting, :declined) => true
    else => false
  }
}

// ## Invariants
// These are also checked at a start, of rows that another release saved.

pub fn hours_add_up(before: State, after: State) -> Bool {
  after.time_entries.totals_match(
    before.time_entries,
    key: entry => entry.number,
    amount: entry => entry.hours.units,
    totals: after.requests,
    totals_before: before.requests,
    total: request => request.spent.units,
  )
}

pub fn only_jobs_have_hours(before: State, after: State) -> Bool {
  after.requests.all_new_values(
    before.requests,
    it => it.analyst_id() is none and it.spent != 0,
    has_stray_hours => not has_stray_hours,
  )
}

pub fn only_open_requests_are_held(before: State, after: State) -> Bool {
  after.requests.all_new_values(
    before.requests,
    it => it.hold_id is not none and it.stage is not :waiting | :started(_),
    has_stray_hold => not has_stray_hold,
  )
}

// Only a move, or a start, has to read the whole table.
pub fn numbers_and_ranks_are_sound(before: Requests, after: Requests) -> Bool {
  is_undisturbed = after.all_changes(before, (number, old_row, new_row) => {
    now = new_row else return false
    if now.number != number { return false }
    was = old_row else return now.rank == number and before.size() < number <= after.size()
    now.rank == was.rank
  })

  (is_undisturbed and after.size() >= before.size()) or has_sound_rows(after)
}

fn has_sound_rows(requests: Requests) -> Bool {
  claim if result { numbering.is_sound(requests) }

  numbers = requests.all().keys()
  var holders = Map<Int, Int>()  // the request that has each rank
  for done, number in numbers {
    invariant every i in 0..done {
      requests.row(numbers[i]) is some(seen)
        and seen.number == numbers[i]
        and 1 <= seen.number <= requests.size()
        and 1 <= seen.rank <= requests.size()
        and holders.get(seen.rank) == seen.number
    }

    saved = requests.get(number) else panic("it was just listed")
    if saved.number != number or holders.has(saved.rank) { return false }
    if not (1 <= number <= requests.size() and 1 <= saved.rank <= requests.size()) { return false }
    holders[saved.rank] = number
  }

  true
}

pub fn departments_exist(before: State, after: State) -> Bool {
  after.requests.all_new_values(
    before.requests,
    it => it.department_id,
    id => after.departments.has(id),
  )
    and after.departments.all_changes(before.departments, (id, was, now) => {
      now?.id == (was?.id else id)
    })
}

pub fn words_have_right_owner(before: State, after: State) -> Bool {
  after.briefs.all_changes(
    before.briefs,
    (number, _, brief) => brief?.owner == owner_of(after, number),
  )
    and after.history.all_changes(
      before.history,
      (event_key, _, event) => event?.owner == owner_of(after, event_key.1),
    )
}

fn owner_of(db: State, number: Int) -> Text? {
  rows.owner((try db.requests.get(number)).department_id)
}
