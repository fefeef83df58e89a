// Who NOTES.md says may do what. A server that refused every call would keep all of `State.rules`,
// so the main mutations claim in these terms just when they succeed. None of this runs.
import server/backend { User }
import ./roles { Role }
import ./state { State }

pub spec fn is_on_team(user: User) -> Bool { user.role >= Role.analyst.rank() }

pub spec fn is_manager(user: User) -> Bool { user.role >= Role.manager.rank() }

pub spec fn is_analyst(user: User) -> Bool { is_on_team(user) and not is_manager(user) }

pub spec fn department_of(db: State, user: User) -> Int? {
  if is_on_team(user) { none } else { db.leads.row(user.id) }
}

pub spec fn to_add(db: State, user: User) -> Bool {
  department_of(db, user) is some(id) and db.departments.row(id)?.is_retired == false
}

pub spec fn to_reorder(db: State, user: User, number: Int) -> Bool {
  db.requests.row(number) is some(request)
    and request.stage is :waiting
    and request.hold_id is none
    and department_of(db, user) == request.department_id
}

pub spec fn to_take(db: State, user: User, number: Int) -> Bool {
  is_on_team(user)
    and db.desk().next_job()?.number == number
    and db.requests.row(number)?.is_estimate_stale == false
}

pub spec fn to_record(db: State, user: User, number: Int) -> Bool {
  match db.requests.row(number)?.stage {
    some(:started(analyst_id)) => to_work_for(user, analyst_id)
    some(:finished(analyst_id, period) | :called_off(analyst_id, period)) =>
      to_work_for(user, analyst_id) and period == db.period.number
    else => false
  }
}

pub spec fn to_hold(db: State, user: User, number: Int) -> Bool {
  request = db.requests.row(number) else return false
  request.hold_id is none and match request.stage {
    :waiting => is_manager(user)
      or department_of(db, user) == request.department_id
      or (is_analyst(user) and request.estimate is none)
    :started(analyst_id) => to_work_for(user, analyst_id)
    else => false
  }
}

pub spec fn to_end_hold(db: State, user: User, number: Int) -> Bool {
  request = db.requests.row(number) else return false
  is_lead = department_of(db, user) == request.department_id
  request.hold_id is not none and match request.stage {
    :waiting => is_lead or is_manager(user)
    :started(analyst_id) => is_lead or to_work_for(user, analyst_id)
    else => false
  }
}

spec fn to_work_for(user: User, analyst_id: Str) -> Bool {
  is_manager(user) or (is_on_team(user) and analyst_id == user.id)
}
