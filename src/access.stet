// Who may see and do what. Queries and mutations get their rows from these functions, and don't
// test the user themselves.
import calls
import server/backend { User }
import server/private_rows { Private }
import ./fair_queue { Desk }
import ./numbering
import ./roles { Role }
import ./rows { Brief, Department, Request, Stage }
import ./state { State }

// Someone who has a place at the desk. Only this module can make one.
pub check Viewer { pub readonly id: Text, role: Role, department_id: Int? }

pub fn viewer(db: State, user: User) -> Viewer {
  claim result.id == user.id
  claim (result.role is :lead) == (user.role < Role.analyst.rank())
  claim (result.role is :manager) == (user.role >= Role.manager.rank())
  claim result.department_id == if result.role is :lead { db.leads.row(user.id) } else { none }

  role = roles.with_rank(user.role)
  Viewer {
    id: user.id,
    role,
    department_id: if role is :lead { db.leads.get(user.id) } else { none },
  }
}

pub fn Viewer.is_on_team(self) -> Bool { @role is not :lead }

pub fn Viewer.leads(self, department_id: Int) -> Bool { @department_id == department_id }

fn Viewer.may_read(self, department_id: Int) -> Bool { @is_on_team() or @leads(department_id) }

pub fn teammate(db: State, user: User) -> Viewer {
  found = viewer(db, user)
  if not found.is_on_team() { fail calls.forbidden("Only the reporting team can do that.") }
  found
}

pub fn manager(db: State, user: User) -> Viewer {
  found = viewer(db, user)
  if found.role != :manager { fail calls.forbidden("Only a manager can do that.") }
  found
}

// ## Departments
// Everyone at the desk may see every department's name and share.

pub fn departments(db: State, _viewer: Viewer) -> List<Department> { db.departments.all().values() }

pub fn department(db: State, _viewer: Viewer, id: Int) -> Department {
  db.departments.get(id) else fail calls.not_found("There's no such department.")
}

// A department whose requests the viewer may read.
pub fn open_department(db: State, viewer: Viewer, id: Int) -> Department {
  if not viewer.may_read(id) { fail calls.forbidden("That's another department's list.") }
  department(db, viewer, id)
}

// The department that the viewer may add a request for.
pub fn own_department_id(db: State, viewer: Viewer) -> Int {
  id = viewer.department_id else fail calls.forbidden("Only a department's lead can add a request.")
  if department(db, viewer, id).is_retired {
    fail calls.forbidden("Your department has been retired, so it can't add requests.")
  }

  id
}

pub fn may_add(db: State, viewer: Viewer) -> Bool {
  _ = own_department_id(db, viewer) catch _ { return false }
  true
}

// ## Requests

// Everyone may see what the queue is worked out from, so that they can check it. It has no words.
pub fn desk(db: State, _viewer: Viewer) -> Desk { db.desk() }

// Looks inside a private row. This is the only function that can, as main.stet claims.
pub fn unseal<T>(viewer: Viewer, stored: Private<T>) -> read T? {
  from stored

  // The team reads every department's words, and a lead reads only their own.
  claim (result is not none)
    == (viewer.role is not :lead or (viewer.department_id is some(id) and stored.owner == "{id}"))

  if viewer.is_on_team() { return stored.read(private_rows.read_as(stored.owner)) }
  stored.read(private_rows.read_as(rows.owner(try viewer.department_id)))
}

// Returns none if the request is another department's.
pub fn brief(db: State, viewer: Viewer, number: Int) -> Brief? {
  stored = try db.briefs.get(number)
  unseal(viewer, stored)
}

// Every request that the viewer may read, oldest first.
pub fn requests(db: State, viewer: Viewer) -> List<Request> {
  claim if numbering.is_sound(db.requests) { numbering.lists_rows(result, db.requests) }

  db.all_requests().filter(it => viewer.may_read(it.department_id))
}

pub type Action =
  | read
  | reorder
  | rewrite
  | withdraw
  | estimate
  | start
  | record_hours
  | finish
  | hand_over
  | put_back
  | decline
  | call_off
  | hold
  | end_hold

// Returns the request if the viewer may do this to it now. Otherwise the page shows why they may
// not.
pub fn request(db: State, viewer: Viewer, number: Int, action: Action) -> Request {
  // So no action tells a lead anything of another department's request.
  claim if succeeds {
    db.requests.row(number) == result
      and (viewer.role is not :lead or viewer.department_id == result.department_id)
  }

  if db.requests.get(number) is some(saved) and viewer.may_read(saved.department_id) {
    if saved.number != number { panic("a request is saved under its own number") }
    if refusal(db, viewer, saved, action) is some(reason) { fail calls.forbidden(reason) }
    return saved
  }

  fail calls.not_found("That request doesn't exist, or it's another department's.")
}

// The page draws its buttons from this. To be started, a request also has to be next in the queue.
pub fn allowed(db: State, viewer: Viewer, saved: Request) -> List<Action> {
  Action.all.filter(action => refusal(db, viewer, saved, action) is none)
}

// No later period would count a change to such a job's hours.
pub fn has_final_hours(db: State, saved: Request) -> Bool {
  saved.closing_period() is some(period) and period != db.period.number
}

fn refusal(db: State, viewer: Viewer, saved: Request, action: Action) -> Str? {
  is_anothers_job = saved.analyst_id() is some(analyst_id) and analyst_id != viewer.id
  if role_refusal(action, viewer.role, is_anothers_job) is some(reason) { return reason }
  if action is :record_hours and has_final_hours(db, saved) {
    return "That job's period has ended, so its hours are final. More work needs a new request."
  }

  if stage_refusal(saved.stage, action.span()) is some(reason) { return reason }
  hold_refusal(action, viewer.role, saved.stage, saved.estimate is not none, saved.is_on_hold())
}

// In each table, the first row that matches wins.
table role_refusal(action: Action, role: Role, is_anothers_job: Bool) -> Str? {
  :read                              | _                 | _    => none
  :reorder or :rewrite or :withdraw  | :lead             | _    => none
  :reorder or :rewrite or :withdraw  | _                 | _    => "Only the department's lead can do that."
  :hold or :end_hold                 | :lead             | _    => none
  :decline or :put_back or :call_off | :lead or :analyst | _    => "Only a manager can do that."
  _                                  | :lead             | _    => "Only the reporting team can do that."
  _                                  | :analyst          | true => "That's another analyst's job."
  _                                  | _                 | _    => none
}

table stage_refusal(stage: Stage, span: Span) -> Str? {
  _                 | :always                         => none
  :waiting          | :before_work or :until_finished => none
  :waiting          | _                               => "Nobody has taken that job yet."
  :started(_)       | :before_work                    => "Work on that request has already started."
  :started(_)       | _                               => none
  :finished(_, _)   | :once_started                   => none
  :finished(_, _)   | _                               => "That request has already been finished."
  :called_off(_, _) | :once_started                   => none
  :called_off(_, _) | _                               => "That job has been called off."
  :withdrawn        | _                               => "That request has been withdrawn."
  :declined         | _                               => "That request has been declined."
}

table hold_refusal(
  action: Action,
  role: Role,
  stage: Stage,
  has_estimate: Bool,
  is_held: Bool,
) -> Str? {
  :hold                           | _        | _           | _    | true  => "That request is already on hold."
  :hold                           | :lead    | :started(_) | _    | _     => "Work has started, so only its analyst or a manager can put it on hold."
  :hold                           | :analyst | :waiting    | true | _     => "It has an estimate, so only its lead or a manager can put it on hold."
  :end_hold                       | _        | _           | _    | false => "That request isn't on hold any more."
  :end_hold                       | :analyst | :waiting    | _    | _     => "Only the department's lead or a manager can end that hold."
  :reorder or :estimate or :start | _        | :waiting    | _    | true  => "That request is on hold."
  :finish                         | _        | _           | _    | true  => "That job is on hold, so it can't be finished."
  _                               | _        | _           | _    | _     => none
}

// The part of a request's life in which an action makes sense.
type Span = always | before_work | until_finished | during_work | once_started

table Action.span(self) -> Span {
  :read                           => :always
  :reorder or :rewrite or :withdraw or :decline or :start => :before_work
  :estimate or :hold or :end_hold => :until_finished
  :finish or :hand_over or :put_back or :call_off => :during_work
  :record_hours                   => :once_started
}
