// How a request appears in any of the page's lists.
import fields
import ./access { Viewer }
import ./account
import ./places { Place }
import ./rows { Effort, Hours, Request, Stage }
import ./state { State }
import ./visibility

// A department as the page labels it. The id decides its color.
pub data Tag { id: Int, name: Text }

pub type Status =
  | unestimated
  | queued
  | in_progress
  | on_hold
  | finished
  | called_off
  | withdrawn
  | declined

pub data Summary {
  key number: Int,
  title: Text?,       // This is none if the viewer may not read it.
  is_untitled: Bool,  // An earlier release could save a title that has nothing visible.
  department: Tag,
  status: Status,
  asked_at: Moment,
  stage_since: Moment,
  estimate: Effort?,
  needs_another_look: Bool,  // It's open, and was edited since its estimate. Only the team is told.
  spent: Hours,
  analyst: Text?,
  place: Place?,
}

pub Tag is fields.Fields
pub Summary is fields.Fields

pub fn tag(db: State, id: Int) -> Tag {
  Tag { id, name: db.departments.get(id)?.name else panic("departments are never removed") }
}

pub fn summarize(db: State, viewer: Viewer, request: Request, place: Place? = none) -> Summary {
  is_open = request.stage is :waiting | :started(_)
  title = access.brief(db, viewer, request.number)?.title
  Summary {
    number: request.number,
    title,
    is_untitled: title is some(text) and visibility.shown(text) is none,
    department: tag(db, request.department_id),
    status: status_of(request.stage, request.estimate is not none, request.is_on_hold()),
    asked_at: request.asked_at,
    stage_since: request.stage_since,
    estimate: request.estimate,
    needs_another_look: request.is_estimate_stale and is_open and viewer.is_on_team(),
    spent: request.spent,
    analyst: request.analyst_id().map(id => Text(account.name_of(db, id))),
    place,
  }
}

table status_of(stage: Stage, has_estimate: Bool, is_held: Bool) -> Status {
  _                 | _     | true => :on_hold
  :waiting          | false | _    => :unestimated
  :waiting          | true  | _    => :queued
  :started(_)       | _     | _    => :in_progress
  :finished(_, _)   | _     | _    => :finished
  :called_off(_, _) | _     | _    => :called_off
  :withdrawn        | _     | _    => :withdrawn
  :declined         | _     | _    => :declined
}

pub spec fn Summary.has_right_place(self, db: State) -> Bool {
  places.is_right(@place, @number, db.desk(), db.weekly_hours)
}
