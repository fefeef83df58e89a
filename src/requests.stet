// One request in full.
import server/backend { User }
import ./access { Action }
import ./account
import ./lists { AsRead }
import ./state { State }
import ./summaries { Summary, summarize }
import ./timesheet { Entry }

pub data Detail {
  summary: Summary,
  as_read: AsRead,
  asked_by: Text,
  entries: List<Entry>,
  allowed: List<Action>,
}

export query one(user: User, db: State, number: Int) -> Detail {
  viewer = access.viewer(db, user)
  request = access.request(db, viewer, number, :read)
  Detail {
    summary: summarize(db, viewer, request),
    as_read: lists.as_read(db, viewer, request),
    asked_by: account.name_of(db, request.asked_by),
    entries: timesheet.entries_of(db, request),
    allowed: access.allowed(viewer, request),
  }
}
