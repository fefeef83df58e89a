// Reading requests, whether open or closed, and a manager's way to turn one down.
import calls { Seen }
import server/backend { Tx, User }
import ./access { Action }
import ./account
import ./closing
import ./holds { Hold }
import ./places
import ./rows { Comment }
import ./state { State }
import ./summaries { Summary, summarize }
import ./timesheet { Entry }
import ./wordings { AsRead }

pub data Detail {
  summary: Summary,
  as_read: AsRead,
  asked_by: Text,
  hold: Hold?,
  entries: List<Entry>,
  has_final_hours: Bool,
  allowed: List<Action>,
}

export query all(user: User, db: State) -> List<Summary> {
  viewer = access.viewer(db, user)
  access.requests(db, viewer).map(it => summarize(db, viewer, it))
}

export query one(user: User, db: State, number: Int) -> Detail {
  claim if succeeds {
    result.summary.number == number and result.summary.has_right_place(db)
  }

  viewer = access.viewer(db, user)
  request = access.request(db, viewer, number, :read)
  place = places.of_desk(access.desk(db, viewer), db.weekly_hours).get(number)
  Detail {
    summary: summarize(db, viewer, request, place: place),
    as_read: wordings.as_read(db, viewer, request),
    asked_by: account.name_of(db, request.asked_by),
    hold: holds.hold_on(db, viewer, request),
    entries: timesheet.entries_of(db, request),
    has_final_hours: access.has_final_hours(db, request),
    allowed: access.allowed(db, viewer, request),
  }
}

export mutation decline(
  user: User,
  edit db: State,
  edit tx: Tx,
  seen: Seen<AsRead>,
  reason: Comment,
) {
  request = wordings.unchanged_request(db, access.manager(db, user), seen, :decline)
  closing.close(edit db, edit tx, request, :declined, note: reason)
}
