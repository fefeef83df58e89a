// A hold says that a request is stalled on a question. Its words, its author and its time are those
// of the line of history that started it.
import calls
import server/backend { Tx, User }
import ./access { Viewer }
import ./account
import ./history
import ./rows { Comment, Details, Event, Request }
import ./state { State }
import ./summaries { Summary, summarize }

pub data Hold {
  key id: Text,
  request: Summary,
  question: Text,
  asked_by: Text,
  asked_at: Moment,
  may_end: Bool,
}

export mutation start(user: User, edit db: State, edit tx: Tx, number: Int, question: Comment) {
  request = access.request(db, access.viewer(db, user), number, :hold)
  hold_id = history.log(edit db, edit tx, request, :held, note: question)
  db.requests.put(number, Request { ..request, hold_id })
}

// A hold is never edited, so its id is enough to say which question is being answered.
export mutation end(
  user: User,
  edit db: State,
  edit tx: Tx,
  number: Int,
  hold_id: Text,
  answer: Details = "",
) {
  request = access.request(db, access.viewer(db, user), number, :end_hold)
  if request.hold_id != hold_id {
    fail calls.invalid("That hold has already ended, and there's now a new one. Read that first.")
  }

  db.requests.put(number, Request { ..request, hold_id: none })
  history.log(edit db, edit tx, request, :ended_hold, note: answer)
}

// `request` has to be one that access.stet gave this viewer.
pub fn hold_on(db: State, viewer: Viewer, request: Request) -> Hold? {
  id = try request.hold_id
  stored = db.history.get((id, request.number)) else panic("a hold is a line of its history")
  Event { actor_id, at, note, .. } =
    access.unseal(viewer, stored) else panic("the viewer may read this request")
  Hold {
    id,
    request: summarize(db, viewer, request),
    question: note,
    asked_by: account.name_of(db, actor_id),
    asked_at: at,
    may_end: access.allowed(db, viewer, request).has(:end_hold),
  }
}
