// A hold says that a request is stalled on a question. Its words, its author and its time are those
// of the line of history that started it.
import calls
import server/backend { Tx, User }
import ./access { Viewer }
import ./account
import ./entitled
import ./history
import ./paging { Page }
import ./rows { Comment, Details, Event, Request }
import ./state { State }
import ./summaries { Summary, summarize }
import ./turns

pub data Hold {
  key id: Text,
  request: Summary,
  question: Text,
  asked_by: Text,
  asked_at: Moment,
  may_end: Bool,
}

export query in_department(user: User, db: State, id: Int, page: Int = 1) -> Page<Hold> {
  viewer = access.viewer(db, user)
  longest_first(db, viewer, held_in(db, viewer, id), page)
}

export query count_in(user: User, db: State, id: Int) -> Int {
  held_in(db, access.viewer(db, user), id).size
}

export query anywhere(user: User, db: State, page: Int = 1) -> Page<Hold> {
  viewer = access.teammate(db, user)
  longest_first(db, viewer, access.requests(db, viewer).filter(it => it.is_on_hold()), page)
}

fn held_in(db: State, viewer: Viewer, department_id: Int) -> List<Request> {
  _ = access.open_department(db, viewer, department_id)
  access.requests(db, viewer).filter(it => it.department_id == department_id and it.is_on_hold())
}

// Ids sort in the order that they were made, whatever the clock said.
fn longest_first(db: State, viewer: Viewer, held: [Request], page: Int) -> Page<Hold> {
  shown = paging.page_of(held.sorted_by(it => it.hold_id else ""), page)
  shown.with_items(shown.items.map(it => hold_on(db, viewer, it) else panic("it's on hold")))
}

export mutation start(user: User, edit db: State, edit tx: Tx, number: Int, question: Comment) {
  claim succeeds == entitled.to_hold(old db, user, number)
  claim if succeeds {
    db.requests.row(number)?.hold_id is some(id) and history.saved_note(db, id, number) == question
  }

  claim if succeeds { turns.keeps_used_hours(old db, db) }
  claim if succeeds and (old db).is_valid() and entitled.is_analyst(user) {
    turns.keeps_queue(old db, db)
  }

  request = access.request(db, access.viewer(db, user), number, :hold)
  hold_id = history.log(edit db, edit tx, request, :held, note: question)
  db.requests.put(number, Request { ..request, hold_id })
  proof turns.hold_moves_nothing(old db, db, number)
}

// A hold is never edited, so its id is enough to say which question is being answered.
export mutation end(
  user: User,
  edit db: State,
  edit tx: Tx,
  number: Int,
  hold_id: Text,
  answer: Details = "",
) {
  claim succeeds
    == (entitled.to_end_hold(old db, user, number)
      and (old db).requests.row(number)?.hold_id == hold_id)
  claim if succeeds {
    db.requests.row(number)?.hold_id is none and any id: Text {
      (old db).history.row((id, number)) is none and history.saved_note(db, id, number) == answer
    }
  }

  claim if succeeds { turns.keeps_used_hours(old db, db) }
  claim if succeeds and (old db).is_valid() and entitled.is_analyst(user) {
    turns.keeps_queue(old db, db)
  }

  request = access.request(db, access.viewer(db, user), number, :end_hold)
  if request.hold_id != hold_id {
    fail calls.invalid("That hold has already ended, and there's now a new one. Read that first.")
  }

  db.requests.put(number, Request { ..request, hold_id: none })
  history.log(edit db, edit tx, request, :ended_hold, note: answer)
  proof turns.hold_moves_nothing(old db, db, number)
}

// `request` has to be one that access.stet gave this viewer.
pub fn hold_on(db: State, viewer: Viewer, request: Request) -> Hold? {
  id = try request.hold_id
  stored = db.history.get((id, request.number)) else panic("a hold is a line of its history")
  Event { actor_id, at, note, .. } =
    access.unseal(viewer, stored) else panic("the viewer may read this request")
  Hold {
    id,
    request: summarize(db, viewer, request),
    question: note,
    asked_by: account.name_of(db, actor_id),
    asked_at: at,
    may_end: access.allowed(db, viewer, request).has(:end_hold),
  }
}
