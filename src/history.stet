// What has happened to each request, including what people have said about it.
import server/backend { Tx, User }
import server/private_rows { Private }
import ./access { Viewer }
import ./account
import ./paging { Page }
import ./rows { Comment, Deed, Event, Request }
import ./state { EventKey, State }
import ./visibility

pub data Happening {
  key id: Text,
  number: Int,
  title: Text?,  // This is none if an earlier release saved one that has nothing visible.
  actor: Text,
  at: Moment,
  deed: Deed,
  note: Text,
}

const latest_count = 6

// Returns the new line's id.
pub fn log(
  edit db: State,
  edit tx: Tx,
  request: Request,
  deed: Deed,
  note: Str = "",
) -> ignorable Text {
  event = Event { actor_id: tx.user_id, at: tx.now, deed, note }
  id = tx.new_id()
  db.history.insert((id, request.number), Private(rows.owner(request.department_id), event))
  id
}

pub spec fn saved_note(db: State, id: Text, number: Int) -> Text? {
  stored = try db.history.row((id, number))
  stored.read(private_rows.read_as(stored.owner))?.note
}

export mutation comment(user: User, edit db: State, edit tx: Tx, number: Int, text: Comment) {
  request = access.request(db, access.viewer(db, user), number, :read)
  log(edit db, edit tx, request, :commented, note: text)
}

// Oldest first. With no `page`, this gives the last.
export query of_request(user: User, db: State, number: Int, page: Int? = none) -> Page<Happening> {
  viewer = access.viewer(db, user)
  _ = access.request(db, viewer, number, :read)
  event_keys = db.history.all_with_key(it => it.request, number).keys()
  shown = paging.page_of(event_keys, page else Int.max_value())
  shown.with_items(happenings(db, viewer, shown.items))
}

// Newest first.
export query latest_in(user: User, db: State, department_id: Int) -> List<Happening> {
  viewer = access.viewer(db, user)
  owner = rows.owner(access.open_department(db, viewer, department_id).id)
  newest = db.history.all_with_key(it => it.owner, owner).reversed().limit(latest_count)
  happenings(db, viewer, newest.keys())
}

export query latest_anywhere(user: User, db: State) -> List<Happening> {
  viewer = access.teammate(db, user)
  happenings(db, viewer, db.history.all().reversed().limit(latest_count).keys())
}

// The proof in privacy.stet can follow a read of private rows in `map`, but not in `filter_map`.
fn happenings(db: State, viewer: Viewer, event_keys: [EventKey]) -> List<Happening> {
  event_keys.map(it => happening(db, viewer, it)).filter_map(it => it)
}

fn happening(db: State, viewer: Viewer, event_key: EventKey) -> Happening? {
  (id, number) = event_key
  stored = try db.history.get(event_key)
  Event { actor_id, at, deed, note } = try access.unseal(viewer, stored)
  title = visibility.shown(try access.brief(db, viewer, number)?.title)
  Happening { id, number, title, actor: account.name_of(db, actor_id), at, deed, note }
}
