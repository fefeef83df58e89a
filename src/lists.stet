// A department's own list of requests, and what its lead does to it.
import calls { Edit, Seen }
import server/backend { Tx, User }
import ../share/ranking
import ./access { Viewer }
import ./closing
import ./entitled
import ./history
import ./moves
import ./numbering
import ./places
import ./rows { Request }
import ./standings { Standing }
import ./state { Requests, State }
import ./summaries { Summary, summarize }
import ./visibility { is_visible }
import ./wordings { AsRead, Wording, as_read, saved_wording }

// `waiting` is in the lead's order, and has nothing that's on hold.
pub data DepartmentList {
  standing: Standing,
  is_mine: Bool,
  waiting: List<Summary>,
  in_progress: List<Summary>,
  queue_size: Int,
}

export query of_department(user: User, db: State, id: Int) -> DepartmentList {
  claim if succeeds {
    every it in result.waiting { it.has_right_place(db) }
  }

  // It has just the department's waiting requests that aren't on hold, in the order that the queue
  // goes by.
  claim if db.is_valid() and succeeds {
    every number: Int {
      if db.requests.row(number) is some(saved) {
        (any it in result.waiting { it.number == number })
          == (saved.department_id == id and saved.stage is :waiting and saved.hold_id is none)
      }
    }
  }

  claim if db.is_valid() and succeeds {
    result.waiting.is_sorted_by(it => db.requests.row(it.number)?.rank else 0)
  }

  viewer = access.viewer(db, user)
  department = access.open_department(db, viewer, id)
  desk = access.desk(db, viewer)
  queued = places.of_desk(desk, db.weekly_hours)
  DepartmentList {
    standing: standings.of_department(desk, department),
    is_mine: viewer.leads(id),
    waiting: waiting_in_order(db, viewer, id)
      .map(it => summarize(db, viewer, it, place: queued.get(it.number))),
    in_progress: desk.requests
      .filter(it => it.department_id == id and it.stage is :started(_))
      .map(it => summarize(db, viewer, it)),
    queue_size: queued.size,
  }
}

pub fn waiting_in_order(db: State, viewer: Viewer, department_id: Int) -> List<Request> {
  claim if numbering.is_sound(db.requests) { numbering.lists_rows(result, db.requests) }
  claim result.is_sorted_by(it => it.rank)
  claim every number: Int {
    if db.requests.row(number) is some(saved)
        and (viewer.is_on_team() or viewer.leads(department_id)) {
      result.has(saved) == (saved.department_id == department_id and saved.is_listed())
    }
  }

  access.requests(db, viewer)
    .filter(it => it.department_id == department_id and it.is_listed())
    .sorted_by(it => it.rank)
}

// Adds a request at the bottom of the lead's list, and returns its number.
export mutation add(user: User, edit db: State, edit tx: Tx, wording: Wording) -> Int {
  claim succeeds == (entitled.to_add(old db, user) and is_visible(wording.title))
  claim if succeeds {
    (old db).requests.row(result) is none and entitled.to_reorder(db, user, result)
  }

  claim if succeeds { saved_wording(db, result) == wording }

  department_id = access.own_department_id(db, access.viewer(db, user))
  wordings.check_title(wording.title)
  number = db.requests.size() + 1  // No request is ever erased, so this is a new number.
  request = Request {
    number,
    department_id,
    rank: number,
    asked_by: user.id,
    asked_at: tx.now,
    stage_since: tx.now,
  }

  db.requests.insert(number, request)
  wordings.save(edit db, request, wording)
  history.log(edit db, edit tx, request, :asked)
  number
}

const list_changed = "Your list has just changed. Please try that move again."

// Puts a request just above another, or at the bottom if `above` is none. `ahead` has those that
// the lead saw above that place. The list may have changed since, and the move is refused if it
// would now pass one of them, or end up below any other.
//
// The page always sends `ahead`. It's optional for callers from before it was added, such as a tab
// that stayed open through the upgrade, and their moves go by `above` alone.
export mutation move(
  user: User,
  edit db: State,
  number: Int,
  above: Int?,
  ahead: Set<Int>? = none,
) {
  spec is_allowed = entitled.to_reorder(old db, user, number)
    and (above is none
      or (above is some(other) and other != number and entitled.to_reorder(old db, user, other)))
  spec is_as_seen = if ahead is some(seen) {
    moves.would_follow_just(old db.requests, number, above, seen)
  }

  claim if (old db).is_valid() { succeeds == (is_allowed and is_as_seen) }
  claim if (old db).is_valid() and succeeds {
    moves.is_moved(old db.requests, db.requests, number, above)
  }

  claim if (old db).is_valid() and succeeds and ahead is some(seen) {
    moves.follows_just(db.requests, number, seen)
  }

  viewer = access.viewer(db, user)
  moved = access.request(db, viewer, number, :reorder)
  prove entitled.to_reorder(db, user, number)
  list = waiting_in_order(db, viewer, moved.department_id)
  numbers = list.map(it => it.number)
  prove every it in list { numbers.has(it.number) }
  order = ranking.moved(numbers, number, above) else fail calls.invalid(list_changed)
  prove if db.is_valid() { moves.is_list_of(list, db.requests, number) }
  if ahead is some(seen) and not is_place_as_seen(db.requests, list, number, above, seen) {
    fail calls.invalid(list_changed)
  }

  // The requests trade ranks among themselves, so no two ever have the same one.
  give_ranks(edit db.requests, moved.department_id, order, list)
  prove if numbering.is_sound(old db.requests) { numbering.is_sound(db.requests) } by {
    moves.trading_ranks_is_sound(old db.requests, db.requests, moved.department_id, order, list)
  }

  prove if numbering.is_sound(old db.requests) {
    moves.is_moved(old db.requests, db.requests, number, above)
  } by {
    moves.trading_ranks_moves(old db.requests, db.requests, number, above, numbers, order, list)
  }
}

fn is_place_as_seen(
  requests: Requests,
  list: [Request],
  number: Int,
  above: Int?,
  ahead: Set<Int>,
) -> Bool {
  claim if moves.is_list_of(list, requests, number) {
    result == moves.would_follow_just(requests, number, above, ahead)
  }

  next_rank = above.map(it => requests.get(it)?.rank else panic("it was just listed"))
  list.all(it => {
    is_ahead = if next_rank is some(rank) { it.rank < rank } else { true }
    it.number == number or ahead.has(it.number) == is_ahead
  })
}

// Each request in `order` takes the rank of the one that has its place in `list`.
fn give_ranks(edit requests: Requests, department_id: Int, order: [Int], list: [Request]) {
  claim moves.only_ranks_differ(old requests, requests, department_id)
  claim requests.size() == (old requests).size()
  claim moves.has_given(old requests, requests, order, list, order.size)

  for place, number in order {
    invariant moves.only_ranks_differ(old requests, requests, department_id)
    invariant requests.size() == (old requests).size()
    invariant moves.has_given(old requests, requests, order, list, place)

    request = requests.get(number) else panic("it was just listed")
    if request.department_id != department_id or not request.is_listed() {
      panic("only the department's waiting requests were listed")
    }

    requests.put(number, Request { ..request, rank: list[place].rank })
  }
}

export mutation rewrite(
  user: User,
  edit db: State,
  edit tx: Tx,
  number: Int,
  change: Edit<Wording>,
) -> Wording {
  claim if succeeds {
    saved_wording(old db, number) is some(was)
      and change.over(was) returns typed
      and saved_wording(db, number) == typed
  }

  viewer = access.viewer(db, user)
  request = access.request(db, viewer, number, :rewrite)
  saved = as_read(db, viewer, request).wording
  wording = change.over(saved)
  if wording == saved { return wording }
  if wording.title != saved.title { wordings.check_title(wording.title) }

  wordings.save(edit db, request, wording)
  db.requests.put(number, Request { ..request, is_estimate_stale: request.estimate is not none })
  history.log(edit db, edit tx, request, :edited)
  wording
}

export mutation withdraw(user: User, edit db: State, edit tx: Tx, seen: Seen<AsRead>) {
  request = wordings.unchanged_request(db, access.viewer(db, user), seen, :withdraw)
  closing.close(edit db, edit tx, request, :withdrawn)
}
