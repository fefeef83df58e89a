// The team's estimates. A request only joins the queue once it has one.
import calls { Seen }
import server/backend { Tx, User }
import ./access
import ./history
import ./lists
import ./paging { Page }
import ./rows { Effort, Request }
import ./state { State }
import ./summaries { Summary, summarize }
import ./wordings { AsRead }

// `list_place` is 1 for the request at the top of its department's list.
pub data Unsized { summary: Summary, as_read: AsRead, list_place: Int }

// Those that are highest in their lists come first, since they lose the most by being passed over.
export query needed(user: User, db: State, page: Int = 1) -> Page<Unsized> {
  viewer = access.teammate(db, user)
  var found = List<(Int, Request)>()
  for department in access.departments(db, viewer) {
    for index, request in lists.waiting_in_order(db, viewer, department.id) {
      if needs_estimate(request) { found.push((index + 1, request)) }
    }
  }

  shown = paging.page_of(found.sorted_by(((place, request)) => (place, request.number)), page)
  shown.with_items(shown.items.map(((list_place, request)) => Unsized {
    summary: summarize(db, viewer, request),
    as_read: wordings.as_read(db, viewer, request),
    list_place,
  }))
}

export query count_needed(user: User, db: State) -> Int {
  access.requests(db, access.teammate(db, user)).count(needs_estimate)
}

fn needs_estimate(request: Request) -> Bool {
  request.is_listed() and (request.estimate is none or request.is_estimate_stale)
}

// `seen` keeps an analyst from estimating words that they haven't read.
export mutation set(user: User, edit db: State, edit tx: Tx, seen: Seen<AsRead>, hours: Effort) {
  claim if succeeds {
    db.requests.row(seen.value.number) is some(now)
      and now.estimate == hours
      and hours >= now.spent
      and not now.is_estimate_stale
  }

  request = wordings.unchanged_request(db, access.teammate(db, user), seen, :estimate)
  if hours < request.spent {
    spent = request.spent.text().without_trailing_zeros().with_commas()
    fail calls.invalid(
      "An estimate can't be less than the {spent} h already recorded.",
      field: "hours",
    )
  }

  db.requests.put(request.number, Request { ..request, estimate: hours, is_estimate_stale: false })
  history.log(edit db, edit tx, request, :estimated(hours))
}
