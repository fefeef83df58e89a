import ./rows { Effort, Stage }

// Departments and requests are numbered from 1, in the order that they're given.
fn desk_of(shares: [Share], requests: [Request]) -> Desk {
  Desk {
    departments: List.filled_by(shares.size, i => Department {
      id: i + 1,
      name: "Any",
      share: shares[i],
    }),
    requests: List.filled_by(requests.size, i => Request { ..requests[i], number: i + 1 }),
    period: 1,
  }
}

fn waiting(department_id: Int, estimate: Effort?, rank: Int = 0) -> Request {
  now = Moment.epoch()
  Request {
    number: 0,
    department_id,
    rank,
    asked_by: "",
    asked_at: now,
    stage_since: now,
    estimate,
  }
}

fn worked(department_id: Int, stage: Stage, estimate: Effort, spent: Hours) -> Request {
  Request { ..waiting(department_id, estimate), stage, spent }
}

fn order(shares: [Share], requests: [Request]) -> List<Int> {
  desk_of(shares, requests).queue().map(it => it.number)
}

test "an empty desk has no next job" {
  expect desk_of([], []).next_job() is none
  expect desk_of([1], [waiting(1, none)]).next_job() is none
}

test "twice the share gets twice the hours" {
  requests = [1, 1, 1, 1, 2, 2].map(department_id => waiting(department_id, 4))
  expect order([2, 1], requests) == [1, 5, 2, 3, 6, 4]
}

test "a tie goes to the older of the top requests, and not to whoever has the oldest" {
  expect order([1, 1], [waiting(1, 4, rank: 2), waiting(2, 4), waiting(1, 4, rank: 1)]) == [2, 3, 1]
}

test "hours per share that would round to the same figure aren't a tie" {
  done = Stage.finished("ana", 1)
  expect order(
    [3, 1],
    [worked(1, done, 1, 1), worked(2, done, 1, 0.33), waiting(1, 4), waiting(2, 4)],
  ) == [4, 3]
}

test "a request with no estimate is passed over" {
  expect order([1], [waiting(1, none, rank: 1), waiting(1, 4, rank: 2)]) == [2]
}

test "a job counts at its estimate until it's finished, and then at its hours, for one period" {
  rest = [worked(2, :finished("ana", 1), 5, 5), waiting(2, 4), waiting(1, 4)]
  expect order([1, 1], [worked(1, :started("ana"), 2, 9)] + rest) == [4, 3]
  expect order([1, 1], [worked(1, :finished("ana", 1), 2, 9)] + rest) == [3, 4]
  expect order([1, 1], [worked(1, :finished("ana", 0), 2, 9)] + rest) == [4, 3]
}

// The ranges are small so that ties are common.
type Few = Int where 1 <= it <= 3

data Drawn { department_id: Few, estimate: Few?, rank: Few, is_held: Bool }

fn drawn_request(drawn: Drawn) -> Request {
  request = waiting(drawn.department_id, Effort.of(Hours(drawn.estimate else 0)), rank: drawn.rank)
  if drawn.is_held { Request { ..request, hold_id: "any" } } else { request }
}

test "the queue is the order in which taking the next job, again and again, starts them all" (
  shares: [Few; 3],
  drawn: List<Drawn>,
) {
  var desk = desk_of([shares[0], shares[1], shares[2]], drawn.map(drawn_request))
  promised = desk.queue().map(it => it.number)
  var taken = List<Int>()
  while desk.next_job() is some(job) {
    taken.push(job.number)
    desk.requests[job.number - 1].stage = :started("ana")
  }

  expect taken == promised
  expect taken.size == drawn.count(it => it.estimate is not none and not it.is_held)
}

test "piling more requests onto a list doesn't move up any that it had" (
  drawn: List<Drawn>,
  extra: List<Few>,
) {
  requests = drawn.map(drawn_request)
  pile = extra.map(estimate => waiting(1, Effort.of(Hours(estimate)), rank: 9))
  (calm, flooded) = (order([1, 2, 3], requests), order([1, 2, 3], requests + pile))
  expect flooded.filter(number => number <= requests.size) == calm
}
