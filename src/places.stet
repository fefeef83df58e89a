// Where each request falls in the queue, and how much work is ahead of it.
import fields
import ./fair_queue { Desk }
import ./rows { Hours, Request, WeeklyHours }

// `position` is 1 for the next job. `hours_ahead` includes what's left of the jobs in progress that
// aren't on hold. `working_days` is how long that will take, if the manager has given the team's
// pace.
pub data Place { position: Int, hours_ahead: Hours, working_days: Int? }

pub Place is fields.Fields

const days_a_week = 5

// Returns the places by request number, in the queue's order.
pub fn of_desk(desk: Desk, weekly_hours: WeeklyHours?) -> Map<Int, Place> {
  claim every number: Int { is_right(result.get(number), number, desk, weekly_hours) }

  queue = desk.queue()
  var found = Map<Int, Place>()
  var hours_ahead =
    desk.requests.filter(it => it.stage is :started(_) and not it.is_on_hold()).sum(hours_left)
  for index, request in queue {
    invariant hours_ahead.units == hundredths_ahead(desk, queue[..index])
    invariant every i in 0..index { found.has(queue[i].number) }
    invariant every number, place in found { is_place_in(queue, place, number, desk, weekly_hours) }

    working_days =
      weekly_hours.map(pace => (hours_ahead * days_a_week).units.ceil_div(Hours(pace).units))
    found[request.number] = Place { position: index + 1, hours_ahead, working_days }
    hours_ahead += hours_left(request)
  }

  found
}

// A job that has run over its estimate is taken to be nearly done.
fn hours_left(request: Request) -> Hours {
  claim result.units == hundredths_left(request)

  if request.estimate is some(estimate) and estimate > request.spent {
    estimate - request.spent
  } else {
    0
  }
}

// ## What a place has to say
// The queries that send a place claim this of it. None of it runs.

// A request has a place just when it's in the queue.
pub spec fn is_right(place: Place?, number: Int, desk: Desk, pace: WeeklyHours?) -> Bool {
  if place is some(given) {
    is_place_in(desk.queue(), given, number, desk, pace)
  } else {
    every job in desk.queue() { job.number != number }
  }
}

spec fn is_place_in(
  queue: [Request],
  place: Place,
  number: Int,
  desk: Desk,
  pace: WeeklyHours?,
) -> Bool {
  1 <= place.position <= queue.size
    and queue[place.position - 1].number == number
    and place.hours_ahead.units == hundredths_ahead(desk, queue[..place.position - 1])
    and has_right_days(place, pace)
}

// They're the fewest whole days of a five-day week that cover the work ahead.
spec fn has_right_days(place: Place, pace: WeeklyHours?) -> Bool {
  weekly = pace else return place.working_days is none
  days = place.working_days else return false
  (days - 1) * (weekly * 100) < place.hours_ahead.units * 5 <= days * (weekly * 100)
}

spec fn hundredths_ahead(desk: Desk, earlier: [Request]) -> Int {
  desk.requests.filter(it => it.stage is :started(_) and it.hold_id is none).sum(hundredths_left)
    + earlier.sum(hundredths_left)
}

spec fn hundredths_left(request: Request) -> Int {
  estimate = request.estimate else return 0
  max(estimate.units - request.spent.units, 0)
}
