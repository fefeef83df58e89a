// Where each request falls in the queue, and how much work is ahead of it.
import fields
import ./fair_queue { Desk }
import ./rows { Hours, Request, WeeklyHours }

// `position` is 1 for the next job. `hours_ahead` includes what's left of the jobs in progress.
// `working_days` is how long that will take, if the manager has given the team's pace.
pub data Place { position: Int, hours_ahead: Hours, working_days: Int? }

pub Place is fields.Fields

const days_a_week = 5

// Returns the places by request number, in the queue's order.
pub fn of_desk(desk: Desk, weekly_hours: WeeklyHours?) -> Map<Int, Place> {
  var found = Map<Int, Place>()
  var hours_ahead = desk.requests.filter(it => it.stage is :started(_)).sum(hours_left)
  for index, request in desk.queue() {
    working_days =
      weekly_hours.map(pace => (hours_ahead * days_a_week).units.ceil_div(Hours(pace).units))
    found[request.number] = Place { position: index + 1, hours_ahead, working_days }
    hours_ahead += hours_left(request)
  }

  found
}

// A job that has run over its estimate is taken to be nearly done.
fn hours_left(request: Request) -> Hours {
  if request.estimate is some(estimate) and estimate > request.spent {
    estimate - request.spent
  } else {
    0
  }
}
