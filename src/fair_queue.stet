// Weaves the departments' lists into one queue. These are plain functions of a Desk, and
// fairness.stet says in other words what they have to do.
part proofs/weaving

import ./fairness
import ./rows { Department, Hours, Request, Share }

// Everything that the queue depends on.
pub data Desk { departments: List<Department>, requests: List<Request>, period: Int }

// Returns the one request that may be started now.
pub fn Desk.next_job(self) -> Request? {
  claim if result is some(job) { fairness.is_next(self, job) }

  // The team is never left idle while a department is waiting.
  claim if result is none { not fairness.is_anyone_waiting(self) }

  front(@lanes())
}

// Returns every estimated request in the lists, in the order that they'd be taken if nothing
// changed.
pub fn Desk.queue(self) -> List<Request> {
  claim result.first() == @next_job()
  claim if fairness.has_no_repeats(self) { fairness.is_queue(self, result) }

  var lanes = @lanes(), woven = List<Request>()
  proof lanes_start_right(self, lanes)
  while whose_turn(lanes) is some(turn) {
    invariant if woven.is_empty() {
      identical(lanes, @lanes())
    } else {
      woven.first() == @next_job()
    }

    invariant if fairness.has_no_repeats(self) { is_partly_woven(self, woven, lanes) }

    spec earlier = lanes

    // Each job that's taken counts at its estimate, just as it will once it's in progress.
    job = lanes[turn].ready.remove(0)
    lanes[turn].used += job.estimate else panic("a lane has only estimated requests")
    proof weaving_goes_on(self, woven, earlier, lanes, turn)
    woven.push(job)
  }

  proof weaving_ends(self, woven, lanes)
  woven
}

pub fn Desk.hours_used(self, department_id: Int) -> Hours {
  claim result.units == fairness.hundredths_used(self, department_id)

  Hours.units(@requests.sum(it => if it.department_id == department_id {
    counted_hours(it, @period).units
  } else {
    0
  }))
}

// What one request adds to its department's hours.
pub fn counted_hours(request: Request, period: Int) -> Hours {
  match request.stage {
    :started(_) => request.estimate else 0
    :finished(_, closed_in) | :called_off(_, closed_in) if closed_in == period => request.spent
    else => 0
  }
}

// One department's part in the queue. `ready` has the estimated requests in its list, top first.
data Lane { share: Share, used: Hours, ready: List<Request> }

fn Desk.lanes(self) -> List<Lane> { @departments.map(department => @lane(department)) }

fn Desk.lane(self, department: Department) -> Lane {
  claim result.share == department.share
  claim if fairness.has_no_repeats(self) { is_lane_of(self, department, result) }
  claim result.used.units == fairness.hundredths_used(self, department.id)
  claim if result.ready.first() is some(top) {
    @requests.has(top) and fairness.is_top(self, department, top)
  } else {
    not fairness.is_waiting(self, department)
  }

  var ready = @requests.filter(
    it => it.department_id == department.id and it.is_listed() and it.estimate is not none
  )
  ready.sort_by(it => (it.rank, it.number))
  Lane { share: department.share, used: @hours_used(department.id), ready }
}

// Hours per share are compared by multiplying across, so rounding can't make or break a tie.
fn Lane.goes_before(self, other: Lane) -> Bool {
  top = @ready.first() else return false
  other_top = other.ready.first() else return true
  (mine, theirs) = (i128(@used.units) * other.share, i128(other.used.units) * @share)
  mine < theirs or (mine == theirs and top.number < other_top.number)
}

// Returns the position of the lane whose turn it is, or none if they're all empty.
fn whose_turn(lanes: [Lane]) -> Size? {
  claim if result is some(turn) {
    turn < lanes.size
      and not lanes[turn].ready.is_empty()
      and every lane in lanes { not lane.goes_before(lanes[turn]) }
  } else {
    every lane in lanes { lane.ready.is_empty() }
  }

  if lanes.is_empty() { return none }
  var best: Size = 0
  for at, lane in lanes {
    invariant best < lanes.size and every i in 0..at { not lanes[i].goes_before(lanes[best]) }

    if lane.goes_before(lanes[best]) { best = at }
  }

  if lanes[best].ready.is_empty() { none } else { best }
}

fn front(lanes: [Lane]) -> Request? { lanes[try whose_turn(lanes)].ready[0] }
