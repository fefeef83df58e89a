// The brief's rule for the next job, written out for the prover. None of this runs, and it shares
// no code with fair_queue.stet, which is proved to follow it.
import ./fair_queue { Desk }
import ./rows { Department, Request }

// "The next job is always the top estimated request of the waiting department with the lowest hours
// per share, with ties going to the older request."
pub spec fn is_next(desk: Desk, job: Request) -> Bool {
  desk.requests.has(job) and any chosen in desk.departments {
    is_top(desk, chosen, job) and every other in desk.departments { wins(desk, chosen, job, other) }
  }
}

// "The app weaves the lists into one queue." Each job in it is the next one once those ahead of it
// have been taken, and after the last, nobody is waiting.
pub spec fn is_queue(desk: Desk, queue: [Request]) -> Bool {
  are_in_turn(desk, queue) and not is_anyone_waiting(after_taking(desk, queue))
}

pub spec fn are_in_turn(desk: Desk, jobs: [Request]) -> Bool {
  every place, job in jobs { is_next(after_taking(desk, jobs[..place]), job) }
}

pub spec fn after_taking(desk: Desk, jobs: [Request]) -> Desk {
  last = jobs.last() else return desk
  with_started(after_taking(desk, jobs[..jobs.size - 1]), last.number)
}

pub spec fn with_started(desk: Desk, number: Int) -> Desk {
  requests = desk.requests.map(it => if it.number == number {
    Request { ..it, stage: :started("anyone") }
  } else {
    it
  })

  Desk { ..desk, requests }
}

// No department or request is listed twice.
pub spec fn has_no_repeats(desk: Desk) -> Bool {
  desk.departments.all_distinct(it => it.id) and desk.requests.all_distinct(it => it.number)
}

pub spec fn wins(desk: Desk, chosen: Department, job: Request, other: Department) -> Bool {
  own_load = hundredths_used(desk, chosen.id) * other.share
  other_load = hundredths_used(desk, other.id) * chosen.share
  every rival in desk.requests {
    if is_top(desk, other, rival) {
      own_load < other_load or (own_load == other_load and job.number <= rival.number)
    }
  }
}

// "Counting work in progress at its estimate."
pub spec fn hundredths_used(desk: Desk, department_id: Int) -> Int {
  desk.requests.sum(request => {
    if request.department_id != department_id {
      0
    } else if request.stage is :started(_) and request.estimate is some(estimate) {
      estimate.units
    } else if request.stage is :finished(_, period) and period == desk.period {
      request.spent.units
    } else if request.stage is :called_off(_, period) and period == desk.period {
      request.spent.units
    } else {
      0
    }
  })
}

pub spec fn is_top(desk: Desk, department: Department, request: Request) -> Bool {
  is_ready(department, request) and every other in desk.requests {
    if is_ready(department, other) {
      request.rank < other.rank or (request.rank == other.rank and request.number <= other.number)
    }
  }
}

// "An unstarted request on hold leaves its department's list, and so the queue."
pub spec fn is_ready(department: Department, request: Request) -> Bool {
  request.department_id == department.id
    and request.stage is :waiting
    and request.hold_id is none
    and request.estimate is not none
}

pub spec fn is_waiting(desk: Desk, department: Department) -> Bool {
  any request in desk.requests { is_ready(department, request) }
}

pub spec fn is_anyone_waiting(desk: Desk) -> Bool {
  any department in desk.departments { is_waiting(desk, department) }
}

// Whatever the rule is, no estimated request is left out of the queue or comes twice, and none is
// ahead of one that its lead put above it.
pub proof fn queue_keeps_each_list(desk: Desk, queue: [Request]) {
  require has_no_repeats(desk), is_queue(desk, queue)
  claim every department in desk.departments {
    every request in desk.requests { not is_ready(department, request) or queue.has(request) }
  }

  claim every j, later in queue {
    every i in 0..j {
      queue[i].number != later.number
        and (queue[i].department_id != later.department_id or queue[i].rank <= later.rank)
    }
  }

  who_still_waits(desk, queue)
  prove every j, later in queue {
    desk.requests.has(later)
      and later.stage is :waiting
      and later.estimate is not none
      and every i in 0..j { queue[i].number != later.number }
  } by {
    who_still_waits(desk, queue[..j])
  }

  prove every i, earlier in queue {
    every j in i + 1..queue.size {
      earlier.department_id != queue[j].department_id or earlier.rank <= queue[j].rank
    }
  } by {
    who_still_waits(desk, queue[..i])
  }
}

proof fn who_still_waits(desk: Desk, jobs: [Request]) {
  spec later = after_taking(desk, jobs)
  claim identical(later.departments, desk.departments)
  claim later.requests.size == desk.requests.size
  claim every i, request in desk.requests {
    if any job in jobs { job.number == request.number } {
      later.requests[i].stage is not :waiting
    } else {
      identical(later.requests[i], request)
    }
  }

  if jobs.size > 0 { who_still_waits(desk, jobs[..jobs.size - 1]) }
}
