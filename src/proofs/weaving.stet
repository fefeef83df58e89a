// Why `Desk.queue` meets its claim. After each job that it takes, its lanes are those of a desk on
// which the jobs so far have really been started.
part of fair_queue

spec fn is_partly_woven(desk: Desk, woven: [Request], lanes: [Lane]) -> Bool {
  opaque

  later = fairness.after_taking(desk, woven)
  fairness.are_in_turn(desk, woven)
    and fairness.has_no_repeats(later)
    and are_lanes_of(later, lanes)
}

spec fn are_lanes_of(desk: Desk, lanes: [Lane]) -> Bool {
  lanes.size == desk.departments.size
    and every i in 0..lanes.size { is_lane_of(desk, desk.departments[i], lanes[i]) }
}

spec fn is_lane_of(desk: Desk, department: Department, lane: Lane) -> Bool {
  lane.share == department.share
    and lane.used.units == fairness.hundredths_used(desk, department.id)
    and has_the_ready(desk, department, lane.ready)
    and is_top_first(lane.ready)
}

spec fn has_the_ready(desk: Desk, department: Department, ready: [Request]) -> Bool {
  has_no_others = every it in ready { desk.requests.has(it) and fairness.is_ready(department, it) }
  has_no_others
    and every it in desk.requests { not fairness.is_ready(department, it) or ready.has(it) }
}

spec fn is_top_first(ready: [Request]) -> Bool {
  ready.all_distinct(it => it.number) and every j, lower in ready {
    every i in 0..j {
      ready[i].rank < lower.rank
        or (ready[i].rank == lower.rank and ready[i].number <= lower.number)
    }
  }
}

spec fn has_turn(lanes: [Lane], turn: Int) -> Bool {
  0 <= turn < lanes.size
    and not lanes[turn].ready.is_empty()
    and every lane in lanes { not lane.goes_before(lanes[turn]) }
}

spec fn has_given_top(before: Lane, after: Lane) -> Bool {
  before.ready.first()?.estimate is some(estimate)
    and after.used.units == before.used.units + estimate.units
    and after.share == before.share
    and identical(after.ready, before.ready.without(0))
}

proof fn lanes_start_right(desk: Desk, lanes: [Lane]) {
  claim if fairness.has_no_repeats(desk) and are_lanes_of(desk, lanes) {
    is_partly_woven(desk, [], lanes)
  }
}

proof fn weaving_goes_on(desk: Desk, woven: [Request], before: [Lane], after: [Lane], turn: Int) {
  require has_turn(before, turn),
    after.size == before.size,
    has_given_top(before[turn], after[turn])
  require every i in 0..before.size { i == turn or identical(after[i], before[i]) }
  claim if is_partly_woven(desk, woven, before) {
    is_partly_woven(desk, woven + [before[turn].ready[0]], after)
  }

  if not is_partly_woven(desk, woven, before) { return }
  job = before[turn].ready[0]
  now = fairness.after_taking(desk, woven)
  later = fairness.with_started(now, job.number)
  turn_is_next(now, before, turn)
  one_more_in_turn(desk, woven, job)
  starting_adds_no_repeat(now, job.number)
  prove every i in 0..after.size { is_lane_of(later, now.departments[i], after[i]) } by {
    if i == turn {
      own_lane_moves_up(now, now.departments[i], before[i], after[i])
    } else {
      only_key(now.departments, it => it.id, turn)
      other_lane_stays(now, now.departments[i], before[i], job)
    }
  }

  prove are_lanes_of(later, after)
}

proof fn weaving_ends(desk: Desk, woven: [Request], lanes: [Lane]) {
  require every lane in lanes { lane.ready.is_empty() }
  claim if is_partly_woven(desk, woven, lanes) { fairness.is_queue(desk, woven) }
}

proof fn turn_is_next(desk: Desk, lanes: [Lane], turn: Int) {
  require are_lanes_of(desk, lanes), has_turn(lanes, turn)
  claim fairness.is_next(desk, lanes[turn].ready[0])
  claim fairness.is_ready(desk.departments[turn], lanes[turn].ready[0])

  (chosen, job) = (desk.departments[turn], lanes[turn].ready[0])
  first_is_top(desk, chosen, lanes[turn])
  prove every i, other in desk.departments { fairness.wins(desk, chosen, job, other) } by {
    first_is_top(desk, other, lanes[i])
    prove not lanes[i].goes_before(lanes[turn])
  }
}

proof fn first_is_top(desk: Desk, department: Department, lane: Lane) {
  require is_lane_of(desk, department, lane)
  claim if lane.ready.size > 0 { fairness.is_top(desk, department, lane.ready[0]) }
  claim every it in desk.requests {
    if fairness.is_top(desk, department, it) {
      lane.ready.size > 0 and lane.ready[0].number == it.number
    }
  }
}

proof fn one_more_in_turn(desk: Desk, woven: [Request], job: Request) {
  require fairness.are_in_turn(desk, woven),
    fairness.is_next(fairness.after_taking(desk, woven), job)
  claim fairness.are_in_turn(desk, woven + [job])
  claim identical(
    fairness.after_taking(desk, woven + [job]),
    fairness.with_started(fairness.after_taking(desk, woven), job.number),
  )

  prove every place in 0..=woven.size { identical((woven + [job])[..place], woven[..place]) }
}

proof fn starting_adds_no_repeat(desk: Desk, number: Int) {
  require fairness.has_no_repeats(desk)
  claim fairness.has_no_repeats(fairness.with_started(desk, number))
}

proof fn starting_adds_estimate(desk: Desk, job: Request, department_id: Int) {
  require fairness.has_no_repeats(desk), desk.requests.has(job), job.stage is :waiting

  spec added = if job.department_id == department_id { job.estimate?.units else 0 } else { 0 }
  claim fairness.hundredths_used(fairness.with_started(desk, job.number), department_id)
    == fairness.hundredths_used(desk, department_id) + added

  at = desk.requests.find(job) else return
  only_key(desk.requests, it => it.number, at)
  prove identical(
    fairness.with_started(desk, job.number).requests,
    desk.requests.with_item_at(at, Request { ..job, stage: :started("anyone") }),
  )
}

proof fn own_lane_moves_up(desk: Desk, department: Department, before: Lane, after: Lane) {
  require fairness.has_no_repeats(desk),
    is_lane_of(desk, department, before),
    has_given_top(before, after)
  claim is_lane_of(fairness.with_started(desk, before.ready[0].number), department, after)

  starting_adds_estimate(desk, before.ready[0], department.id)
  others_still_wait(desk, before.ready[0].number)
  distinct_without(before.ready, 0, it => it.number)
}

proof fn other_lane_stays(desk: Desk, department: Department, lane: Lane, job: Request) {
  require fairness.has_no_repeats(desk), is_lane_of(desk, department, lane)
  require desk.requests.has(job), job.stage is :waiting, job.department_id != department.id
  claim is_lane_of(fairness.with_started(desk, job.number), department, lane)

  starting_adds_estimate(desk, job, department.id)
  others_still_wait(desk, job.number)
  prove every it in lane.ready { it.number != job.number }
}

proof fn others_still_wait(desk: Desk, number: Int) {
  spec later = fairness.with_started(desk, number)
  claim every it in desk.requests { it.number == number or later.requests.has(it) }
  claim every it in later.requests {
    if it.stage is :waiting { it.number != number and desk.requests.has(it) }
  }
}
