// What moving a request does to its list. `lists.move` makes its claims in these terms. None of
// this runs.
import ../share/ranking
import ./numbering
import ./rows { Request }
import ./state { Requests }

// The request is just above `above`, or last if that's none, and the rest of its list are in the
// order that they were.
pub spec fn is_moved(before: Requests, after: Requests, number: Int, above: Int?) -> Bool {
  has_landed = every other: Int {
    if is_beside(before, number, other) {
      is_above(after, number, other)
        == (above is some(next) and (other == next or is_above(before, next, other)))
    }
  }

  are_others_in_order = every one: Int, other: Int {
    if is_beside(before, number, one) and is_beside(before, number, other) {
      is_above(after, one, other) == is_above(before, one, other)
    }
  }

  has_landed and are_others_in_order
}

// Of the rest of its list, just those in `ahead` are above the request.
pub spec fn follows_just(requests: Requests, number: Int, ahead: Set<Int>) -> Bool {
  every other: Int {
    if is_beside(requests, number, other) { ahead.has(other) == is_above(requests, other, number) }
  }
}

// That would be so if it were moved to just above `above`, or to the bottom if that's none.
pub spec fn would_follow_just(
  requests: Requests,
  number: Int,
  above: Int?,
  ahead: Set<Int>,
) -> Bool {
  every other: Int {
    if is_beside(requests, number, other) {
      ahead.has(other) == if above is some(next) { is_above(requests, other, next) } else { true }
    }
  }
}

// `other` is another request in the same department's list.
spec fn is_beside(requests: Requests, number: Int, other: Int) -> Bool {
  other != number
    and requests.row(other) is some(saved)
    and saved.stage is :waiting
    and saved.hold_id is none
    and requests.row(number)?.department_id == saved.department_id
}

spec fn is_above(requests: Requests, one: Int, other: Int) -> Bool {
  requests.row(one) is some(upper)
    and requests.row(other) is some(lower)
    and upper.rank < lower.rank
}

// ## Why those claims hold

// Apart from the request itself, `list` has just the saved rows of the others in its list.
pub spec fn is_list_of(list: [Request], requests: Requests, number: Int) -> Bool {
  are_all_beside = every it in list {
    requests.row(it.number) == it
      and (it.number == number or is_beside(requests, number, it.number))
  }

  are_all_beside and every other: Int {
    if is_beside(requests, number, other) {
      any it in list { it.number == other }
    }
  }
}

// Nothing has changed but the ranks of the requests in this department's list.
pub spec fn only_ranks_differ(before: Requests, after: Requests, department_id: Int) -> Bool {
  every number: Int {
    if before.row(number) is some(was)
        and was.department_id == department_id
        and was.stage is :waiting
        and was.hold_id is none {
      after.row(number) is some(now) and now == Request { ..was, rank: now.rank }
    } else {
      after.row(number) == before.row(number)
    }
  }
}

// The first `count` requests in `order` have the ranks of those in `list`, and the rest are as they
// were.
pub spec fn has_given(
  before: Requests,
  after: Requests,
  order: [Int],
  list: [Request],
  count: Int,
) -> Bool {
  every number: Int {
    has_new_rank = any i in 0..count {
      order.get(i) == number and i < list.size and after.row(number)?.rank == list[i].rank
    }

    is_left_out = every i in 0..count { order.get(i) != number }
    has_new_rank or (is_left_out and after.row(number) == before.row(number))
  }
}

pub proof fn trading_ranks_is_sound(
  before: Requests,
  after: Requests,
  department_id: Int,
  order: [Int],
  list: [Request],
) {
  require numbering.is_sound(before),
    numbering.lists_rows(list, before),
    every it in list { order.has(it.number) }
  require after.size() == before.size(), only_ranks_differ(before, after, department_id)
  require has_given(before, after, order, list, order.size)
  claim numbering.is_sound(after)
}

pub proof fn trading_ranks_moves(
  before: Requests,
  after: Requests,
  number: Int,
  above: Int?,
  numbers: [Int],
  order: [Int],
  list: [Request],
) {
  require numbering.is_sound(before),
    numbering.lists_rows(list, before),
    list.is_sorted_by(it => it.rank)
  require numbers.size == list.size, every i, it in list { numbers[i] == it.number }
  require every other: Int { not is_beside(before, number, other) or numbers.has(other) }
  require if above is some(next) { next != number and numbers.has(next) }
  require every it in numbers { order.has(it) }
  require ranking.keeps_others_in_order(numbers, order, number)
  require any i in 0..order.size { order[i] == number and order.get(i + 1) == above }
  require has_given(before, after, order, list, order.size)
  claim is_moved(before, after, number, above)

  prove every i, one in list {
    every j, other in list { (one.rank < other.rank) == (i < j) }
  }

  prove every i, one in numbers {
    every j, other in numbers { is_above(before, one, other) == (i < j) }
  }

  prove every i, one in order { i < list.size and after.row(one)?.rank == list[i].rank }
  prove every i, one in order {
    every j, other in order { is_above(after, one, other) == (i < j) }
  }

  prove every one in numbers {
    every other in numbers {
      one == number
        or other == number
        or is_above(after, one, other) == is_above(before, one, other)
    }
  }

  prove every other in order {
    if other != number {
      is_above(after, number, other)
        == (above is some(next) and (other == next or is_above(after, next, other)))
    }
  }
}
