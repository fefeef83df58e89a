// The queue goes by requests' numbers and ranks, where the brief speaks of their age and of the
// lead's order. These facts tie the two together. None of this runs: state.stet has it proved.
import ./rows { Request }
import ./state { Requests }

// Each request is saved under its own number. Numbers and ranks both go from 1 to the count of
// requests, and no two requests have the same rank.
pub spec fn is_sound(requests: Requests) -> Bool {
  is_in_range(requests) and has_distinct_ranks(requests)
}

spec fn is_in_range(requests: Requests) -> Bool {
  every number: Int {
    if requests.row(number) is some(saved) {
      saved.number == number
        and 1 <= number <= requests.size()
        and 1 <= saved.rank <= requests.size()
    }
  }
}

spec fn has_distinct_ranks(requests: Requests) -> Bool {
  every number: Int, other_number: Int {
    if requests.row(number) is some(one) and requests.row(other_number) is some(other) {
      number == other_number or one.rank != other.rank
    }
  }
}

// A request that a change adds has a higher number and rank than every one that was already there.
pub spec fn newcomers_go_last(before: Requests, after: Requests) -> Bool {
  every new_number: Int, old_number: Int {
    if before.row(new_number) is none
        and after.row(new_number) is some(newcomer)
        and before.row(old_number) is some(older) {
      newcomer.number > older.number and newcomer.rank > older.rank
    }
  }
}

// Each item is one of the saved rows, and none comes twice.
pub spec fn lists_rows(list: [Request], requests: Requests) -> Bool {
  list.all_distinct(it => it.number) and every it in list { requests.row(it.number) == it }
}
