// What a move does to a list. The server saves it, and the page draws it until the server has.

// Returns `order` with `number` just above `above`, or last if that's none. Returns none if `above`
// isn't one of the other numbers in the list.
pub fn moved(order: [Int], number: Int, above: Int?) -> List<Int>? {
  // No request is lost or repeated, and the others stay in their order.
  claim if result is some(list) {
    list.count(it => it == number) == 1
      and list.filter(it => it != number) == order.filter(it => it != number)
      and every it in order { list.has(it) }
  }

  claim (result is none) == (above is some(other) and (other == number or not order.has(other)))

  // It lands where it was dropped.
  claim if result is some(list) {
    any i in 0..list.size { list[i] == number and list.get(i + 1) == above }
  }

  claim if result is some(list) and order.all_distinct(it => it) {
    keeps_others_in_order(order, list, number)
  }

  var others = order.filter(it => it != number)
  place = if above is some(neighbor) { try others.find(neighbor) } else { others.size }
  others.insert(place, number)
  others
}

pub spec fn keeps_others_in_order(before: [Int], after: [Int], number: Int) -> Bool {
  after.all_distinct(it => it) and every i, one in before {
    every j, other in before {
      every p in 0..after.size {
        every q in 0..after.size {
          if after[p] == one and after[q] == other and one != number and other != number {
            (i < j) == (p < q)
          }
        }
      }
    }
  }
}

expect moved([1, 2, 3], 3, 1) == some([3, 1, 2])
expect moved([1, 2, 3], 1, 3) == some([2, 1, 3])
expect moved([1, 2, 3], 1, none) == some([2, 3, 1])
expect moved([1, 2, 3], 1, 9) is none
