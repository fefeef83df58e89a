// A list that has people's longer texts is sent a page at a time. Otherwise one person could make
// it too large for anyone to open.

// The first page's number is 1. An empty list has one page.
pub data Page<T> { items: List<T>, number: Size, page_count: Size }

const page_size = 50

// Returns the nearest page if there's no such one, since the list may have shrunk.
pub fn page_of<T: Copy>(list: [T], wanted: Int) -> Page<T> {
  claim result.items.size <= 50

  // Every item can be reached.
  claim every i, item in list {
    if i / 50 + 1 == wanted {
      result.number == wanted <= result.page_count
        and i % 50 < result.items.size
        and identical(result.items[i % 50], item)
    }
  }

  page_count = max(1, list.size.ceil_div(page_size))
  number = wanted.clamp(1, page_count)
  items = list[(number - 1) * page_size..min(number * page_size, list.size)]
  Page { items, number, page_count }
}

pub fn Page.with_items<T, U>(self, take items: List<U>) -> Page<U> {
  Page { items, number: @number, page_count: @page_count }
}

expect page_of(List<Int>(), 3) == Page { items: List<Int>(), number: 1, page_count: 1 }
expect page_of(List.filled(50, 0), -1).page_count == 1
expect page_of(List.filled_by(51, i => i), 9).items == [50]
