// A lifted row lands wherever the pointer is over the list. So if the list shifts under it, as when
// a hold appears above, that's no longer the place that the lead chose. This measures the list
// itself, and so doesn't depend on what shifted it.
import browser
import page
import widgets/toasts

const try_again = "Your list changed during that move, so nothing moved. Please try again."

// In pixels. `top` is from the top of the page, and `heights` are the rows', by request number.
data Layout { top: F64, heights: Map<Int, Int?>, page_height: Int, scroll: F64 }

// `order` has the numbers of the list's requests, and `lifted` is the one that's being moved. If
// the list changes or shifts before that ends, the lead is told.
pub helper watch_list(order: List<Int>, is_pressed: Bool, lifted: Int?) {
  live is_active = is_pressed or lifted is not none
  var first_order: List<Int> = []
  var last_layout: Layout? = none
  var has_shifted = false
  var is_unsaved = false  // A row was lifted, and no drop has been accepted since.
  live is_disturbed = @has_shifted or order != @first_order

  task watch {
    run while @is_active

    (@first_order, @last_layout, @has_shifted) = (order, none, false)
    loop {
      look()
      _ = await Window.next_frame()
    }
  }

  task tell_afterwards {
    run while not @is_active

    if @is_unsaved and @is_disturbed { toasts.show(try_again, kind: :warning) }
    @is_unsaved = false
  }

  // This looks again, since a drop can come between two frames.
  pub fn accept_drop() -> Bool {
    look()
    @is_unsaved = @is_disturbed
    not @is_disturbed
  }

  fn look() {
    // The lifted row is out of the list, and its height changes as it's lifted.
    now = measure(order.filter(it => it != lifted))
    if @last_layout is some(before) and is_shift(before, now) { @has_shifted = true }
    @last_layout = now
    if lifted is not none { @is_unsaved = true }
  }
}

fn measure(numbers: [Int]) -> Layout {
  Layout {
    top: (page.rect(".ranked")?.y else panic("the list is drawn")) + window.scroll_y,
    heights: Map.of(numbers, it => (it, document.get_element_by_id("waiting-{it}")?.client_height)),
    page_height: document.document_element.scroll_height,
    scroll: window.scroll_y,
  }
}

// The lead may scroll, but a page that gets shorter or longer can also scroll by itself.
fn is_shift(before: Layout, now: Layout) -> Bool {
  (now.top - before.top).abs() > 1.0
    or now.heights.any(
      (number, height) => before.heights.get(number) is some(was) and was != height
    )
    or (now.page_height != before.page_height and now.scroll != before.scroll)
}
