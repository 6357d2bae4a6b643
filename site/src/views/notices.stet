// The page's notices. The style sheet gives them a column of the window, and this keeps them at a
// height where they cover no button, however the page is laid out or scrolled.
import browser
import widgets/toasts
import ../rules/room { Span }

const controls = "main :is(button, select, input, textarea, summary, a):not(.toasts *)"

// These are only covered if there's no other room.
const sights = "#strip, .headline"

// Each notice has this many pixels above it already, so the last needs as many below.
const margin = 8

pub view Notices() {
  var shown: HTMLElement? = none
  var top = 0

  task keep_clear {
    run while @shown is not none

    loop {
      @top = place(@shown else return)
      _ = await Window.next_frame()
    }
  }

  <div
    on.mount={
      list = document.element("div.toasts")
      ResizeObserver(_ => @shown = if list.offset_height > 0 { list } else { none }).observe(list)
    }
  >
    <toasts.ToastList style.--top="{@top}px"/>
  </div>
}

fn place(list: HTMLElement) -> Int {
  column = list.get_bounding_client_rect()
  height = column.height.ceil().to_int_clamped() + margin
  window_height = window.inner_height.to_int_clamped()
  taken = spans_in(column, controls)
  room.find(height, window_height, taken + spans_in(column, sights))
    else room.find(height, window_height, taken)
    else 0
}

fn spans_in(column: DOMRect, selector: Str) -> List<Span> {
  document.query_selector_all(selector)
    .map(element => element.get_bounding_client_rect())
    .filter(box => box.left < column.right and column.left < box.right)
    .map(box => Span {
      top: box.top.floor().to_int_clamped(),
      bottom: box.bottom.ceil().to_int_clamped(),
    })
}
