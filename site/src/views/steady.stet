// Keeps the strip still while it's pressed. The words above it can grow or shrink at any time, as
// when a press ends the scissors' run, so the page is shifted to make up for them until the lift.
import browser

var pointers = Set<Int>()

// How far down the page the strip was when the first of them landed.
var pressed_top = 0.0

// Call this before the press changes anything.
pub fn press(event: PointerEvent) {
  if event.button != 0 { return }
  if @pointers.is_empty() {
    @pressed_top = top_of_strip()

    // The browser would scroll by itself if the page got shorter, or to follow what had moved.
    body = document.element("body")
    body.style.min_height = "{body.get_bounding_client_rect().height}px"
    body.style.overflow_anchor = "none"
  }

  @pointers.add(event.id)
}

pub fn lift(event: PointerEvent) {
  @pointers.swap_remove(event.id)
  if @pointers.is_empty() { let_go() }
}

fn let_go() {
  @pointers.clear()
  document.element("body").style.min_height = ""
  document.element("body").style.overflow_anchor = ""
  document.element("div.page").style.top = ""
}

// An observer hears of a change before the screen shows it, and before the pointer's next move.
pub fn watch(contents: HTMLElement) {
  MutationObserver(_ => make_up_for_changes())
    .observe(contents, attributes: true, character_data: true, child_list: true, subtree: true)

  // A button that's let go in another window may never be reported.
  window.on_blur(_ => let_go())
}

fn make_up_for_changes() {
  if @pointers.is_empty() { return }
  document.element("div.page").style.top = "{@pressed_top - top_of_strip()}px"
}

fn top_of_strip() -> F64 {
  document.element("canvas#strip").get_bounding_client_rect().top
    - document.element("div.page").get_bounding_client_rect().top
}
