// Keeps the strip still while it's pressed. The words above it can grow or shrink at any time, as
// when a press ends the scissors' run, so the page is shifted to make up for them until the lift.
import browser

// How far down the page the strip is being held.
var held_top: F64? = none

// Call this before the press changes anything.
pub fn hold() {
  @held_top = top_of_strip()

  // The browser would scroll by itself if the page got shorter, or to follow what had moved.
  body = document.element("body")
  body.style.min_height = "{body.get_bounding_client_rect().height}px"
  body.style.overflow_anchor = "none"
}

pub fn release() {
  @held_top = none
  document.element("body").style.min_height = ""
  document.element("body").style.overflow_anchor = ""
  document.element("div.page").style.top = ""
}

// An observer hears of a change before the screen shows it, and before the pointer's next move.
pub fn watch(contents: HTMLElement) {
  MutationObserver(_ => make_up_for_changes())
    .observe(contents, attributes: true, character_data: true, child_list: true, subtree: true)
}

fn make_up_for_changes() {
  top = @held_top else return
  document.element("div.page").style.top = "{top - top_of_strip()}px"
}

fn top_of_strip() -> F64 {
  document.element("canvas#strip").get_bounding_client_rect().top
    - document.element("div.page").get_bounding_client_rect().top
}
