// Follows the pointers that are down on the flat strip, for both the tool in hand and the strip.
//
// The two are meant to let go at different times. Only one pointer has the tool, and Escape or
// another command can take it away. But the strip stays steady until the last pointer is lifted,
// since it would otherwise jump under a finger or a pen that's still on it.
import ../state/hand
import ./steady

var down = Set<Int>()

pub fn press(event: PointerEvent) {
  if event.button != 0 { return }
  if @down.is_empty() { steady.hold() }
  @down.add(event.id)
  if hand.pointer is none { hand.start(event) }
}

pub fn move(event: PointerEvent) {
  if hand.pointer == event.id { hand.move(event) }
}

pub fn lift(event: PointerEvent) {
  forget(event.id)
  if hand.pointer == event.id { hand.finish() }
}

// The browser has taken the pointer over, as it may for an incoming call.
pub fn lose(event: PointerEvent) {
  forget(event.id)
  if hand.pointer == event.id { hand.cancel() }
}

fn forget(pointer: Int) {
  @down.swap_remove(pointer)
  if @down.is_empty() { steady.release() }
}

// A button that's let go in another window may never be reported.
task let_go_on_leaving {
  loop {
    await Window.wait_for(["blur"])
    @down.clear()
    steady.release()
    hand.let_go()
  }
}
