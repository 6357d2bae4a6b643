// Whether the person's device asks for no animation.
pub var is_calm = Window.matches_media("(prefers-reduced-motion: reduce)")

// Waits for the next frame, and returns how many seconds that took. `last` is the time of the frame
// before it. A hidden tab gets no frames, so a long gap counts as a short one.
pub fn next_frame(edit last: F64?) -> F64 {
  now = await Window.next_frame()
  gap = now - (last else now)
  last = now
  min(gap, 100.0) / 1000.0
}
