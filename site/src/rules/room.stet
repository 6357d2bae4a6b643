// Finds room in the window for the notices. All of this is in pixels, down from the window's top.

pub data Span { top: Int, bottom: Int }

// The top of the highest place that's `height` tall, wholly in the window and clear of all that's
// taken.
pub fn find(height: Int, window_height: Int, taken: [Span]) -> Int? {
  claim if result is some(top) {
    0 <= top and top + height <= window_height and is_clear(top, height, taken)
  } else {
    every top in 0..=window_height - height { not is_clear(top, height, taken) }
  }

  for top in 0..=window_height - height {
    if taken.all(span => span.bottom <= top or top + height <= span.top) { return top }
  }

  none
}

spec fn is_clear(top: Int, height: Int, taken: [Span]) -> Bool {
  every span in taken { not (span.top < top + height and top < span.bottom) }
}

expect find(50, 200, []) == 0
expect find(50, 200, [Span { top: 90, bottom: 150 }, Span { top: -10, bottom: 40 }]) == 40
expect find(50, 200, [Span { top: 49, bottom: 150 }]) == 150
expect find(50, 200, [Span { top: 49, bottom: 151 }]) is none
