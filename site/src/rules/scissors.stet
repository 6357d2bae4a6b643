// Straightens a hand-drawn stroke into a cut.
import ./ink { Bounds, Point, bounds_of }
import ./paper { Line, row_count, row_height }

// Anything shorter than this could be a slip of the hand.
pub const shortest = 160

pub type Refusal = too_short | crosswise | off_the_paper

pub spec fn is_lengthwise(points: [Point]) -> Bool {
  any from in points {
    any to in points {
      to.x - from.x >= shortest and every a in points {
        every b in points { 2 * (a.y - b.y) <= to.x - from.x }
      }
    }
  }
}

// The line nearest to a height on the paper, counted from the top as the person sees it.
fn nearest_line(y: Int) -> Line {
  claim every line: Line {
    (result * row_height - y).abs() <= (line * row_height - y).abs()
  }

  ((y.clamp(0, paper.width) + row_height / 2) / row_height).clamp(1, row_count - 1)
}

// Each stretch counts for as far as it goes along, so that a pause or a hook at one end doesn't
// pull the cut aside.
fn average_height(points: ink.Points, bounds: Bounds) -> Int {
  proved require every point in points { bounds.top <= point.y <= bounds.bottom }
  claim bounds.top <= result <= bounds.bottom

  var area = 0, distance = 0
  for i in 1..points.size {
    invariant distance >= 0 and bounds.top * distance <= area <= bounds.bottom * distance

    step = (points[i].x - points[i - 1].x).abs()
    area += step * (points[i].y + points[i - 1].y)
    distance += 2 * step
  }

  if distance == 0 { points[0].y } else { area.floor_div(distance) }
}

// The line that the stroke was aiming for, counted from the top as the person sees it.
pub fn straighten(points: ink.Points) -> Line fails Refusal {
  claim if succeeds { is_lengthwise(points) }
  claim if is_lengthwise(points) and points.all(point => 0 <= point.y <= paper.width) { succeeds }

  // The cut is never further than half a row from the stroke, unless it had to move in from an
  // edge.
  claim if succeeds {
    (result == 1 or points.any(point => point.y >= result * row_height - row_height / 2))
      and (result == row_count - 1
        or points.any(point => point.y <= result * row_height + row_height / 2))
  }

  bounds = bounds_of(points)
  along = bounds.right - bounds.left
  across = bounds.bottom - bounds.top
  if max(along, across) < shortest { fail Refusal.too_short }
  if 2 * across > along { fail Refusal.crosswise }
  if bounds.bottom < 0 or bounds.top > paper.width { fail Refusal.off_the_paper }
  nearest_line(average_height(points, bounds))
}
