// Measures the area that one stroke covers in each row, with the round nib that it's painted with.
import math { pi }
import ./ink { Point, Stroke }
import ./paper { Row, row_count, row_height }

// Whether any of the stroke is in a row. Here, rows are counted from the top as the person saw it.
pub spec fn touches(stroke: Stroke, row: Int) -> Bool {
  stroke.points.any(point => point.y - stroke.pen.nib.radius < (row + 1) * row_height)
    and stroke.points.any(point => point.y + stroke.pen.nib.radius > row * row_height)
}

// The areas to the nearest square unit, except that no ink is rounded away to nothing.
pub fn whole_units_by_row(stroke: Stroke) -> List<Size> {
  claim result.size == row_count
  claim every row: Row { (result[row] > 0) == touches(stroke, row) }

  bounds = ink.bounds_of(stroke.points)
  (top, bottom) = (bounds.top - stroke.pen.nib.radius, bounds.bottom + stroke.pen.nib.radius)
  areas = area_by_row(stroke)
  List.filled_by(row_count, row => if top < (row + 1) * row_height and bottom > row * row_height {
    Size(areas[row].round().to_int_clamped(1, Size.largest()))
  } else {
    0
  })
}

// The nib leaves a dot where it comes down,
// and each move adds the ground that wasn't under it as that move began. So a stroke that comes
// back over itself counts twice there.
fn area_by_row(stroke: Stroke) -> List<F64> {
  radius = stroke.pen.nib.radius
  first = stroke.points[0]
  var rows = List.filled(row_count, 0.0)
  share_out(edit rows, first.y - radius, first.y + radius, y => dot_above(y, first, radius))
  for i in 1..stroke.points.size {
    (from, to) = (stroke.points[i - 1], stroke.points[i])
    share_out(
      edit rows,
      min(from.y, to.y) - radius,
      max(from.y, to.y) + radius,
      y => line_above(y, from, to, radius) - dot_above(y, from, radius),
    )
  }

  rows
}

// Adds to each row its part of a shape that lies between the heights `top` and `bottom`.
fn share_out(edit rows: List<F64>, top: Int, bottom: Int, area_above: fn(Int) -> F64) {
  first = max(top, 0) / row_height
  var done = if top >= 0 { 0.0 } else { area_above(0) }
  for row in first..min(bottom.ceil_div(row_height), row_count) {
    so_far = area_above((row + 1) * row_height)
    rows[row] += so_far - done
    done = so_far
  }
}

// The area of a dot that's above the height `y`.
fn dot_above(y: Int, center: Point, radius: Int) -> F64 {
  2.0 * half_disc_above(F64(y - center.y), F64(radius))
}

// The area of a straight line with round ends that's above the height `y`.
fn line_above(y: Int, from: Point, to: Point, radius: Int) -> F64 {
  depth = F64(y - min(from.y, to.y))
  (run, fall) = (F64(to.x - from.x), F64((to.y - from.y).abs()))
  flank_above(depth, run, fall, F64(radius)) + flank_above(depth, -run, fall, F64(radius))
}

// The area between a line's right edge and a plumb line from its upper end, down to `depth` below
// that end. The edge goes round the upper end as far as `shoulder`, then straight, and then round
// the lower end, which is `run` to the right and `fall` further down.
fn flank_above(depth: F64, run: F64, fall: F64, radius: F64) -> F64 {
  length = max((run * run + fall * fall).sqrt(), 1.0)
  shoulder = -radius * run / length
  straight = (depth - shoulder).clamp(0.0, fall)
  lower = (depth - fall).clamp(shoulder, radius)

  // The two round parts fit together into one half disc.
  half_disc_above(if depth < shoulder { depth } else { lower }, radius)
    + straight * (radius * fall / length + straight * run / (2.0 * max(fall, 1.0)))
    + (lower - shoulder) * run
}

// The area of a disc's right half, down to `depth` below its center.
fn half_disc_above(depth: F64, radius: F64) -> F64 {
  if depth <= -radius { return 0.0 }
  if depth >= radius { return pi * radius * radius / 2.0 }
  (depth * (radius * radius - depth * depth).sqrt() + radius * radius * (-depth / radius).acos())
    / 2.0
}
