import math { pi }
import random
import ../testing/plain { is_swept }
import ../testing/strokes { stroke_through }
import ./ink { Across, Nib, Pen }

// These are near enough together that a plain model can look at every spot between them.
type Nearby = Int where 0 <= it <= 120
type Corners = List<(Nearby, Across)> where 1 <= it.size <= 5

const fine = Pen { nib: :fine }
const medium = Pen { nib: :medium }
const broad = Pen { nib: :broad }

fn area_by_row(stroke: Stroke) -> List<F64> {
  tracks_of(stroke).chunks(40).map(row => F64(row.sum(track => track.inked())) / F64(spots_a_unit))
}

// The plain model tries one spot in each square unit, and counts those that have any ink. The spots
// are staggered at random, since with any pattern, an edge of some slope would keep in step with
// it.
fn painted_by_row(stroke: Stroke) -> List<F64> {
  radius = stroke.pen.nib.radius
  bounds = ink.bounds_of(stroke.points)
  var rows = List.filled(12, 0.0), chance = random.new(1)
  for y in max(bounds.top - radius, 0)..min(bounds.bottom + radius, 480) {
    stagger = chance.float()
    for x in bounds.left - radius..bounds.right + radius {
      var from = stroke.points[0], has_ink = false
      for to in stroke.points {
        has_ink = has_ink or is_swept(F64(x) + stagger, F64(y) + 0.5, from, to, radius)
        from = to
      }

      if has_ink { rows[y / 40] += 1.0 }
    }
  }

  rows
}

// How far out the model's count may be, from squares that are only partly covered.
fn graininess(area: F64) -> F64 { 4.0 + 0.5 * area.sqrt() }

fn matches_the_paint(stroke: Stroke) -> Bool {
  measured = area_by_row(stroke)
  for row, painted in painted_by_row(stroke) {
    if (measured[row] - painted).abs() > graininess(painted) { return false }
  }

  true
}

test "a dot and a level line have the areas that a geometry book gives" {
  expect area_by_row(stroke_through([(0, 100)], pen: broad))[2].is_near(pi * 324.0, 2.0)
  expect area_by_row(stroke_through([(0, 0)], pen: medium)).sum().is_near(pi * 32.0, 1.0)
  expect area_by_row(stroke_through([(0, 100), (500, 100)], pen: fine))[2]
    .is_near(4000.0 + pi * 16.0, 1.0)
}

test "a straight stroke measures what it covers in each row" (
  from: (Nearby, Across),
  to: (Nearby, Across),
  nib: Nib,
) {
  expect matches_the_paint(stroke_through([from, to], pen: Pen { nib }))
}

test "a curve and a corner measure what they cover in each row" {
  wave =
    List.filled_by(30, i => (Int(10 * i), 240 + (70.0 * (F64(i) / 5.0).sin()).to_int_clamped()))
  expect matches_the_paint(stroke_through(wave, pen: each(fine, medium, broad)))
  expect matches_the_paint(stroke_through([(0, 150), (200, 230), (400, 150)], pen: broad))
}

test "any stroke measures what it covers, and the same from either end" (
  corners: Corners,
  nib: Nib,
) {
  stroke = stroke_through(corners.map(((x, y)) => (Int(x), Int(y))), pen: Pen { nib })
  measured = area_by_row(stroke)
  expect matches_the_paint(stroke)
  expect measured.map(area => area > 0.0) == painted_by_row(stroke).map(area => area > 0.0)
  expect area_by_row(Stroke { ..stroke, points: stroke.points.reversed() }) == measured
}

type Step = Int where -70 <= it <= 70

test "a straight line covers the very same spots, however many moves it was drawn in" (
  step: (Step, Step),
  nib: Nib,
) {
  corners = List.filled_by(5, i => (i * step.0, 240 + (i - 2) * step.1))
  expect tracks_of(stroke_through(corners, pen: Pen { nib }))
    == tracks_of(stroke_through([corners[4], corners[0]], pen: Pen { nib }))
}

test "a stroke that goes back over itself counts once there" {
  there_and_back = stroke_through([(0, 100), (500, 100), (0, 100)], pen: fine)
  expect area_by_row(there_and_back)
    == area_by_row(stroke_through([(0, 100), (500, 100)], pen: fine))
}
