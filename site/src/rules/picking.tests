import ../testing/plain { Spot }
import ../testing/strokes { stroke_through }
import ./band { Band }
import ./ink { Pen, Point }
import ./paper { Face, HalfTwists }

type Offset = Int where -40 <= it <= 40
type Sixteenth = Int where 0 <= it < 16

test "the stroke that's picked is near the spot, and no ink that's on the spot is above it" (
  half_twists: HalfTwists,
  lower: Stroke,
  upper: Stroke,
  aims_at_upper: Bool,
  face: Face,
  sixteenths: Sixteenth,
  right: Offset,
  down: Offset,
  is_mirrored: Bool,
) {
  // A spot that's picked blindly would seldom be on ink, so this one is near where a copy may be.
  aim = if aims_at_upper { upper.points[0] } else { lower.points[0] }
  spot = Spot {
    face,
    along: F64((aim.x + 240 * sixteenths + right).floor_mod(3840)) + 0.25,
    down: F64(down + if is_mirrored { 480 - aim.y } else { aim.y }) + 0.25,
  }

  work = Work { band: Band { half_twists }, strokes: [lower, upper] }
  picked = stroke_at(work, Place { face, along: spot.along }, spot.down)?.index else -1
  for index, stroke in work.strokes {
    if index == picked { expect plain.covers(stroke, half_twists, spot, extra: 16) }
    if index > picked { expect not plain.covers(stroke, half_twists, spot) }
  }
}

test "no ink is nearer to the spot than the stroke that's picked, and none in reach is missed" (
  half_twists: HalfTwists,
  lower: Stroke,
  pen: Pen,
  apart: Offset,
  right: Offset,
  down: Offset,
) {
  // Two strokes that are drawn blindly would seldom be in reach together, so these run side by
  // side.
  points = lower.points.map(point => Point { ..point, y: (point.y + apart).clamp(-80, 560) })
  work = Work { band: Band { half_twists }, strokes: [lower, Stroke { ..lower, pen, points }] }
  aim = lower.points[0]
  place = Place { face: lower.face, along: 0.25 }.moved(half_twists, F64(aim.x + right))
  spot = Spot { face: place.face, along: place.along, down: F64(aim.y + down) + 0.25 }
  picked = stroke_at(work, place, spot.down)
  for extra in 0..=16 {
    expect work.strokes.any(stroke => plain.covers(stroke, half_twists, spot, extra: extra))
      == (picked is some(hit)
        and plain.covers(work.strokes[hit.index], half_twists, spot, extra: extra))
  }
}

fn picked_at(work: Work, face: Face, along: F64, down: F64) -> Int? {
  stroke_at(work, Place { face, along }, down)?.index
}

test "where two strokes cross, the later is picked" {
  work = Work {
    strokes: [stroke_through([(100, 200), (300, 200)]), stroke_through([(200, 100), (200, 300)])],
  }

  expect picked_at(work, :front, 200.0, 200.0) == 1 and picked_at(work, :front, 120.0, 200.0) == 0
  expect picked_at(work, :back, 200.0, 200.0) is none
}

test "a stroke is picked from a little way off, and where it has spilled over the tape" {
  work = Work { strokes: [stroke_through([(3835, 200)], pen: Pen { nib: :broad })] }
  expect picked_at(work, :front, 3835.0, 234.0) == 0
    and picked_at(work, :front, 3835.0, 235.0) is none
  expect picked_at(work, :back, 5.0, 200.0) == 0 and picked_at(work, :front, 5.0, 200.0) is none
}

test "a stroke that stops just short of the tape is in reach from the other side of it" {
  work = Work { strokes: [stroke_through([(8, 200)])] }
  expect picked_at(work, :back, 3830.0, 200.0) == 0
  expect picked_at(work, :back, 3820.0, 200.0) is none
    and picked_at(work, :front, 3830.0, 200.0) is none
}
