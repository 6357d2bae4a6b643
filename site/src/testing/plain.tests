// A slow, plain account of where ink is, for tests to compare with. It uses none of the page's code
// for copies, laps or faces.
import ../rules/ink { Point, Stroke }
import ../rules/paper { Face }

// `down` is measured from the top of that face, as someone who's looking at it sees it.
pub data Spot { face: Face, along: F64, down: F64 }

// Whether the nib passes over a spot on its way from one point to the next.
pub fn is_swept(x: F64, y: F64, from: Point, to: Point, radius: Int) -> Bool {
  (run, fall) = (F64(to.x - from.x), F64(to.y - from.y))
  (right, down) = (x - F64(from.x), y - F64(from.y))
  share = if from == to { 0.0 } else { (right * run + down * fall) / (run * run + fall * fall) }
  nearest = share.clamp(0.0, 1.0)
  (right - nearest * run).hypot(down - nearest * fall) <= F64(radius)
}

// Whether the stroke or a copy would cover the spot, if its nib's radius were `extra` larger.
pub fn covers(stroke: Stroke, half_twists: Int, spot: Spot, extra: Int = 0) -> Bool {
  per_lap = stroke.pen.copies.per_lap
  for number in 0..max(per_lap * (1 + half_twists % 2), 1) {
    y = if stroke.pen.flips_copies and number % 2 == 1 { 480.0 - spot.down } else { spot.down }

    // The spot comes by again in each lap that shows its face.
    for lap in -7..=7 {
      if ((lap * half_twists) % 2 == 0) != (spot.face == stroke.face) { continue }
      x = spot.along + F64(3840 * lap - 3840 * number / max(per_lap, 1))
      var from = stroke.points[0]
      for to in stroke.points {
        if is_swept(x, y, from, to, stroke.pen.nib.radius + extra) { return true }
        from = to
      }
    }
  }

  false
}

// The area that ink covers in each row, counted down the front. This tries four spots in each
// square unit that's near a stroke, and gathers those that have any ink, so it suits small strokes.
pub fn inked_by_row(strokes: [Stroke], half_twists: Int) -> List<F64> {
  var inked = Set<(Face, Int, Int)>()
  for stroke in strokes {
    per_lap = stroke.pen.copies.per_lap
    for (quarters, y) in swept_spots(stroke) {
      for number in 0..max(per_lap * (1 + half_twists % 2), 1) {
        moved = quarters + 4 * 3840 * number / max(per_lap, 1)
        is_turned = (moved.floor_div(4 * 3840) * half_twists) % 2 != 0
        face = if is_turned == (stroke.face == :front) { Face.back } else { Face.front }
        down = if stroke.pen.flips_copies and number % 2 == 1 { 479 - y } else { y }
        inked.add((face, moved.floor_mod(4 * 3840), down))
      }
    }
  }

  var rows = List.filled(12, 0.0)
  for (face, _, down) in inked {
    rows[(if face == :front { down } else { 479 - down }) / 40] += 0.25
  }

  rows
}

// Each spot is given by how many quarters of a unit it is along, and how many units down.
fn swept_spots(stroke: Stroke) -> Set<(Int, Int)> {
  radius = stroke.pen.nib.radius
  var spots = Set<(Int, Int)>(), from = stroke.points[0]
  for to in stroke.points {
    for y in max(min(from.y, to.y) - radius, 0)..min(max(from.y, to.y) + radius, 480) {
      for quarters in 4 * (min(from.x, to.x) - radius)..4 * (max(from.x, to.x) + radius) {
        if is_swept((F64(quarters) + 0.5) / 4.0, F64(y) + 0.5, from, to, radius) {
          spots.add((quarters, y))
        }
      }
    }

    from = to
  }

  spots
}
