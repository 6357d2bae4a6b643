// Finds the stroke that's under the pointer, whether that's on the stroke itself or on a copy.
import vectors { Vec2, vec2 }
import ./ink { Placement, Stroke }
import ./place { Place }
import ./work { Work }

// How far from the ink still counts as on it, in units of paper.
pub const reach = 16.0

pub data Hit { index: Int, placement: Placement }

// The uppermost stroke that's `down` from the top edge at this place.
pub fn stroke_at(work: Work, place: Place, down: F64) -> Hit? {
  // The eraser never takes a stroke that isn't there, or one that only shows through the paper.
  claim if result is some(hit) {
    0 <= hit.index < work.strokes.size and hit.placement.face == place.face
  }

  for index, stroke in reverse work.strokes {
    for placement in stroke.placements(work.band.half_twists) {
      if placement.face != place.face { continue }
      spot = vec2(place.along - F64(placement.shift), placement.height_of(down))
      if passes_near(stroke, spot) { return Hit { index, placement } }
    }
  }

  none
}

fn passes_near(stroke: Stroke, spot: Vec2<F64>) -> Bool {
  limit = reach + F64(stroke.pen.nib.radius)
  var from = vec2(F64(stroke.points[0].x), F64(stroke.points[0].y))
  for point in stroke.points {
    to = vec2(F64(point.x), F64(point.y))
    if distance_to_segment(spot, from, to) <= limit { return true }
    from = to
  }

  false
}

fn distance_to_segment(spot: Vec2<F64>, from: Vec2<F64>, to: Vec2<F64>) -> F64 {
  segment = to - from
  share = (spot - from).dot(segment) / max(segment.length_squared(), 1.0)
  (spot - from.mix(to, share.clamp(0.0, 1.0))).length()
}
