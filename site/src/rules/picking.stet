// Finds the stroke that's under the pointer, whether that's on the stroke itself or on a copy.
import vectors { Vec2, vec2 }
import ./ink { Placement, Stroke }
import ./place { Place }
import ./work { Work }

// How far from the ink still counts as on it, in units of paper.
pub const reach: u8 = 16

pub data Hit { index: Int, placement: Placement }

// The uppermost stroke that's `down` from the top edge at this place, or else the nearest in reach.
pub fn stroke_at(work: Work, place: Place, down: F64) -> Hit? {
  // The eraser never takes a stroke that isn't there, or one that only shows through the paper.
  claim if result is some(hit) {
    0 <= hit.index < work.strokes.size and hit.placement.face == place.face
  }

  var nearest: Hit? = none, least_gap = F64(reach)
  for index, stroke in reverse work.strokes {
    for placement in stroke.placements(work.band.half_twists, reach: reach) {
      if placement.face != place.face { continue }
      spot = vec2(place.along - F64(placement.shift), placement.height_of(down))
      gap = distance_to_line(stroke, spot) - F64(stroke.pen.nib.radius)
      if gap <= 0.0 { return Hit { index, placement } }
      if gap < least_gap or (gap == least_gap and nearest is none) {
        (nearest, least_gap) = (Hit { index, placement }, gap)
      }
    }
  }

  nearest
}

// How far the spot is from the path that the middle of the nib took.
fn distance_to_line(stroke: Stroke, spot: Vec2<F64>) -> F64 {
  var from = vec2(F64(stroke.points[0].x), F64(stroke.points[0].y))
  var least = (spot - from).length()
  for point in stroke.points {
    to = vec2(F64(point.x), F64(point.y))
    least = min(least, distance_to_segment(spot, from, to))
    from = to
  }

  least
}

fn distance_to_segment(spot: Vec2<F64>, from: Vec2<F64>, to: Vec2<F64>) -> F64 {
  segment = to - from
  share = (spot - from).dot(segment) / max(segment.length_squared(), 1.0)
  (spot - from.mix(to, share.clamp(0.0, 1.0))).length()
}
