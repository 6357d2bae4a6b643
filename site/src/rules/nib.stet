// Finds the spots that one stroke covers, with the round nib that it's painted with.
import ./ink { Point, Stroke }
import ./paper
import ./track { Run, Track }

// Each unit of the paper's width has a track along its middle, with this many spots in each unit of
// its length. That's fine enough to compare two of the smallest dots.
pub const spots_a_unit = 16

// Whether any of the stroke is between two heights, which are as the person saw them.
pub spec fn reaches(stroke: Stroke, top: Int, bottom: Int) -> Bool {
  stroke.points.any(point => point.y - stroke.pen.nib.radius < bottom)
    and stroke.points.any(point => point.y + stroke.pen.nib.radius > top)
}

// The stroke's tracks from the top down. Their spots go on counting past the tape, as its points
// do.
pub fn tracks_of(stroke: Stroke) -> List<Track> {
  claim result.size == paper.width
  claim every y in 0..paper.width { result[y].runs.is_empty() != reaches(stroke, y, y + 1) }

  radius = stroke.pen.nib.radius
  var tracks = List.filled(paper.width, Track())
  for i, to in stroke.points {
    from = stroke.points[max(i - 1, 0)]
    (upper, lower) = if from.y <= to.y { (from, to) } else { (to, from) }
    for y in max(upper.y - radius, 0)..min(lower.y + radius, paper.width) {
      tracks[y].add(run_under(upper, lower, radius, y))
    }
  }

  tracks
}

// The spots of track `y` that are under a straight line with round ends.
fn run_under(upper: Point, lower: Point, radius: Int, y: Int) -> Run {
  depth = F64(y - upper.y) + 0.5
  (lean, fall) = (F64(lower.x - upper.x), F64(lower.y - upper.y))
  Run {
    left: upper.x * spots_a_unit - spots_in(flank(depth, -lean, fall, F64(radius))),
    right: upper.x * spots_a_unit + spots_in(flank(depth, lean, fall, F64(radius))),
  }
}

fn spots_in(distance: F64) -> Int {
  (distance * F64(spots_a_unit) + 0.5).floor().to_int_clamped()
}

// How far a line's right edge is to the right of its upper end, at `depth` below that end. The edge
// goes round the upper end as far as `shoulder`, then straight, and then round the lower end, which
// is `lean` to the right and `fall` further down.
fn flank(depth: F64, lean: F64, fall: F64, radius: F64) -> F64 {
  length = max((lean * lean + fall * fall).sqrt(), 1.0)
  shoulder = -radius * lean / length
  if depth < shoulder { return half_chord(depth, radius) }
  if depth > shoulder + fall { return lean + half_chord(depth - fall, radius) }
  (depth * lean + radius * length) / fall
}

fn half_chord(depth: F64, radius: F64) -> F64 { (radius * radius - depth * depth).sqrt() }
