// Makes strokes for tests.
import ../rules/ink { Color, Pen, Point, Stroke }
import ../rules/paper { Face }

pub fn stroke_through(places: [(Int, Int)], face: Face = :front, pen: Pen = Pen {}) -> Stroke {
  Stroke { face, pen, points: places.map(((x, y)) => Point { x, y }) }
}

// A level line across the middle of the strip, as it's first shown.
pub fn line_in(color: Color, down: Int = 120) -> Stroke {
  stroke_through([(1520, down), (2320, down)], pen: Pen { color })
}
