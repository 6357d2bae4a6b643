// Makes strokes for tests.
import ../rules/ink { Pen, Point, Stroke }
import ../rules/paper { Face }

pub fn stroke_through(places: [(Int, Int)], face: Face = :front, pen: Pen = Pen {}) -> Stroke {
  Stroke { face, pen, points: places.map(((x, y)) => Point { x, y }) }
}
