// A band and its strokes as bytes, for a link to carry. Links outlive the page that made them, so
// this format, and the order of the pen's colors, nibs and copies, have to stay as they are.
//
// Every point takes four bytes, so what fits in a link doesn't depend on how a drawing is laid out.
// Each part has a spec function that gives its bytes. Its writer claims to append those, and its
// reader claims that if they come next, it returns the same value and moves past them.
import cursor { Cursor }
import leb128
import ./band { Band }
import ./drawing { Drawing }
import ./ink { Across, Along, Color, Copies, Nib, Pen, Point, Points, Stroke }
import ./paper { Face, HalfTwists, Line }

data Malformed {}

pub spec fn drawing_bytes(drawing: Drawing) -> List<u8> {
  band_bytes(drawing.band) + strokes_bytes(drawing.strokes)
}

pub fn pack(drawing: Drawing) -> List<u8> {
  claim result == drawing_bytes(drawing)

  var out = List<u8>()
  put_band(edit out, drawing.band)
  put_strokes(edit out, drawing.strokes)
  out
}

pub fn unpack(bytes: [u8]) -> Drawing? {
  claim every drawing: Drawing {
    if bytes == drawing_bytes(drawing) { result == drawing }
  }

  var input = cursor.new(bytes)
  band = read_band(edit input) catch _ { return none }
  strokes = read_strokes(edit input) catch _ { return none }
  if input.is_at_end() { Drawing { band, strokes } } else { none }
}

// Up to 200 strokes of up to 50 points, with as many cuts as there are lines.
pub spec fn is_modest(drawing: Drawing) -> Bool {
  drawing.band.cuts.size <= 11
    and drawing.strokes.size <= 200
    and drawing.strokes.all(stroke => stroke.points.size <= 50)
}

pub proof fn modest_drawings_are_small(drawing: Drawing) {
  require is_modest(drawing)
  claim drawing_bytes(drawing).size <= 42_000

  strokes_are_small(drawing.strokes)
}

proof fn strokes_are_small(strokes: [Stroke]) {
  require strokes.all(stroke => stroke.points.size <= 50)
  claim strokes.flat_map(stroke_bytes).size <= 206 * strokes.size

  if strokes.size > 0 {
    strokes_are_small(strokes[1..])
    points_take_four_bytes(strokes[0].points)
  }
}

proof fn points_take_four_bytes(points: [Point]) {
  claim points.flat_map(point_bytes).size == 4 * points.size

  if points.size > 0 { points_take_four_bytes(points[1..]) }
}

// The band: its half twists, the number of its cuts, and the line of each.

spec fn band_bytes(band: Band) -> List<u8> {
  [u8(band.half_twists)] + leb128.encoding(band.cuts.size) + band.cuts.map(line => u8(line))
}

fn put_band(edit out: List<u8>, band: Band) {
  claim out == old out + band_bytes(band)

  out.push(u8(band.half_twists))
  cursor.put_length_prefixed(edit out, band.cuts.map(line => u8(line)))
}

fn read_band(edit input: Cursor) -> Band {
  claim every band: Band {
    if (old input.rest).starts_with(band_bytes(band)) {
      succeeds and result == band and old input.rest == band_bytes(band) + input.rest
    }
  }

  half_twists = HalfTwists.of(input.u8()) else fail Malformed {}
  lines = input.length_prefixed()
  if not lines.all(line => 1 <= line < paper.row_count) { fail Malformed {} }
  Band { half_twists, cuts: lines.map(line => Line(line)) }
}

// A point: how far it is from the least x, and from the least y.

spec fn point_bytes(point: Point) -> List<u8> {
  big_endian_bytes(point.x + ink.farthest, 2) + big_endian_bytes(point.y + ink.margin, 2)
}

fn put_point(edit out: List<u8>, point: Point) {
  claim out == old out + point_bytes(point)

  out.put_be16(u16(point.x + ink.farthest))
  out.put_be16(u16(point.y + ink.margin))
}

fn read_point(edit input: Cursor) -> Point {
  claim every point: Point {
    if (old input.rest).starts_with(point_bytes(point)) {
      succeeds and result == point and old input.rest == point_bytes(point) + input.rest
    }
  }

  x = Along.of(Int(input.be16()) - ink.farthest) else fail Malformed {}
  y = Across.of(Int(input.be16()) - ink.margin) else fail Malformed {}
  Point { x, y }
}

spec fn points_bytes(points: [Point]) -> List<u8> {
  leb128.encoding(points.size) + points.flat_map(point_bytes)
}

fn put_points(edit out: List<u8>, points: [Point]) {
  claim out == old out + points_bytes(points)

  leb128.put(edit out, u64(points.size))
  for i, point in points {
    invariant out == old out + leb128.encoding(points.size) + points[..i].flat_map(point_bytes)

    put_point(edit out, point)
  }
}

fn read_points(edit input: Cursor) -> List<Point> {
  claim every points: List<Point> {
    if (old input.rest).starts_with(points_bytes(points)) {
      succeeds and result == points and old input.rest == points_bytes(points) + input.rest
    }
  }

  count = input.varint_size()
  var found = List<Point>()
  for i in 0..count {
    invariant every points: List<Point> {
      if (old input.rest).starts_with(points_bytes(points)) {
        count == points.size
          and found == points[..i]
          and old input.rest
            == leb128.encoding(count) + points[..i].flat_map(point_bytes) + input.rest
      }
    }

    found.push(read_point(edit input))
  }

  found
}

// A pen: a byte for each of its settings.

spec fn pen_bytes(pen: Pen) -> List<u8> {
  [u8(Int(pen.color)), u8(Int(pen.nib)), u8(Int(pen.copies)), if pen.flips_copies { 1 } else { 0 }]
}

fn put_pen(edit out: List<u8>, pen: Pen) {
  claim out == old out + pen_bytes(pen)

  out.push(u8(Int(pen.color)))
  out.push(u8(Int(pen.nib)))
  out.push(u8(Int(pen.copies)))
  out.push(if pen.flips_copies { 1 } else { 0 })
}

fn read_pen(edit input: Cursor) -> Pen {
  claim every pen: Pen {
    if (old input.rest).starts_with(pen_bytes(pen)) {
      succeeds and result == pen and old input.rest == pen_bytes(pen) + input.rest
    }
  }

  color = Color.all.get(input.u8()) else fail Malformed {}
  nib = Nib.all.get(input.u8()) else fail Malformed {}
  copies = Copies.all.get(input.u8()) else fail Malformed {}
  flips_copies = [false, true].get(input.u8()) else fail Malformed {}
  Pen { color, nib, copies, flips_copies }
}

// A stroke: its face, its pen, the number of its points, and the points.

spec fn stroke_bytes(stroke: Stroke) -> List<u8> {
  [u8(Int(stroke.face))] + pen_bytes(stroke.pen) + points_bytes(stroke.points)
}

fn put_stroke(edit out: List<u8>, stroke: Stroke) {
  claim out == old out + stroke_bytes(stroke)

  out.push(u8(Int(stroke.face)))
  put_pen(edit out, stroke.pen)
  put_points(edit out, stroke.points)
}

fn read_stroke(edit input: Cursor) -> Stroke {
  claim every stroke: Stroke {
    if (old input.rest).starts_with(stroke_bytes(stroke)) {
      succeeds and result == stroke and old input.rest == stroke_bytes(stroke) + input.rest
    }
  }

  face = Face.all.get(input.u8()) else fail Malformed {}
  pen = read_pen(edit input)
  points = Points.of(read_points(edit input)) else fail Malformed {}
  Stroke { face, pen, points }
}

spec fn strokes_bytes(strokes: [Stroke]) -> List<u8> {
  leb128.encoding(strokes.size) + strokes.flat_map(stroke_bytes)
}

fn put_strokes(edit out: List<u8>, strokes: [Stroke]) {
  claim out == old out + strokes_bytes(strokes)

  leb128.put(edit out, u64(strokes.size))
  for i, stroke in strokes {
    invariant out == old out + leb128.encoding(strokes.size) + strokes[..i].flat_map(stroke_bytes)

    put_stroke(edit out, stroke)
  }
}

fn read_strokes(edit input: Cursor) -> List<Stroke> {
  claim every strokes: List<Stroke> {
    if (old input.rest).starts_with(strokes_bytes(strokes)) {
      succeeds and result == strokes and old input.rest == strokes_bytes(strokes) + input.rest
    }
  }

  count = input.varint_size()
  var found = List<Stroke>()
  for i in 0..count {
    invariant every strokes: List<Stroke> {
      if (old input.rest).starts_with(strokes_bytes(strokes)) {
        count == strokes.size
          and found == strokes[..i]
          and old input.rest
            == leb128.encoding(count) + strokes[..i].flat_map(stroke_bytes) + input.rest
      }
    }

    found.push(read_stroke(edit input))
  }

  found
}
