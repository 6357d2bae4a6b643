import random
import ../testing/plain
import ../testing/strokes { stroke_through }
import ./band { Band }
import ./ink { Copies, Nib, Pen, Point }

fn shares_of(drawing: Drawing) -> List<Share> {
  var covered = Coverage(1)
  shares(drawing, edit covered)
}

fn split(half_twists: HalfTwists, cuts: List<paper.Line>, strokes: List<Stroke>) -> List<Int> {
  shares_of(Drawing { band: Band { half_twists, cuts }, strokes }).map(share => share.percent)
}

test "ink is shared by length, and goes with the row that it's in" {
  upper = stroke_through([(3000, 100), (4000, 100)])
  lower = stroke_through([(3000, 400), (4000, 400)])
  expect split(0, [6], [stroke_through([(3000, 100), (6000, 100)]), lower]) == [75, 25]
  expect split(1, [4], [upper, lower, stroke_through([(3000, 240), (6000, 240)])]) == [40, 60]
}

test "the top of the back is the bottom of the front" {
  expect split(2, [6], [stroke_through([(3000, 100), (4000, 100)], face: :back)]) == [0, 100]
}

test "a line that's cut along its length is on both loops" {
  expect split(0, [6], [stroke_through([(3000, 244), (4000, 244)])]) == [25, 75]
}

test "copies count, and flipped ones count on the other edge" {
  flipping = Pen { copies: :four, flips_copies: true }
  copied = stroke_through([(3000, 100), (4000, 100)], pen: flipping)
  expect split(0, [6], [copied, stroke_through([(3000, 140), (4000, 140)])]) == [60, 40]
}

test "a line straight across is shared by width, and blank paper has no shares" {
  across = stroke_through([(0, -80), (0, 560)])
  expect split(0, [3, 6], [across]) == [25, 25, 50]
  expect split(0, [6], []) == [0, 0]
}

const broad = Pen { nib: :broad }

test "a short stroke across a cut is shared evenly, whichever way it was drawn" {
  expect split(0, [6], [stroke_through([(0, 200), (0, 280)], pen: broad)]) == [50, 50]
  expect split(0, [6], [stroke_through([(0, 280), (0, 200)], pen: broad)]) == [50, 50]
}

test "a stroke whose very tip is over a cut leaves ink on the next loop" {
  for (tip, is_over) in [(222, false), (223, true)] {
    for ends in [[(0, 100), (0, tip)], [(0, tip), (0, 100)]] {
      stroke = stroke_through(ends, pen: broad)
      found = shares_of(Drawing { band: Band { half_twists: 0, cuts: [6] }, strokes: [stroke] })
      expect found[1] == Share { percent: 0, has_ink: is_over }
    }
  }
}

type Height = Int where 20 <= it < 460
type Distance = Int where -8000 <= it <= 8000

test "a dot is counted on the loop where it's painted, however many laps along it is" (
  band: Band,
  face: Face,
  pen: Pen,
  x: Distance,
  y: Height,
) {
  dot = stroke_through([(x, y)], face: face, pen: pen)
  var painted_rows = Set<Int>()
  for placement in dot.placements(band.half_twists) {
    for seen in y - pen.nib.radius..y + pen.nib.radius {
      on_face = if placement.is_flipped { 479 - seen } else { seen }
      painted_rows.add((if placement.face == :back { 479 - on_face } else { on_face }) / 40)
    }
  }

  painted = pieces.pieces(band).map(piece => painted_rows.any(row => piece.has(row)))
  expect shares_of(Drawing { band, strokes: [dot] }).map(share => share.has_ink) == painted
}

// A few small strokes that crowd round the tape, where they and their copies run over each other,
// and over the paper's edges.
fn huddle(edit chance: random.Rng) -> List<Stroke> {
  top = chance.below(500) - 50
  var strokes = List<Stroke>()
  for _ in 0..2 + chance.below(3) {
    left = 1920 * (chance.below(9) - 4) - 40
    var corners = List<(Int, Int)>()
    for _ in 0..=chance.below(4) {
      corners.push((left + chance.below(80), top + chance.below(80)))
    }

    pen = Pen {
      nib: Nib.all[chance.below(3)],
      copies: Copies.all[chance.below(3)],
      flips_copies: chance.below(2) == 0,
    }

    strokes.push(stroke_through(corners, face: Face.all[chance.below(2)], pen: pen))
  }

  strokes
}

const every_line: List<paper.Line> = [1, 2, 3, 4, 5, 6, 7, 8, 9, 10, 11]

test "each percentage is the loop's part of the paper that ink covers" {
  set_time_limit(120s)
  var chance = random.new(each(0..40))
  band = Band { half_twists: chance.below(8), cuts: every_line.filter(_ => chance.below(3) > 0) }
  strokes = huddle(edit chance)
  inked = plain.inked_by_row(strokes, band.half_twists)
  said = split(band.half_twists, band.cuts, strokes)
  for i, piece in pieces.pieces(band) {
    on_loop = List.filled_by(12, row => if piece.has(row) { inked[row] } else { 0.0 }).sum()
    expect F64(said[i]).is_near(100.0 * on_loop / max(inked.sum(), 1.0), 1.5)
  }
}

// Other strokes that keep to the paper which this one has inked.
fn retracings(stroke: Stroke, half_twists: HalfTwists) -> List<Stroke> {
  next_lap = stroke.points.map(point => Point { ..point, x: point.x - 3840 })
  [
    Stroke { ..stroke, pen: Pen { ..stroke.pen, color: :red } },
    Stroke { ..stroke, pen: Pen { ..stroke.pen, nib: :fine } },
    Stroke { ..stroke, pen: Pen { ..stroke.pen, copies: :off } },
    Stroke { ..stroke, points: stroke.points.reversed() + stroke.points },
    Stroke { ..stroke, points: stroke.points.last_items(1).list() },
    Stroke { ..stroke, face: stroke.face.after_laps(half_twists, 1), points: next_lap },
  ]
}

test "going over paper that's already inked never changes a share" (
  seed: u32,
  half_twists: HalfTwists,
) {
  var chance = random.new(seed)
  strokes = huddle(edit chance)
  before = split(half_twists, every_line, strokes)
  for again in retracings(strokes[0], half_twists) {
    expect split(half_twists, every_line, strokes + [again]) == before
  }
}

test "a slow diagonal, which a mouse draws in tiny steps, has about the share of a quick one" {
  slow = stroke_through(List.filled_by(321, i => (Int((i + 1) / 2), 40 + i / 2)))
  quick = stroke_through([(0, 280), (160, 440)])
  expect split(0, [6], [slow, quick]) == [51, 49]
}

test "the shares don't depend on what was measured before" (
  seed: u32,
  bands: (Band, Band),
  kept: u8,
) {
  var chance = random.new(seed)
  earlier = Drawing { band: bands.0, strokes: huddle(edit chance) }
  later = Drawing {
    band: bands.1,
    strokes: earlier.strokes.first_items(kept).list() + huddle(edit chance),
  }

  var covered = Coverage(1)
  for drawing in [earlier, later, Drawing { ..earlier, band: later.band }, later, Drawing {}] {
    expect shares(drawing, edit covered) == shares_of(drawing)
  }
}

test "a line that goes round and round covers its surface once" {
  for (half_twists, expected) in [(0, [50, 50, 0]), (1, [67, 33])] {
    laps = stroke_through([(-15360, 60), (15360, 60)])
    once = stroke_through([(0, 240), (3840, 240)])
    expect split(half_twists, [4, 8], [laps, once]) == expected
  }
}
