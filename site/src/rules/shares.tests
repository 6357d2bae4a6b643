import ./band { Band }
import ./ink { Pen, Point }

fn level(y: Int, length: Int, face: Face = :front, pen: Pen = Pen {}) -> Stroke {
  Stroke { face, pen, points: [Point { x: 3000, y }, Point { x: 3000 + length, y }] }
}

fn split(half_twists: HalfTwists, cuts: List<paper.Line>, strokes: List<Stroke>) -> List<Int> {
  shares(Work { band: Band { half_twists, cuts }, strokes }).map(share => share.percent)
}

test "ink is shared by length, and goes with the row that it's in" {
  expect split(0, [6], [level(100, 3000), level(400, 1000)]) == [75, 25]
  expect split(1, [4], [level(100, 1000), level(400, 1000), level(240, 3000)]) == [40, 60]
}

test "the top of the back is the bottom of the front" {
  expect split(2, [6], [level(100, 1000, face: :back)]) == [0, 100]
}

test "a line that's cut along its length is on both loops" {
  expect split(0, [6], [level(244, 1000)]) == [25, 75]
}

test "copies count, and flipped ones count on the other edge" {
  flipping = Pen { copies: :four, flips_copies: true }
  expect split(0, [6], [level(100, 1000, pen: flipping), level(100, 1000)]) == [60, 40]
}

test "a line straight across is shared by width, and blank paper has no shares" {
  across = Stroke {
    face: :front,
    pen: Pen {},
    points: [Point { x: 0, y: -80 }, Point { x: 0, y: 560 }],
  }

  expect split(0, [3, 6], [across]) == [25, 25, 50]
  expect split(0, [6], []) == [0, 0]
}

fn upright(from: Int, to: Int) -> Stroke {
  Stroke {
    face: :front,
    pen: Pen { nib: :broad },
    points: [Point { x: 0, y: from }, Point { x: 0, y: to }],
  }
}

test "a short stroke across a cut is shared evenly, whichever way it was drawn" {
  expect split(0, [6], [upright(200, 280)]) == [50, 50]
  expect split(0, [6], [upright(280, 200)]) == [50, 50]
}

test "a stroke whose very tip is over a cut leaves ink on the next loop" {
  for (tip, is_over) in [(222, false), (223, true)] {
    for stroke in [upright(100, tip), upright(tip, 100)] {
      found = shares(Work { band: Band { half_twists: 0, cuts: [6] }, strokes: [stroke] })
      expect found[1] == Share { percent: 0, has_ink: is_over }
    }
  }
}

type Height = Int where 20 <= it < 460
type Distance = Int where -8000 <= it <= 8000

test "a dot is counted on the loop where it's painted, however many laps along it is" (
  band: Band,
  face: Face,
  pen: Pen,
  x: Distance,
  y: Height,
) {
  dot = Stroke { face, pen, points: [Point { x, y }] }
  var painted_rows = Set<Int>()
  for placement in dot.placements(band.half_twists) {
    for seen in y - pen.nib.radius..y + pen.nib.radius {
      on_face = if placement.is_flipped { 479 - seen } else { seen }
      painted_rows.add((if placement.face == :back { 479 - on_face } else { on_face }) / 40)
    }
  }

  painted = pieces.pieces(band).map(piece => painted_rows.any(row => piece.has(row)))
  expect shares(Work { band, strokes: [dot] }).map(share => share.has_ink) == painted
}
