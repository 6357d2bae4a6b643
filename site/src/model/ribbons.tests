// These tests measure the model's curves, to check what the page says about twists and links.
import ../rules/words

// A closed curve along a loop, at `across` of the way from one edge to the other.
fn curve(loop_ribbons: [Ribbon], across: F64) -> List<Vector> {
  var points = List<Vector>()
  for index, ribbon in loop_ribbons {
    share = if index == 0 { across } else { 1.0 - across }
    down = 40.0 * (F64(ribbon.lane.top) + share * F64(ribbon.lane.rows()))
    for step in 0..150 { points.push(ribbon.point(F64(step) * lap / 150.0, down)) }
  }

  points
}

// How many times two closed curves wind round each other, by Gauss's integral.
fn linking_number(first: [Vector], second: [Vector]) -> Int {
  var total = 0.0
  for i, a in first {
    along_a = first[(i + 1) % first.size] - a
    for j, b in second {
      along_b = second[(j + 1) % second.size] - b
      gap = (a + along_a / 2.0) - (b + along_b / 2.0)
      total += gap.dot(along_a.cross(along_b)) / gap.length().powi(3)
    }
  }

  (total / (2.0 * tau)).round().to_int_clamped()
}

fn in_band(piece: Piece) -> List<Ribbon> {
  own_lanes(piece)
    .map(lane => held(lane, Hold { half_twists: F64(piece.half_twists), spread: 1.0 }))
}

// A two-sided loop's edges wind round each other once for each full twist.
fn edge_windings(loop_ribbons: [Ribbon]) -> Int {
  linking_number(curve(loop_ribbons, 0.0), curve(loop_ribbons, 1.0))
}

test "the loops that are called linked do wind round each other" {
  band = Band { half_twists: each(0..=7), cuts: [4] }
  loops = pieces.pieces(band)
  windings = linking_number(curve(in_band(loops[0]), 0.5), curve(in_band(loops[1]), 0.5))
  expect (windings != 0) == words.headline(band).contains("linked")
}

test "a two-sided loop has as many half twists as it's said to" {
  piece = pieces.pieces(Band { half_twists: each(0, 1, 2, 4, 6), cuts: [6] })[0]
  expect piece.own_half_twists() == 2 * edge_windings(in_band(piece)).abs()
}

test "a loop by itself is closed, and twisted just as it was in the band" {
  for piece in pieces.pieces(Band { half_twists: each(0..=7), cuts: [4] }) {
    shown = alone(piece)
    for index, ribbon in shown {
      next = shown[(index + 1) % shown.size]
      next_line = if piece.half_twists % 2 == 1 { next.lane.bottom } else { next.lane.top }
      gap = ribbon.point(lap, F64(ribbon.lane.top * 40)) - next.point(0.0, F64(next_line * 40))
      expect gap.length() < 0.001
    }

    if piece.sides().size == 2 { expect edge_windings(shown) == edge_windings(in_band(piece)) }
  }
}
