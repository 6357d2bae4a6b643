// These tests measure the model's curves, to check what the page says about twists, links and
// knots.
import vectors { vec2 }
import ../rules/words

// A closed curve along a loop, at `across` of the way from one edge to the other.
fn curve(loop_ribbons: [Ribbon], across: F64) -> List<Vector> {
  var points = List<Vector>()
  for index, ribbon in loop_ribbons {
    share = if index == 0 { across } else { 1.0 - across }
    down = 40.0 * (F64(ribbon.lane.top) + share * F64(ribbon.lane.rows()))
    for step in 0..150 { points.push(ribbon.point(F64(step) * lap / 150.0, down)) }
  }

  points
}

// How many times two closed curves wind round each other, by Gauss's integral.
fn linking_number(first: [Vector], second: [Vector]) -> Int {
  var total = 0.0
  for i, a in first {
    along_a = first[(i + 1) % first.size] - a
    for j, b in second {
      along_b = second[(j + 1) % second.size] - b
      gap = (a + along_a / 2.0) - (b + along_b / 2.0)
      total += gap.dot(along_a.cross(along_b)) / gap.length().powi(3)
    }
  }

  (total / (2.0 * tau)).round().to_int_clamped()
}

fn in_band(piece: Piece) -> List<Ribbon> {
  own_lanes(piece)
    .map(lane => held(lane, Hold { half_twists: F64(piece.half_twists), spread: 1.0 }))
}

// A two-sided loop's edges wind round each other once for each full twist.
fn edge_windings(loop_ribbons: [Ribbon]) -> Int {
  linking_number(curve(loop_ribbons, 0.0), curve(loop_ribbons, 1.0))
}

test "the loops that are called linked do wind round each other" {
  band = Band { half_twists: each(0..=7), cuts: [4] }
  loops = pieces.pieces(band)
  windings = linking_number(curve(in_band(loops[0]), 0.5), curve(in_band(loops[1]), 0.5))
  expect (windings != 0) == words.headline(band).contains("linked")
}

test "a two-sided loop has as many half twists as it's said to" {
  piece = pieces.pieces(Band { half_twists: each(0, 1, 2, 4, 6), cuts: [6] })[0]
  expect piece.own_half_twists() == 2 * edge_windings(in_band(piece)).abs()
}

test "a loop by itself is closed, and twisted just as it was in the band" {
  for piece in pieces.pieces(Band { half_twists: each(0..=7), cuts: [4] }) {
    shown = alone(piece)
    for index, ribbon in shown {
      next = shown[(index + 1) % shown.size]
      next_line = if piece.half_twists % 2 == 1 { next.lane.bottom } else { next.lane.top }
      gap = ribbon.point(lap, F64(ribbon.lane.top * 40)) - next.point(0.0, F64(next_line * 40))
      expect gap.length() < 0.001
    }

    if piece.sides().size == 2 { expect edge_windings(shown) == edge_windings(in_band(piece)) }
  }
}

test "on a twisted band, every loop winds round every other" {
  band = Band { half_twists: each(1..=7), cuts: [2, 5, 9] }
  curves = pieces.pieces(band).map(piece => curve(in_band(piece), 0.5))
  expect words.headline(band) == "4 linked loops"
  for i, first in curves {
    for second in curves[..i] { expect linking_number(first, second) != 0 }
  }
}

// Where a curve's step passes over or under another of its steps.
data Crossing { step: Int, other: Int, is_over: Bool }

// The crossings in the order that they're met, seen from almost straight above.
fn crossings(points: [Vector]) -> List<Crossing> {
  flat = points.map(point => vec2(point.x + 0.013 * point.y, point.z + 0.007 * point.y))
  var found = List<Crossing>()
  for step, a in flat {
    along_a = flat[(step + 1) % flat.size] - a
    for other, b in flat {
      if (step - other + 1).floor_mod(flat.size) <= 2 { continue }
      along_b = flat[(other + 1) % flat.size] - b
      shares = [along_b, along_a].map(along => (b - a).cross(along) / along_a.cross(along_b))
      if shares.all(share => 0.0 <= share < 1.0) {
        found.push(Crossing { step, other, is_over: points[step].y < points[other].y })
      }
    }
  }

  found
}

// A knot with n foils goes over and under in turn through n crossings, and then through the same
// ones in the same order. With only one crossing, it isn't a knot.
fn foils(points: [Vector]) -> Int {
  met = crossings(points)
  for i, crossing in met {
    expect crossing.other == met[(i + met.size / 2) % met.size].step
    expect crossing.is_over != met[(i + 1) % met.size].is_over
  }

  met.size / 2
}

test "a loop is named for the knot that's in the model" {
  piece = pieces.pieces(Band { half_twists: each(0..=7), cuts: [each(2, 6)] })[0]
  count = foils(curve(in_band(piece), 0.5))
  if count <= 1 {
    expect not words.form(piece).contains("knot")
    return
  }

  name = Map.of_pairs([(3, "trefoil"), (5, "cinquefoil"), (7, "septafoil")]).get(count)
    else panic("no knot has {count} foils")
  expect words.form(piece) == "tied in a {name} knot"
  expect foils(curve(alone(piece), 0.5)) == count
}

// A one-sided loop has one edge, which goes round twice and crosses itself at each half twist.
test "a one-sided loop has as many half twists as it's said to" {
  piece = pieces.pieces(Band { half_twists: each(1, 3, 5, 7), cuts: [4] })[1]
  edge = curve(in_band(piece), 0.0) + curve(in_band(piece), 1.0)
  expect words.form(piece) == foils(edge).with_noun("half twist", "half twists")
}
