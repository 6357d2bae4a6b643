// Each loop as (rows wide, laps long, sides).
fn summary(half_twists: HalfTwists, cuts: List<paper.Line>) -> List<(Int, Int, Int)> {
  pieces(Band { half_twists, cuts })
    .map(piece => (piece.lane.rows(), piece.laps(), Int(piece.sides().size)))
}

test "the well-known experiments come out as they do in paper" {
  expect summary(0, []) == [(12, 1, 2)]
  expect summary(1, []) == [(12, 1, 1)]
  expect summary(0, [6]) == [(6, 1, 2), (6, 1, 2)]
  expect summary(1, [6]) == [(6, 2, 2)]
  expect summary(1, [4]) == [(4, 2, 2), (4, 1, 1)]
  expect summary(1, [6, 3]) == [(3, 2, 2), (3, 2, 2)]
  expect summary(2, [6]) == [(6, 1, 2), (6, 1, 2)]
  expect summary(3, [6]) == [(6, 2, 2)]
}

const every_patch = List.filled_by(24, patch => Int(patch))

// The plain model pours paint on each face of each row, and lets it spread. Patches 0 to 11 are the
// front's rows, and 12 to 23 the back's. Each patch ends up with the lowest number that it can
// reach, and the paint only gets to the other face directly if it `soaks_through`.
fn spread_paint(half_twists: Int, slits: Set<Int>, soaks_through: Bool) -> List<Int> {
  var joins = List<(Int, Int)>()
  for patch in 0..24 {
    var row = patch % 12, face = patch / 12
    if row > 0 and not slits.has(row) { joins.push((patch, patch - 1)) }
    if soaks_through { joins.push((patch, row)) }
    for _ in 0..half_twists { (row, face) = (11 - row, 1 - face) }
    joins.push((patch, face * 12 + row))
  }

  var paint = every_patch
  while joins.first_where(((a, b)) => paint[a] != paint[b]) is some((a, b)) {
    lowest = min(paint[a], paint[b])
    paint[a] = lowest
    paint[b] = lowest
  }

  paint
}

fn slits_on_paper(half_twists: Int, cuts: [paper.Line]) -> Set<Int> {
  var slits = Set<Int>()
  for start in cuts {
    var line: Int = start
    while not slits.has(line) {
      slits.add(line)
      for _ in 0..half_twists { line = 12 - line }
    }
  }

  slits
}

fn patches(side: Side) -> List<Int> {
  every_patch.filter(
    patch => side.panels.any(panel => panel.covers(Face.all[patch / 12], patch % 12))
  )
}

fn same_color(paint: [Int], patch: Int) -> List<Int> {
  every_patch.filter(other => paint[other] == paint[patch])
}

test "every set of cuts gives the loops and sides that spreading paint finds" {
  set_time_limit(120s)
  for half_twists in 0..=3 {
    for chosen in 0..2048 {
      var cuts = List<paper.Line>()
      for line in 1..12 {
        if (chosen >> (line - 1)) & 1 == 1 { cuts.push(line) }
      }

      slits = slits_on_paper(half_twists, cuts)
      by_loop = spread_paint(half_twists, slits, true)
      by_side = spread_paint(half_twists, slits, false)
      found = pieces(Band { half_twists, cuts })
      expect found.size == Set.of(by_loop).size
      expect found.sum(piece => piece.sides().size) == Set.of(by_side).size
      for piece in found {
        expect piece.sides().flat_map(patches).sorted() == same_color(by_loop, piece.lane.top)
        for side in piece.sides() {
          expect patches(side) == same_color(by_side, patches(side)[0])
        }
      }
    }
  }
}
