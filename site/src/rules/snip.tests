type Spot = Int where 0 <= it < 3840

test "when the scissors stop, they've been along all of the cut and nowhere else" (
  half_twists: paper.HalfTwists,
  face: Face,
  along: Spot,
  ahead: Spot,
  line: Line,
  is_forward: Bool,
  checked: Spot,
) {
  var cut = Band { half_twists }
  snip = Snip {
    before: cut,
    place: Place { face, along: F64(along) },
    ahead: F64(ahead),
    line,
    is_forward,
    seconds: 60.0,
  }

  expect snip.is_over() and cut.cut(snip.first_line())
  x = F64(checked) + 0.5
  for seen_face in Face.all {
    for seen_line in 1..12 {
      passes = snip.gashes().count(
        gash => gash.face == seen_face and gash.line == seen_line and gash.left < x < gash.right
      )
      expect passes == if cut.is_slit(seen_face.sees_line(seen_line)) { 1 } else { 0 }
    }
  }
}

test "one lap isn't enough for a cut that's off the middle of a Möbius band" {
  snip = Snip { before: Band {}, place: Place {}, ahead: 0.0, line: 4, seconds: 3.0 }
  expect snip.laps_done() == 1.0 and not snip.is_over()
  expect Snip { ..snip, line: 6 }.is_over()
}

test "a finished cut leaves a whole gash on each face" {
  expect whole_gashes(Band { half_twists: 2, cuts: [3] }) == [
    Gash { face: :front, line: 3, left: 0.0, right: 3840.0 },
    Gash { face: :back, line: 9, left: 0.0, right: 3840.0 },
  ]
}
