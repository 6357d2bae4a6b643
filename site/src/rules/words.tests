test ink {
  Share { percent: 0, has_ink: false }  => "no ink"
  Share { percent: 0, has_ink: true }   => "under 1% of the ink"
  Share { percent: 1, has_ink: true }   => "1% of the ink"
  Share { percent: 100, has_ink: true } => "100% of the ink"
}

fn first_loop(half_twists: paper.HalfTwists, cuts: List<paper.Line>) -> Piece {
  pieces.pieces(Band { half_twists, cuts })[0]
}

test "a band that's cut down the middle gives what the books say" {
  expect List.filled_by(8, half_twists => form(first_loop(half_twists, [6]))) == [
    "no twist", "4 half twists", "2 half twists", "tied in a trefoil knot", "4 half twists",
    "tied in a cinquefoil knot", "6 half twists", "tied in a septafoil knot",
  ]
}

test "the explanation suits the band" {
  for half_twists in 0..=7 {
    is_odd = half_twists % 2 == 1
    whole = explanation(Band { half_twists })
    expect whole.contains("joins the front to the back") == is_odd
    expect explanation(Band { half_twists, cuts: [6] }).starts_with("It didn't fall in two!")
      == is_odd
    at_a_third = explanation(Band { half_twists, cuts: [4] })
    expect at_a_third.contains("goes round twice") == is_odd
    expect at_a_third.contains("fall apart") == (half_twists == 0)
  }
}
