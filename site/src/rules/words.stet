// What the page says about a band and its loops.
import ./band { Band }
import ./paper
import ./pieces { Piece }
import ./shares { Share }
import ./tints { Tint }

pub fn headline(band: Band) -> Text {
  claim result.starts_with("{pieces.pieces(band).size} ")

  loops = pieces.pieces(band)
  if loops is [only] { return "1 loop with {sides(only)}" }
  if band.half_twists == 0 { "{loops.size} separate loops" } else { "{loops.size} linked loops" }
}

pub fn explanation(band: Band) -> Str {
  if band.cuts.is_empty() { return about_whole_band(band.half_twists) }
  if pieces.pieces(band).size == 1 {
    return "It didn't fall in two! The twist tapes the top half to the bottom half, so they make one long loop."
  }

  about_cut_band(band.half_twists)
}

table about_whole_band(half_twists: paper.HalfTwists) -> Str {
  0           => "A plain ring has an outside and an inside. Ink on one never finds its way to the other."
  1           => "This is a Möbius band. The twist joins the front to the back, so one line can run along both."
  2 or 4 or 6 => "An even number of half twists joins the front to the front, so the two sides never meet."
  else        => "Any odd number of half twists joins the front to the back, as in a Möbius band."
}

table about_cut_band(half_twists: paper.HalfTwists) -> Str {
  0           => "With no twist, each cut makes one more ring, and they all fall apart."
  2 or 4 or 6 => "Each cut makes one more loop, but the twist winds them round each other, so they can't be parted."
  else        => "A cut that's off the middle goes round twice, and peels off a long loop that stays caught on the rest."
}

// Where a puzzle's dashes are, for someone who can't see them.
pub fn dashes(planned: Band) -> Text {
  var places = List<Text>()
  for line in 1..paper.row_count {
    if planned.is_slit(line) { places.push(paper.fraction(line)) }
  }

  "The paper has {planned.half_twists.with_noun("half twist", "half twists")}, and its front has dashes this far down: {places.join(", ")}."
}

pub fn loop_name(tint: Tint) -> Text {
  if tint == :plain { "The whole band" } else { "{tint.label} loop" }
}

pub fn sides(piece: Piece) -> Text {
  claim result == if piece.sides().size == 1 { "1 side" } else { "2 sides" }

  piece.sides().size.with_noun("side", "sides")
}

pub fn side_name(piece: Piece, number: Int) -> Str {
  if piece.sides().size == 1 {
    "Its only side"
  } else if number == 0 {
    "One side"
  } else {
    "The other side"
  }
}

pub fn ink(share: Share) -> Text {
  claim (result == "no ink") == not share.has_ink

  if not share.has_ink { return "no ink" }
  if share.percent == 0 { "under 1% of the ink" } else { "{share.percent}% of the ink" }
}

pub fn size(piece: Piece) -> Text {
  length = if piece.laps() == 1 { "same length" } else { "twice as long" }
  "{length}, {paper.fraction(piece.lane.rows())} as wide"
}

// A knot's twists depend on how it's laid out, so those aren't counted.
pub fn form(piece: Piece) -> Text {
  count = piece.own_half_twists() else return "tied in a {knot(piece.half_twists)} knot"
  if count == 0 { "no twist" } else { count.with_noun("half twist", "half twists") }
}

table knot(half_twists: paper.HalfTwists) -> Str {
  3    => "trefoil"
  5    => "cinquefoil"
  else => "septafoil"
}

expect paper.most_half_twists == 7  // More than this would make knots that aren't named above.
