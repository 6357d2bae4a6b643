// The loops that a band falls into when it's cut, and the paper that each of them is made of.
import ./band { Band }
import ./ink
import ./lanes { Lane, is_edge, is_whole, lane_at }
import ./paper { Face, HalfTwists, Row, middle_line, row_count }

// One loop, which is a lane together with the lane that it's taped to. Those may be the same.
pub data Piece { lane: Lane, half_twists: HalfTwists }

// One face of one lane, for the whole length of the strip.
pub data Panel { face: Face, lane: Lane }

// The panels that an ant would walk along, in order, before it got back to where it began.
pub data Side { panels: List<Panel> }

pub fn Piece.has(self, row: Int) -> Bool {
  @lane.has(row) or @lane.past_tape(@half_twists).has(row)
}

// How many times as long as the uncut band it is.
pub fn Piece.laps(self) -> Int {
  if @lane.past_tape(@half_twists) == @lane { 1 } else { 2 }
}

// The half twists that the loop has when it's opened out into a ring, or none if it's knotted.
// A loop that goes twice round a Möbius band gets one from each lap, and two more from being
// uncoiled.
pub fn Piece.own_half_twists(self) -> Int? {
  if @laps() == 1 { @half_twists } else if @half_twists == 1 { 4 } else { none }
}

pub fn Panel.covers(self, face: Face, row: Int) -> Bool { @face == face and @lane.has(row) }

fn walk(half_twists: HalfTwists, start: Panel) -> Side {
  next = Panel {
    face: start.face.after_laps(half_twists, 1),
    lane: start.lane.past_tape(half_twists),
  }

  Side { panels: if next == start { [start] } else { [start, next] } }
}

// An ant sets off along the front. If it never comes to the back of the same lane, then that's a
// second side.
pub fn Piece.sides(self) -> List<Side> {
  front = walk(@half_twists, Panel { face: :front, lane: @lane })
  behind = Panel { face: :back, lane: @lane }
  if front.panels.has(behind) { [front] } else { [front, walk(@half_twists, behind)] }
}

// The loops, in the order that they're met going down the front of the strip.
pub fn pieces(band: Band) -> List<Piece> {
  // No paper is lost, and none is on two loops.
  claim every row: Row { result.count(piece => piece.has(row)) == 1 }
  claim every piece in result { is_piece_of(band, piece) }

  // Each cut adds one loop, except down the middle of a one-sided band, where it adds none.
  claim result.size
    == 1 + slits_above(band, if band.half_twists % 2 == 1 { middle_line } else { row_count })

  // When the tape turns the strip over, the lanes in its lower half carry on from those above.
  last_row = if paper.turns_over(band.half_twists) { middle_line } else { row_count }
  var found = List<Piece>(), top = 0
  while top < last_row {
    invariant 0 <= top <= row_count and is_edge(band, top)
    invariant every row: Row {
      found.count(piece => piece.has(row))
        == if row < top or row_past_tape(band, row) < top { 1 } else { 0 }
    }

    invariant found.size == if top == 0 { 0 } else { 1 + slits_above(band, min(top, last_row)) }

    lane = lane_at(band, top)
    proof lanes.taped_lanes_match(band, lane)
    proof lanes_have_no_slits(band, lane, min(lane.bottom, last_row))
    found.push(Piece { lane, half_twists: band.half_twists })
    top = lane.bottom
  }

  found
}

// Going down through a lane passes no slit but the one along its top.
proof fn lanes_have_no_slits(band: Band, lane: Lane, line: Int) {
  require is_whole(band, lane) and lane.top < line <= lane.bottom
  claim slits_above(band, line) == if lane.top == 0 { 0 } else { 1 + slits_above(band, lane.top) }

  if line > lane.top + 1 { lanes_have_no_slits(band, lane, line - 1) }
}

spec fn is_piece_of(band: Band, piece: Piece) -> Bool {
  piece.half_twists == band.half_twists and is_whole(band, piece.lane)
}

spec fn slits_above(band: Band, line: Int) -> Int {
  range_list(1, line).count(above => is_edge(band, above))
}

// The rest of this file says what real paper does, without using the code above to say it.

spec fn row_past_tape(band: Band, row: Int) -> Int {
  if band.half_twists % 2 == 1 { row_count - 1 - row } else { row }
}

// Whether an ant can go straight across the strip from one row to the other.
spec fn can_cross(band: Band, from: Int, to: Int) -> Bool {
  every line: paper.Line {
    not (min(from, to) < line <= max(from, to) and band.is_slit(line))
  }
}

// Two rows are on the same loop just when paper or tape still joins them.
pub proof fn loops_are_what_holds_together(band: Band, piece: Piece, row: Row, other: Row) {
  require is_piece_of(band, piece) and piece.has(row)
  claim piece.has(other)
    == (can_cross(band, row, other) or can_cross(band, row_past_tape(band, row), other))
}

// A loop has one side just when an ant that a lap has turned over can cross back to its own row.
pub proof fn sides_are_as_on_paper(band: Band, piece: Piece, row: Row) {
  require is_piece_of(band, piece) and piece.has(row)

  spec is_one_sided = band.half_twists % 2 == 1 and can_cross(band, row_past_tape(band, row), row)
  claim piece.sides().size == if is_one_sided { 1 } else { 2 }

  lanes.taped_lanes_match(band, piece.lane)
}

// So only the loop that has the middle of the strip can have one side.
pub proof fn only_the_middle_has_one_side(band: Band, piece: Piece) {
  require is_piece_of(band, piece)
  claim (piece.sides().size == 1)
    == (band.half_twists % 2 == 1 and not band.is_slit(middle_line) and piece.has(middle_line))

  lanes.taped_lanes_match(band, piece.lane)
  prove is_edge(band, middle_line) == band.is_slit(middle_line)
}

// A loop's sides show each face of each of its rows once, and none of any other loop's.
pub proof fn sides_show_the_loop_once(band: Band, piece: Piece, face: Face, row: Row) {
  require is_piece_of(band, piece)
  claim piece.sides().sum(side => side.panels.count(panel => panel.covers(face, row)))
    == if piece.has(row) { 1 } else { 0 }

  lanes.taped_lanes_match(band, piece.lane)
}

// Each panel of a side is taped to the next, and its last to its first.
pub proof fn sides_carry_on_past_the_tape(band: Band, piece: Piece, face: Face, row: Row) {
  require is_piece_of(band, piece)

  spec next_face = ink.face_at(face, band.half_twists, paper.length)
  claim every side in piece.sides() {
    every i, panel in side.panels {
      panel.covers(face, row)
        == side.panels[(i + 1) % side.panels.size].covers(next_face, row_past_tape(band, row))
    }
  }
}

// A loop is twice as long just when it takes two laps to get back to the same stretch of paper.
pub proof fn lengths_are_as_on_paper(band: Band, piece: Piece, row: Row) {
  require is_piece_of(band, piece) and piece.has(row)
  claim piece.laps() == if can_cross(band, row_past_tape(band, row), row) { 1 } else { 2 }
}
