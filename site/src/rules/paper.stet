// The strip of paper, and what happens where its two ends are taped together.
//
// The paper is `length` by `width` units. It's ruled lengthwise into twelve rows, so that a cut can
// fall exactly on a half, a third or a quarter. Rows and lines are counted down from the top edge
// of the front. The back is seen by turning the paper over its long edge, which reverses them.
import json { Json }

pub const length = 3840
pub const width = 480
pub const row_count = 12
pub const row_height = width / row_count
pub const middle_line = row_count / 2
pub const most_half_twists = 7

pub type HalfTwists = Int where 0 <= it <= most_half_twists
pub type Row = Int where 0 <= it < row_count

// Line n runs between rows n - 1 and n. The paper's own edges aren't lines, since they can't be
// cut.
pub type Line = Int where 1 <= it < row_count

pub type Face = front | back
pub Face is Json

pub fn Face.other(self) -> Face {
  claim result != self

  if self == :front { :back } else { :front }
}

// Each half twist turns the end of the strip over, so two of them cancel out.
pub fn turns_over(half_twists: HalfTwists) -> Bool {
  claim result == (half_twists is 1 | 3 | 5 | 7)

  half_twists % 2 == 1
}

// The line that this one runs into, on the far side of the tape.
pub fn line_past_tape(half_twists: HalfTwists, line: Line) -> Line {
  claim if half_twists % 2 == 0 { result == line } else { result + line == row_count }

  if turns_over(half_twists) { row_count - line } else { line }
}

// The face that someone is on after walking this many laps, which are negative for going backward.
pub fn Face.after_laps(self, half_twists: HalfTwists, laps: Int) -> Face {
  // It's the same face just when they've been through an even number of half twists in all.
  claim (result == self) == ((half_twists * laps) % 2 == 0)

  if turns_over(half_twists) and laps % 2 != 0 { @other() } else { self }
}

// Converts between a line's own number and its place from the top of this face, in either
// direction.
pub fn Face.sees_line(self, line: Line) -> Line {
  claim if self == :front { result == line } else { result + line == row_count }

  if self == :front { line } else { row_count - line }
}

// How many laps it takes to walk along the surface and come back to the same spot.
pub fn laps_round(half_twists: HalfTwists) -> Int {
  if turns_over(half_twists) { 2 } else { 1 }
}

// How far across the strip a line is, or how much of its width some rows are, such as "2/3".
pub fn fraction(rows: Int) -> Text {
  common = rows.gcd(row_count)
  "{rows / common}/{row_count / common}"
}

expect fraction(6) == "1/2" and fraction(8) == "2/3" and fraction(5) == "5/12"
