// Measures how much of the drawing each loop carries.
import ./coverage { Coverage, inks, row_under }
import ./drawing { Drawing }
import ./ink { Stroke }
import ./paper { Face, HalfTwists, Row, row_count }
import ./pieces { Piece }

// A loop that has ink may still have too little to make one percent.
pub data Share { percent: Int, has_ink: Bool }

// One share for each of the band's pieces, in the same order. `covered` may be that of any earlier
// drawing, and is brought up to date.
pub fn shares(drawing: Drawing, edit covered: Coverage) -> List<Share> {
  spec loops = pieces.pieces(drawing.band)
  claim result.size == loops.size and covered.is_of(drawing)

  // A loop is said to have no ink just when no stroke or copy touches it.
  claim every i, piece in loops {
    result[i].has_ink == any row: Row {
      piece.has(row) and is_inked(drawing.strokes, drawing.band.half_twists, row)
    }
  }

  // Each percentage is less than 1 from the loop's part of all that was measured on the paper.
  claim every i, piece in loops {
    (
      result[i].percent * covered.by_row().sum() - 100 * ink_on(piece, covered.by_row(), row_count)
    ).abs() < max(covered.by_row().sum(), 1)
  }

  claim result.sum(share => share.percent) == if covered.by_row().sum() == 0 { 0 } else { 100 }

  _ = covered.catch_up(drawing, drawing.strokes.size)
  by_row = covered.by_row()
  prove every piece in loops {
    (any row: Row { piece.has(row) and by_row[row] > 0 }) == any row: Row {
      piece.has(row) and is_inked(drawing.strokes, drawing.band.half_twists, row)
    }
  } by {
    ink_is_counted_on_its_loop(piece, drawing.strokes, by_row)
  }

  amounts = ink_by_loop(pieces.pieces(drawing.band), by_row)
  rounded = percents(amounts)
  List.filled_by(amounts.size, i => Share { percent: rounded[i], has_ink: amounts[i] > 0 })
}

// The ink that a loop has in the first `rows` rows.
spec fn ink_on(piece: Piece, by_row: [Size], rows: Int) -> Int {
  claim result >= 0
  claim (result > 0) == any row in 0..rows { piece.has(row) and (by_row.get(row) else 0) > 0 }

  range_list(0, rows).sum(row => if piece.has(row) { by_row.get(row) else 0 } else { 0 })
}

fn ink_by_loop(loops: [Piece], by_row: [Size]) -> List<Size> {
  proved require every row in 0..by_row.size { loops.count(piece => piece.has(row)) == 1 }
  claim result.size == loops.size
    and every i, piece in loops { result[i] == ink_on(piece, by_row, by_row.size) }

  // No ink is lost, and none is counted on two loops.
  claim result.sum() == by_row.sum()

  proof rows_are_counted_once(loops, by_row, by_row.size)
  var amounts = List<Size>()
  for piece in loops {
    var amount: Size = 0
    for row, in_row in by_row {
      invariant amount == ink_on(piece, by_row, row)

      if piece.has(row) { amount += in_row }
    }

    amounts.push(amount)
  }

  amounts
}

// Adding up loop by loop gives the same total as adding up row by row.
proof fn rows_are_counted_once(loops: [Piece], by_row: [Size], rows: Int) {
  require 0 <= rows <= by_row.size
  require every row in 0..by_row.size { loops.count(piece => piece.has(row)) == 1 }
  claim loops.sum(piece => ink_on(piece, by_row, rows)) == by_row[..rows].sum()

  if rows > 0 {
    rows_are_counted_once(loops, by_row, rows - 1)
    row_counts_for_each_loop(loops, by_row, rows - 1)
  }
}

proof fn row_counts_for_each_loop(loops: [Piece], by_row: [Size], row: Int) {
  require 0 <= row < by_row.size
  claim loops.sum(piece => ink_on(piece, by_row, row + 1))
    == loops.sum(piece => ink_on(piece, by_row, row))
      + loops.count(piece => piece.has(row)) * by_row[row]

  if loops.size > 0 { row_counts_for_each_loop(loops[1..], by_row, row) }
}

// Rounds each amount to a percentage, and carries what's left over on to the next.
fn percents(amounts: [Size]) -> List<Int> {
  claim result.size == amounts.size
  claim result.sum() == if amounts.sum() == 0 { 0 } else { 100 }
  claim every i, amount in amounts {
    (result[i] * amounts.sum() - 100 * amount).abs() < max(amounts.sum(), 1)
  }

  whole = amounts.sum(amount => Int(amount))
  if whole == 0 { return List.filled(amounts.size, 0) }
  var rounded = List<Int>(), carry = whole / 2
  for at, amount in amounts {
    invariant 0 <= carry < whole
      and rounded.sum() * whole + carry == 100 * amounts[..at].sum() + whole / 2

    due = 100 * Int(amount) + carry
    rounded.push(due / whole)
    carry = due % whole
  }

  rounded
}

spec fn is_inked(strokes: [Stroke], half_twists: HalfTwists, row: Int) -> Bool {
  strokes.any(stroke => inks(stroke, half_twists, row))
}

proof fn ink_is_counted_on_its_loop(piece: Piece, strokes: [Stroke], by_row: [Size]) {
  require by_row.size == row_count and every row: Row {
    (by_row[row] > 0)
      == strokes.any(stroke => coverage.is_counted_in(stroke, piece.half_twists, row))
  }

  claim (any row: Row { piece.has(row) and by_row[row] > 0 })
    == any row: Row { piece.has(row) and is_inked(strokes, piece.half_twists, row) }

  prove every row: Row {
    if is_inked(strokes, piece.half_twists, row) {
      by_row[row] > 0 or (piece.half_twists % 2 == 1 and by_row[row_count - 1 - row] > 0)
    }
  } by {
    spec mirrored = row_count - 1 - row
    prove every stroke in strokes {
      if inks(stroke, piece.half_twists, row) {
        coverage.is_counted_in(stroke, piece.half_twists, row)
          or (piece.half_twists % 2 == 1
            and coverage.is_counted_in(stroke, piece.half_twists, mirrored))
      }
    }
  }
}

// Ink that's counted in the rows where its stroke began is on the same loop wherever it lands.
pub proof fn laps_keep_ink_on_its_loop(
  piece: Piece,
  face: Face,
  is_flipped: Bool,
  seen: Row,
  x: Int,
) {
  claim piece.has(row_under(ink.face_at(face, piece.half_twists, x), is_flipped, seen))
    == piece.has(row_under(face, is_flipped, seen))
}
