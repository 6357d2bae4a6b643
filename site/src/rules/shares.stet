// Measures how much of the drawing each loop carries.
import ./coverage
import ./ink { Stroke }
import ./paper { HalfTwists, row_count }
import ./pieces
import ./work { Work }

// A loop that has ink may still have too little to make one percent.
pub data Share { percent: Int, has_ink: Bool }

// One share for each of the band's pieces, in the same order.
pub fn shares(work: Work) -> List<Share> {
  by_row = ink_by_row(work.strokes, work.band.half_twists)
  amounts = pieces.pieces(work.band).map(piece => {
    var amount = 0.0
    for row, in_row in by_row {
      if piece.has(row) { amount += in_row }
    }

    Size(amount.round().to_int_clamped(0, 1 << 48))
  })

  rounded = percents(amounts)
  List.filled_by(amounts.size, i => Share { percent: rounded[i], has_ink: amounts[i] > 0 })
}

// Rounds each amount to a percentage, and carries what's left over on to the next.
fn percents(amounts: [Size]) -> List<Int> {
  claim result.size == amounts.size
  claim result.sum() == if amounts.sum() == 0 { 0 } else { 100 }
  claim every i, amount in amounts {
    (result[i] * amounts.sum() - 100 * amount).abs() < max(amounts.sum(), 1)
  }

  whole = amounts.sum(amount => Int(amount))
  if whole == 0 { return List.filled(amounts.size, 0) }
  var rounded = List<Int>(), carry = whole / 2
  for at, amount in amounts {
    invariant 0 <= carry < whole
      and rounded.sum() * whole + carry == 100 * amounts[..at].sum() + whole / 2

    due = 100 * Int(amount) + carry
    rounded.push(due / whole)
    carry = due % whole
  }

  rounded
}

// The area of ink in each row, where ink that overlaps counts each time. A stroke that crosses the
// tape is counted in the rows where it began, since those are on the same loops as where it went.
fn ink_by_row(strokes: [Stroke], half_twists: HalfTwists) -> List<F64> {
  var total = List.filled(row_count, 0.0)
  for stroke in strokes {
    as_drawn = coverage.area_by_row(stroke)
    for repeat in ink.repeats(stroke.pen, half_twists) {
      is_reversed = repeat.is_flipped != (stroke.face == :back)
      for row, amount in as_drawn {
        total[if is_reversed { row_count - 1 - row } else { row }] += amount
      }
    }
  }

  total
}
