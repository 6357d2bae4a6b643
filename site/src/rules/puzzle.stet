// What a puzzle asks, and how its answers are marked.
import ./band { Band }
import ./paper
import ./pieces

pub const most_loops = paper.row_count

pub data Answer { loops: Int, one_sided: Int }
  where 1 <= loops <= most_loops and 0 <= one_sided <= loops

pub fn right_answer(band: Band) -> Answer {
  spec all = pieces.pieces(band)
  claim result.loops == all.size and result.one_sided == all.count(piece => piece.sides().size == 1)

  // On real paper, only the middle of a band with an odd twist has one side, unless it's cut too.
  claim result.one_sided
    == if band.half_twists % 2 == 1 and not band.is_slit(paper.middle_line) { 1 } else { 0 }

  loops = pieces.pieces(band)
  spec has_middle = band.half_twists % 2 == 1 and not band.is_slit(paper.middle_line)
  prove every piece in loops {
    (piece.sides().size == 1) == (has_middle and piece.has(paper.middle_line))
  } by {
    pieces.only_the_middle_has_one_side(band, piece)
  }

  prove loops.count(piece => piece.has(paper.middle_line)) == 1
  Answer { loops: loops.size, one_sided: loops.count(piece => piece.sides().size == 1) }
}

pub fn mark(guessed: Int, right: Int) -> Text {
  claim (result == "Right") == (guessed == right)

  if guessed == right { "Right" } else { "You guessed {guessed}, and it's {right}." }
}

expect right_answer(Band { half_twists: 1, cuts: [3, 4] }) == Answer { loops: 3, one_sided: 1 }
expect right_answer(Band { half_twists: 3, cuts: [4, 6, 8] }) == Answer { loops: 2, one_sided: 0 }
