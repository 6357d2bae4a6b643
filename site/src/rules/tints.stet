// The color of each loop's paper.
import ./band { Band }
import ./paper

// A loop's second side is a deeper shade than its first. Both are pale enough to show any ink.
pub table Tint | label: Str | first_side: Literal | second_side: Literal {
  plain        | "Plain"    | "#fdf6e3"           | "#d9e0e6"
  pink         | "Pink"     | "#ffcdd2"           | "#f7a3b0"
  blue         | "Blue"     | "#c4e4ff"           | "#93c6f5"
  yellow       | "Yellow"   | "#fff0a0"           | "#f2d15c"
  green        | "Green"    | "#c9f0bd"           | "#95d68e"
  lilac        | "Lilac"    | "#e4d2ff"           | "#c4a8f2"
  orange       | "Orange"   | "#ffd9ad"           | "#fab573"
  aqua         | "Aqua"     | "#b5f3ec"           | "#79d9d2"
  magenta      | "Magenta"  | "#fbc4f3"           | "#ec98e0"
  lime         | "Lime"     | "#e6f79c"           | "#c3dc5c"
  indigo       | "Indigo"   | "#c3caff"           | "#9ea8f5"
  tan          | "Tan"      | "#e6d0b8"           | "#cbab8a"
  silver       | "Silver"   | "#e6e8ea"           | "#bcc2c8"
}

// `index` is the loop's place among the band's pieces, of which there's at most one for each row.
pub fn tint_of(band: Band, index: Int) -> Tint {
  if band.cuts.is_empty() { :plain } else { Tint.all[index + 1] }
}

pub fn Tint.of_side(self, side: Int) -> Literal {
  if side == 0 { @first_side } else { @second_side }
}

// On cut paper, a shade belongs to just one side of one loop.
pub proof fn shades_are_not_shared(band: Band, index: paper.Row, other: paper.Row) {
  require not band.cuts.is_empty()

  spec (tint, other_tint) = (tint_of(band, index), tint_of(band, other))
  claim tint.of_side(0) != other_tint.of_side(1)
  claim if index != other {
    tint.of_side(0) != other_tint.of_side(0)
      and tint.of_side(1) != other_tint.of_side(1)
      and tint.label != other_tint.label
  }
}

expect Tint.all.size == 1 + paper.row_count
