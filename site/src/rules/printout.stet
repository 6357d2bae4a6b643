// What the strip to print says about the loops that it will make. This all comes from the work's
// own band, which has a cut before the scissors finish it, and has none while a puzzle waits.
import ./pieces
import ./tints { Tint }
import ./words
import ./work { Work }

pub data Key { headline: Text, labels: List<Label> }

// What the key says of one loop.
pub data Label { tint: Tint, caption: Text }

// The paper is only colored when it has a key.
pub fn key(work: Work) -> Key? {
  claim (result is none) == work.band.cuts.is_empty()

  spec loops = pieces.pieces(work.band)
  claim if result is some(found) {
    found.headline == "You should get {words.headline(work.band)}."
      and found.labels.size == loops.size
      and every index, label in found.labels {
        label.tint == tints.tint_of(work.band, index) and describes(label, loops[index])
      }
  }

  if work.band.cuts.is_empty() { return none }
  var labels = List<Label>()
  for index, piece in pieces.pieces(work.band) {
    tint = tints.tint_of(work.band, index)
    labels.push(Label { tint, caption: "{words.loop_name(tint)}: {words.sides(piece)}" })
  }

  Key { headline: "You should get {words.headline(work.band)}.", labels }
}

spec fn describes(label: Label, piece: pieces.Piece) -> Bool {
  label.caption
    == "{label.tint.label} loop: {if piece.sides().size == 1 { "1 side" } else { "2 sides" }}"
}

pub fn file_name(work: Work) -> Text {
  if work.band.cuts.is_empty() { return "twisted-loop.png" }
  "twisted-loop-{words.headline(work.band).replace(" ", "-")}.png"
}

// Neither a key nor the file's name gives a waiting puzzle's answer away.
pub proof fn a_puzzle_is_printed_plain(work: Work) {
  require work.is_waiting()
  claim key(work) is none and file_name(work) == "twisted-loop.png"
}
