// Which drawings are worth keeping when something else takes their place, and where each is kept.
import ./band { Band }
import ./examples { Example }
import ./ink { Stroke }
import ./link { Parcel }
import ./work { Work }

// The entries of the Examples menu, each of which keeps one drawing.
pub table Entry | label: Str {
  last_drawing  | "My last drawing"
  link_changes  | "My changes to a link"
}

// There's none unless the work is someone's own. Twisting or cutting an example, or what came in a
// link, doesn't make it so, but changing its strokes does.
pub fn entry_for(work: Work) -> Entry? {
  claim (result == :link_changes)
    == (work.is_from_link and not work.strokes.is_empty() and work.strokes != work.received)
  claim (result == :last_drawing)
    == (not work.is_from_link
      and not work.strokes.is_empty()
      and every example: Example { work.strokes != example.work().strokes })

  if work.strokes.is_empty() { return none }
  if work.is_from_link {
    return if work.strokes != work.received { :link_changes } else { none }
  }

  if Example.all.all(example => work.strokes != example.work().strokes) {
    :last_drawing
  } else {
    none
  }
}

// Blank paper and the examples are never anyone's own, however they've been twisted and cut.
pub proof fn only_new_ink_is_own(band: Band, example: Example) {
  claim entry_for(Work { band }) is none
  claim if example.work() returns opened {
    entry_for(Work { band, strokes: opened.strokes }) is none
  }
}

// No link, whatever it carries, opens as someone's own.
pub proof fn a_link_is_not_own(parcel: Parcel) { claim entry_for(Work.received_in(parcel)) is none }

// Whatever is drawn on a link or erased from it, it can't take the place of My last drawing.
pub proof fn a_link_never_costs_my_drawing(parcel: Parcel, strokes: List<Stroke>) {
  claim entry_for(Work { ..Work.received_in(parcel), strokes }) != :last_drawing
}
