// Which drawings are worth keeping when something else takes their place.
import ./band { Band }
import ./examples { Example }
import ./ink { Stroke }
import ./link { Parcel }
import ./work { Work }

// Twisting or cutting an example, or what came in a link, doesn't make it someone's own, but
// changing its strokes does.
pub fn is_own(work: Work) -> Bool {
  claim result
    == (not work.strokes.is_empty()
      and work.strokes != work.received
      and every example: Example { work.strokes != example.work().strokes })

  not work.strokes.is_empty()
    and work.strokes != work.received
    and Example.all.all(example => work.strokes != example.work().strokes)
}

// Blank paper and the examples are never anyone's own, however they've been twisted and cut.
pub proof fn only_new_ink_is_own(band: Band, example: Example) {
  claim not is_own(Work { band })
  claim if example.work() returns opened { not is_own(Work { band, strokes: opened.strokes }) }
}

// No link, whatever it carries, opens as someone's own.
pub proof fn a_link_is_not_own(parcel: Parcel) { claim not is_own(Work.received_in(parcel)) }

// Whatever is drawn on a link or erased from it, it can't take the place of My last drawing.
pub proof fn a_link_never_costs_my_drawing(parcel: Parcel, strokes: List<Stroke>) {
  claim not is_own(Work { ..Work.received_in(parcel), strokes })
}
