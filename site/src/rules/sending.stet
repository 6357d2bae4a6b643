// Which links Send offers for the work.
import ./drawing { Drawing }
import ./link { Kind, Parcel }
import ./packing
import ./work { Work }

pub data Offer { kind: Kind, link: Text }

// There are none if the drawing is too large. `page` is the page's own address.
pub fn offers(page: Str, work: Work) -> List<Offer> {
  claim every offer in result {
    offer.link == link.to(page, Parcel {
      kind: offer.kind,
      drawing: Drawing { band: work.planned_band(), strokes: work.strokes },
    })
  }

  // There's no puzzle without a cut, and no link to a waiting puzzle's drawing, which would show it
  // cut.
  claim every offer in result {
    if offer.kind == :puzzle {
      not work.planned_band().cuts.is_empty()
    } else {
      not work.is_waiting()
    }
  }

  // A drawing that fits is sent.
  claim if page.size <= 2000
      and packing.is_modest(Drawing { band: work.planned_band(), strokes: work.strokes }) {
    result.map(offer => offer.kind) == kinds(work)
  }

  var found = List<Offer>()
  for kind in kinds(work) {
    parcel = Parcel {
      kind,
      drawing: Drawing { band: work.planned_band(), strokes: copy work.strokes },
    }

    found.push(Offer { kind, link: link.to(page, parcel) else return [] })
  }

  found
}

fn kinds(work: Work) -> List<Kind> {
  claim result.has(:drawing) == work.cuts_to_come.is_empty()
  claim result.has(:puzzle) == (work.band.cuts.size + work.cuts_to_come.size > 0)

  if work.is_waiting() { return [:puzzle] }
  if work.band.cuts.is_empty() { [:drawing] } else { [:drawing, :puzzle] }
}
