// Which links Send offers for the work.
import ./link { Kind, Parcel }
import ./packing { Drawing }
import ./work { Work }

pub data Offer { kind: Kind, link: Text }

// There are none if the drawing is too large. `page` is the page's own address.
pub fn offers(page: Str, work: Work) -> List<Offer> {
  var found = List<Offer>()
  for kind in kinds(work) {
    parcel = Parcel {
      kind,
      drawing: Drawing { band: work.planned_band(), strokes: copy work.strokes },
    }

    found.push(Offer { kind, link: link.to(page, parcel) else return [] })
  }

  found
}

fn kinds(work: Work) -> List<Kind> {
  if work.is_waiting() { return [:puzzle] }
  if work.band.cuts.is_empty() { [:drawing] } else { [:drawing, :puzzle] }
}
