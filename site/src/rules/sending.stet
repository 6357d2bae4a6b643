// Which links Send offers for the work.
import ./link { Kind, Parcel }
import ./packing { Drawing }
import ./work { Work }

pub data Offer { kind: Kind, link: Text }

// There are none if the drawing is too large. `page` is the page's own address.
pub fn offers(page: Str, work: Work) -> List<Offer> {
  var found = List<Offer>()
  for kind in [Kind.drawing] {
    parcel = Parcel { kind, drawing: Drawing { band: copy work.band, strokes: copy work.strokes } }
    found.push(Offer { kind, link: link.to(page, parcel) else return [] })
  }

  found
}
