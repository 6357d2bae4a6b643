// Paints a small map of the whole surface, with the front and the back end to end.
import browser
import ../rules/band { Band }
import ../rules/paper { Face }
import ../rules/place { Frame, Place, lap }
import ./canvas { Brush, Extent }
import ./sheet
import ./strip

// The part that the flat strip is showing in `frame` is bright, and the rest is dimmed.
pub fn paint(
  brush: Brush,
  extent: Extent,
  whole: HTMLCanvasElement,
  band: Band,
  frame: Frame,
  place: Place,
) {
  brush.scale(extent.width / (2.0 * lap), extent.height / F64(paper.width))
  brush.image_smoothing_quality = :high
  brush.global_alpha = 0.45
  for face in Face.all {
    sheet.show(brush, whole, sheet.face_area(face), start_of(face), 0.0)
  }

  brush.global_alpha = 1
  reach = frame.ahead(frame.width)
  for seen in strip.laps_in_view(band, frame, place) {
    left = max(place.along - reach + F64(seen.shift), 0.0)
    right = min(place.along + reach + F64(seen.shift), lap)
    if left >= right { continue }
    area = sheet.Area { ..sheet.face_area(seen.face), x: left, width: right - left }
    sheet.show(brush, whole, area, start_of(seen.face) + left, 0.0)
  }

  // On a two-sided band, there's no way from the front to the back.
  if not paper.turns_over(band.half_twists) { brush.clear_rect(lap - 40.0, 0, 80, paper.width) }
}

fn start_of(face: Face) -> F64 { Place { face, along: 0.0 }.position() }
