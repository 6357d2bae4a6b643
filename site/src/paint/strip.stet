// Paints the flat strip, which is the band's surface unrolled without end.
import browser
import ../rules/band { Band }
import ../rules/ink { Lap }
import ../rules/paper
import ../rules/pieces { Panel }
import ../rules/place { Frame, Place }
import ./canvas { Brush }
import ./sheet

// Half the width of the gap that shows a slit, in units of paper.
const half_slit = 4

// Makes the brush measure in units of paper, from the top edge and the middle of the strip.
pub fn enter(brush: Brush, frame: Frame) {
  brush.translate(frame.width / 2.0, frame.paper_top())
  brush.scale(frame.scale(), frame.scale())
}

pub fn laps_in_view(band: Band, frame: Frame, place: Place) -> List<Lap> {
  reach = frame.ahead(frame.width).ceil().to_int_clamped(0, ink.farthest)
  middle = place.along.to_int_clamped(0, paper.length)

  // A lap's labels show a little before the lap does.
  ink.laps_under(place.face, band.half_twists, middle - reach - 150, middle + reach + 150)
}

pub fn paint(
  brush: Brush,
  frame: Frame,
  place: Place,
  band: Band,
  whole: HTMLCanvasElement,
  ink_only: HTMLCanvasElement,
) {
  panels = pieces.pieces(band).flat_map(piece => piece.sides()).flat_map(side => copy side.panels)
  for lap in laps_in_view(band, frame, place) {
    brush.save()
    brush.translate(-place.along - F64(lap.shift), 0)
    for panel in panels {
      if panel.face == lap.face { paint_panel(brush, panel, whole, ink_only) }
    }

    paint_labels(brush, band, lap, place.along + F64(lap.shift), frame.ahead(frame.width))
    brush.restore()
  }
}

// A lane is squeezed back from each slit beside it, so that the gap hides none of its ink.
fn paint_panel(brush: Brush, panel: Panel, whole: HTMLCanvasElement, ink_only: HTMLCanvasElement) {
  lane = panel.lane.seen_on(panel.face)
  top = lane.top * paper.row_height + if lane.top > 0 { half_slit } else { 0 }
  bottom = lane.bottom * paper.row_height
    - if lane.bottom < paper.row_count { half_slit } else { 0 }
  area = sheet.panel_area(panel)
  brush.save()
  brush.translate(0, top)
  brush.scale(1, F64(bottom - top) / area.height)
  sheet.show(brush, whole, area, 0.0, 0.0)

  // Ink on the other face shows faintly through the paper, upside down.
  brush.global_alpha = 0.09
  brush.transform(1, 0, 0, -1, 0, area.height)
  sheet.show(
    brush,
    ink_only,
    sheet.panel_area(Panel { ..panel, face: panel.face.other() }),
    0.0,
    0.0,
  )
  brush.restore()
}

// Names the faces on either side of the tape at the start of a lap. The strip shows `reach` to
// either side of `middle`, and a label that doesn't all fit there is left out.
fn paint_labels(brush: Brush, band: Band, lap: Lap, middle: F64, reach: F64) {
  brush.font = "600 27px system-ui, sans-serif"
  brush.fill_style = "#a9c7c1"
  brush.text_align = :center
  for (label, side) in [
    ("{lap.face.name} →", 1.0),
    ("← {lap.face.after_laps(band.half_twists, -1).name}", -1.0),
  ] {
    half = brush.measure_text(label).width / 2.0
    center = side * (14.0 + half)
    if (center - middle).abs() + half <= reach { brush.fill_text(label, center, -12) }
  }
}
