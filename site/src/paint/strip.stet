// Paints the flat strip, which is the band's surface unrolled without end.
import browser
import ../rules/band { Band }
import ../rules/ink { Lap }
import ../rules/paper
import ../rules/place { Frame, Place }
import ./canvas { Brush }
import ./sheet

const length = F64(paper.length)
const width = F64(paper.width)

// Makes the brush measure in units of paper, with `place` in the middle of the frame.
pub fn look_at(brush: Brush, frame: Frame, place: Place) {
  brush.translate(frame.width / 2.0, frame.paper_top())
  brush.scale(frame.scale(), frame.scale())
  brush.translate(-place.along, 0)
}

pub fn laps_in_view(band: Band, frame: Frame, place: Place) -> List<Lap> {
  reach = frame.ahead(frame.width).ceil().to_int_clamped(0, ink.farthest)
  middle = place.along.to_int_clamped(0, paper.length)

  // The tape shows a little before the lap that it belongs to.
  ink.laps_under(place.face, band.half_twists, middle - reach - 100, middle + reach + 100)
}

pub fn paint_lap(brush: Brush, lap: Lap, whole: HTMLCanvasElement, ink_only: HTMLCanvasElement) {
  brush.save()
  brush.translate(-lap.shift, 0)
  sheet.show(brush, whole, sheet.face_area(lap.face), 0.0, 0.0)
  paint_show_through(brush, lap, ink_only)
  brush.restore()
}

// Ink on the other face shows faintly through the paper, upside down.
fn paint_show_through(brush: Brush, lap: Lap, ink_only: HTMLCanvasElement) {
  brush.save()
  brush.global_alpha = 0.09
  brush.transform(1, 0, 0, -1, 0, width)
  sheet.show(brush, ink_only, sheet.face_area(lap.face.other()), 0.0, 0.0)
  brush.restore()
}

// Paints the tape at the start of a lap, and names the faces on either side of it.
pub fn paint_tape(brush: Brush, band: Band, lap: Lap) {
  x = F64(-lap.shift)
  brush.fill_style = "rgb(214 170 70 / 0.3)"
  brush.fill_rect(x - 44.0, -8, 88, width + 16.0)
  brush.stroke_style = "rgb(90 70 30 / 0.5)"
  brush.line_width = 3
  canvas.line(brush, x, 0.0, x, width)

  brush.font = "600 27px system-ui, sans-serif"
  brush.fill_style = "#a9c7c1"
  brush.text_align = :left
  brush.fill_text("{lap.face.name} →", x + 56.0, -12)
  brush.text_align = :right
  brush.fill_text("← {lap.face.after_laps(band.half_twists, -1).name}", x - 56.0, -12)
}
