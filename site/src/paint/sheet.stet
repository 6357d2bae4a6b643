// The sheet is a picture of the whole strip, with its front above its back. The flat strip, the
// model and the loops all show parts of this one picture, so they can't disagree about where ink
// is.
import browser
import ../rules/band { Band }
import ../rules/ink { Stroke }
import ../rules/paper { Face, HalfTwists }
import ../rules/pieces { Panel }
import ../rules/snip { Gash }
import ../rules/tints
import ./canvas { Brush }

// Pixels for each unit of paper.
pub const scale = 0.75

pub fn blank() -> HTMLCanvasElement {
  canvas.hidden(F64(paper.length) * scale, F64(2 * paper.width) * scale)
}

// A part of the sheet, in units of paper.
pub data Area { x: F64 = 0.0, y: F64, width: F64 = F64(paper.length), height: F64 }

pub fn face_area(face: Face) -> Area {
  Area { y: if face == :front { 0.0 } else { F64(paper.width) }, height: F64(paper.width) }
}

pub fn panel_area(panel: Panel) -> Area {
  lane = panel.lane.seen_on(panel.face)
  Area {
    y: face_area(panel.face).y + F64(lane.top * paper.row_height),
    height: F64(lane.rows() * paper.row_height),
  }
}

// Draws part of a sheet with its top left corner at `x` and `y`. The brush measures in units of
// paper.
pub fn show(brush: Brush, sheet: HTMLCanvasElement, area: Area, x: F64, y: F64) {
  brush.draw_image(
    sheet,
    area.x * scale,
    area.y * scale,
    area.width * scale,
    area.height * scale,
    x,
    y,
    area.width,
    area.height,
  )
}

// Wipes the sheet, and returns a brush for it that measures in units of paper.
pub fn begin(sheet: HTMLCanvasElement) -> Brush {
  brush = canvas.brush_of(sheet)
  brush.reset()
  brush.scale(scale, scale)
  brush
}

pub fn paint_paper(brush: Brush, band: Band) {
  for index, piece in pieces.pieces(band) {
    for number, side in piece.sides() {
      brush.fill_style = tints.tint_of(band, index).of_side(number)
      for panel in side.panels {
        area = panel_area(panel)
        brush.fill_rect(area.x, area.y, area.width, area.height)
      }
    }
  }
}

pub fn paint_tape(brush: Brush) {
  brush.fill_style = "rgb(190 140 40 / 0.22)"
  for x in [0, paper.length] { brush.fill_rect(x - 44, 0, 88, 2 * paper.width) }
  brush.fill_style = "rgb(90 70 30 / 0.45)"
  for x in [0, paper.length] { brush.fill_rect(x - 2, 0, 4, 2 * paper.width) }
}

// Draws along each of the band's slits on both faces, in the brush's own style.
pub fn trace_slits(brush: Brush, band: Band) {
  for face in Face.all {
    for line in 1..paper.row_count {
      y = face_area(face).y + F64(line * paper.row_height)
      if band.is_slit(face.sees_line(line)) { canvas.line(brush, 0.0, y, F64(paper.length), y) }
    }
  }
}

// Marks where the band will be cut. A pale edge makes the dashes show on dark ink too.
pub fn paint_edged_dashes(brush: Brush, planned: Band) {
  brush.save()
  brush.line_cap = :butt
  brush.set_line_dash([36, 24])
  for (color, width) in [("white", 8), ("#222", 5)] {
    brush.stroke_style = color
    brush.line_width = width
    trace_slits(brush, planned)
  }

  brush.restore()
}

// A gash is a slit in paper that still holds together, and the mat shows through it.
pub fn paint_gashes(brush: Brush, gashes: [Gash]) {
  brush.fill_style = canvas.mat_color
  for gash in gashes {
    y = face_area(gash.face).y + F64(gash.line * paper.row_height)
    brush.fill_rect(gash.left, y - 4.0, gash.right - gash.left, 8)
  }
}

// Paints the stroke and all its copies.
pub fn paint_stroke(brush: Brush, stroke: Stroke, half_twists: HalfTwists) {
  path = path_of(stroke)
  brush.stroke_style = stroke.pen.color.css
  brush.line_width = 2 * stroke.pen.nib.radius
  brush.line_cap = :round
  brush.line_join = :round
  for placement in stroke.placements(half_twists) {
    brush.save()
    enter_face(brush, placement.face)
    brush.translate(placement.shift, 0)
    if placement.is_flipped { brush.transform(1, 0, 0, -1, 0, paper.width) }
    brush.stroke(path)
    brush.restore()
  }
}

// Confines the brush to one face, and measures from that face's corner.
fn enter_face(brush: Brush, face: Face) {
  area = face_area(face)
  brush.translate(area.x, area.y)
  brush.begin_path()
  brush.rect(0, 0, area.width, area.height)
  brush.clip()
}

fn path_of(stroke: Stroke) -> Path2D {
  path = Path2D()

  // A canvas leaves out a line that has no length, so a dot needs a nudge.
  path.move_to(F64(stroke.points[0].x) - 0.01, stroke.points[0].y)
  for point in stroke.points { path.line_to(point.x, point.y) }
  path
}
