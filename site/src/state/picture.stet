// Keeps the sheet up to date with the work, and with the stroke that's being drawn.
import browser
import ../paint/canvas
import ../paint/sheet
import ../rules/drawing { Drawing }
import ./cutting
import ./desk
import ./hand

live finished = Drawing { band: desk.work.band, strokes: desk.work.strokes }

// The finished strokes on a clear background, and the drawing that they were painted from.
pub var ink_only = sheet.blank()
var inked = Drawing {}

pub var whole = sheet.blank()

// This goes up whenever the sheet changes, so that the canvases which show it know to follow.
pub var edition = 0

// This one waits until the pen and the scissors have finished.
pub var settled_edition = 0

// The browser wipes its canvases when its graphics restart, and gives them back a moment later.
pub var is_ink_gone = false

task repaint {
  restart on desk.work, hand.wet_ink, cutting.snip

  paint()
}

task recover {
  @ink_only.on_contextlost(_ => @is_ink_gone = true)
  @ink_only.on_contextrestored(_ => {
    @is_ink_gone = false
    @inked = Drawing {}
    paint_every_picture()
  })

  @whole.on_contextrestored(_ => paint_every_picture())
}

// The loops' pictures were wiped too, so they can't wait for the pen or the scissors.
fn paint_every_picture() {
  paint()
  @settled_edition = @edition
}

fn paint() {
  if @inked != @finished { bring_ink_up_to_date() }
  brush = sheet.begin(@whole)
  sheet.paint_paper(brush, cutting.band)
  sheet.paint_tape(brush)
  brush.draw_image(
    @ink_only,
    0,
    0,
    F64(@whole.width) / sheet.scale,
    F64(@whole.height) / sheet.scale,
  )
  if hand.wet_ink is some(stroke) { sheet.paint_stroke(brush, stroke, desk.half_twists) }
  if cutting.dashed is some(band) { sheet.paint_edged_dashes(brush, band) }
  sheet.paint_gashes(brush, cutting.gashes)
  @edition += 1
  if hand.wet_ink is none and cutting.snip is none { @settled_edition = @edition }
}

fn bring_ink_up_to_date() {
  reused = @finished.reusable_strokes(@inked)
  brush = if reused > 0 { canvas.brush_of(@ink_only) } else { sheet.begin(@ink_only) }
  for stroke in @finished.strokes[reused..] { sheet.paint_stroke(brush, stroke, desk.half_twists) }
  @inked = @finished
}
