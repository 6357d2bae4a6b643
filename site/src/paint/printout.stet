// Paints the strip to print, so that the page's answer can be checked with real scissors.
import browser
import ../rules/band { Band }
import ../rules/paper { Face }
import ../rules/printout { Key }
import ../rules/work { Work }
import ./canvas { Brush }
import ./sheet

// These are in units of paper.
const margin = 100
const heading = 260
const line_height = 64

// The instructions' first baseline is this far above the rectangle, and the key's this far below.
const steps_rise = 120
const key_drop = 92

// Each loop's patch of color rises above the baseline of its caption, and has a gap before that.
const patch_width = 96
const patch_height = 48
const patch_rise = 40
const patch_gap = 24

const print_color = "#222"
const font = "44px system-ui, sans-serif"

pub fn paint(work: Work, ink_only: HTMLCanvasElement) -> HTMLCanvasElement {
  planned = work.planned_band()
  key = printout.key(work)
  key_lines = if key is some(shown) { 1 + shown.labels.size } else { 0 }
  width = paper.length + 2 * margin
  height = heading + 2 * paper.width + line_height * key_lines + margin
  page = canvas.hidden(F64(width) * sheet.scale, F64(height) * sheet.scale)
  brush = sheet.begin(page)
  brush.fill_style = "white"
  brush.fill_rect(0, 0, width, height)
  brush.translate(margin, heading)
  for i, step in steps(planned) { write(brush, step, 0, line_height * i - steps_rise) }

  // A waiting puzzle gets its dashes, but no key and no colors.
  if key is some(shown) {
    paint_key(brush, shown)
    paint_colors(brush, work.band)
  }

  // The dashes are dark on bare paper. Ink covers those, and has white ones of its own.
  paint_fine_dashes(brush, planned, print_color)
  dashed_ink = with_white_dashes(ink_only, planned)

  // Folding the back up behind the front turns it over its long edge, which is how the sheet has
  // it.
  for face in Face.all {
    area = sheet.face_area(face)
    sheet.show(brush, dashed_ink, area, area.x, area.y)
  }

  paint_fold(brush)
  paint_outline(brush)
  page
}

fn steps(band: Band) -> List<Text> {
  twist = if band.half_twists == 0 {
    "Without twisting it,"
  } else {
    "Give one end {band.half_twists.with_noun("half twist", "half twists")}, and"
  }

  cut = if band.cuts.is_empty() {
    ""
  } else {
    " Then cut along the dashes, until each cut meets its own start."
  }

  [
    "Cut out the rectangle. Fold it along the gray line with the ink outside, and glue it flat.",
    "{twist} tape the ends together.{cut}",
  ]
}

fn write(brush: Brush, text: Str, left: Int, baseline: Int) {
  brush.fill_style = print_color
  brush.font = font
  brush.fill_text(text, left, baseline)
}

fn paint_key(brush: Brush, key: Key) {
  var baseline = 2 * paper.width + key_drop
  write(brush, key.headline, 0, baseline)
  for label in key.labels {
    baseline += line_height
    paint_patch(brush, label.tint.first_side, baseline - patch_rise)
    write(brush, label.caption, patch_width + patch_gap, baseline)
  }
}

fn paint_patch(brush: Brush, color: Str, top: Int) {
  brush.fill_style = color
  brush.fill_rect(0, top, patch_width, patch_height)
  brush.stroke_style = print_color
  brush.line_width = 2
  brush.stroke_rect(0, top, patch_width, patch_height)
}

fn paint_colors(brush: Brush, band: Band) {
  sheet.paint_paper(brush, band)

  // The fold's gray would be lost on the deeper shades, so the colors stop just short of it.
  brush.fill_style = "white"
  brush.fill_rect(0, paper.width - 6, paper.length, 12)
}

fn paint_fold(brush: Brush) {
  brush.stroke_style = "#bbb"
  brush.line_width = 4
  canvas.line(brush, 0.0, F64(paper.width), F64(paper.length), F64(paper.width))
}

fn paint_outline(brush: Brush) {
  brush.stroke_style = print_color
  brush.line_width = 4
  brush.stroke_rect(0, 0, paper.length, 2 * paper.width)
}

// A dash is half as wide as the finest line, which so shows on both sides of it.
fn paint_fine_dashes(brush: Brush, band: Band, color: Str) {
  brush.save()
  brush.stroke_style = color
  brush.line_width = 4
  brush.set_line_dash([24, 16])
  sheet.trace_slits(brush, band)
  brush.restore()
}

fn with_white_dashes(ink_only: HTMLCanvasElement, band: Band) -> HTMLCanvasElement {
  dashed = sheet.blank()
  brush = sheet.begin(dashed)
  brush.draw_image(ink_only, 0, 0, paper.length, 2 * paper.width)
  brush.global_composite_operation = :source_atop
  paint_fine_dashes(brush, band, "white")
  dashed
}

expect steps(Band { half_twists: 0 })[1] == "Without twisting it, tape the ends together."

expect steps(Band { half_twists: 3, cuts: [6] })[1]
  .starts_with("Give one end 3 half twists, and tape the ends together. Then cut")
