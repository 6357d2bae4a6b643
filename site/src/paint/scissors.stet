// Paints guides and scissors over the flat strip. The brush measures in units of paper, from
// the top edge and the middle of the strip, and the strip shows `reach` of them to either side.
import browser
import math
import ../rules/paper { Line }
import ../rules/place { Tip }
import ../rules/snip { Snip }
import ./canvas { Brush, mat_color }

pub const handle_color: Literal = "#e8502c"

// Marks each of the lines, and more boldly, the one that a stroke is about to take.
pub fn paint_guides(brush: Brush, reach: F64, marked: [Line], aimed: Line?) {
  brush.save()
  brush.stroke_style = mat_color
  for line in 1..paper.row_count {
    is_aimed = aimed == line
    if not is_aimed and not marked.has(line) { continue }
    y = F64(line * paper.row_height)
    brush.global_alpha = if is_aimed { 1.0 } else { 0.4 }
    brush.line_width = if is_aimed { 5 } else { 3 }
    brush.set_line_dash(if is_aimed { [24, 14] } else { [4, 14] })
    canvas.line(brush, -reach, y, reach, y)
    paint_label(brush, paper.fraction(line), -reach + 70.0, y, is_aimed)
  }

  brush.restore()
}

fn paint_label(brush: Brush, text: Str, x: F64, y: F64, is_aimed: Bool) {
  brush.global_alpha = 1
  brush.fill_style = if is_aimed { handle_color } else { mat_color }
  brush.begin_path()
  brush.round_rect(x - 52.0, y - 20.0, 104, 40, 20)
  brush.fill()
  brush.fill_style = "white"
  brush.font = "600 28px system-ui, sans-serif"
  brush.text_align = :center
  brush.fill_text(text, x, y + 10.0)
}

pub fn paint_sketch(brush: Brush, sketch: [Tip]) {
  brush.stroke_style = handle_color
  brush.line_width = 7
  brush.line_cap = :round
  brush.line_join = :round
  brush.begin_path()
  for spot in sketch { brush.line_to(spot.ahead, spot.down) }
  brush.stroke()
}

// `scrolled` is how far the strip has moved since the snip began.
pub fn paint_snip(brush: Brush, snip: Snip, tip: Tip, scrolled: F64) {
  paint_sketch(brush, snip.sketch.map(spot => Tip {
    ahead: spot.ahead - scrolled,
    down: spot.down + (snip.down() - spot.down) * snip.straightness(),
  }))

  brush.save()
  brush.translate(tip.ahead, tip.down)
  brush.scale(if snip.is_forward { 1 } else { -1 }, 1)
  brush.global_alpha = snip.straightness()
  gape = 0.24 + 0.16 * (snip.seconds * 16.0).sin()
  for side in [1.0, -1.0] {
    brush.save()
    brush.scale(1, side)
    brush.rotate(-gape)
    paint_blade(brush)
    brush.restore()
  }

  canvas.circle(brush, 0.0, 0.0, 7.0)
  brush.fill_style = mat_color
  brush.fill()
  brush.restore()
}

// Half of a pair of scissors, with its pivot at the origin.
fn paint_blade(brush: Brush) {
  blade = Path2D("M -70 8 L -10 -14 Q 90 -24 170 0 L 0 10 L -66 22 Z")
  brush.fill_style = "#dfe6ea"
  brush.stroke_style = mat_color
  brush.line_width = 4
  brush.fill(blade)
  brush.stroke(blade)
  brush.begin_path()
  brush.ellipse(-106, 30, 40, 26, -0.25, 0, math.tau)
  brush.stroke_style = handle_color
  brush.line_width = 16
  brush.stroke()
}
