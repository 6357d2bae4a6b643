// Lays out one side of a loop as a flat ribbon, by putting its panels end to end.
import browser
import ../rules/pieces { Side }
import ../rules/place { lap }
import ./canvas { Brush, Extent }
import ./sheet

pub fn paint(brush: Brush, extent: Extent, whole: HTMLCanvasElement, side: Side) {
  brush.scale(extent.width / length(side), extent.height / height(side))
  brush.image_smoothing_quality = :high
  for index, panel in side.panels {
    sheet.show(brush, whole, sheet.panel_area(panel), F64(index) * lap, 0.0)
  }
}

// These are in units of paper.
pub fn length(side: Side) -> F64 { F64(side.panels.size) * lap }

pub fn height(side: Side) -> F64 { sheet.panel_area(side.panels[0]).height }
