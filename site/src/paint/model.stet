// Paints the band in three dimensions, by stretching a scrap of the sheet over each tile.
import browser
import ../model/ribbons { Vector }
import ../model/tiles { Tile, tile_height, tile_length }
import ../rules/paper { Face }
import ../rules/place { lap }
import ./canvas { Brush, Extent }
import ./sheet { Area }

// Each tile reaches this many pixels over its neighbors, so that no seams show.
const overlap = 1.2

const darkest_shade = 0.4

pub fn paint(brush: Brush, extent: Extent, whole: HTMLCanvasElement, all: [Tile]) {
  brush.fill_style = "#2b1d10"
  brush.stroke_style = "#4b4a48"
  brush.line_width = 1
  for tile in all {
    paint_tile(brush, extent.density, whole, tile)
    paint_edges(brush, extent.density, tile)
  }

  brush.global_alpha = 1
  brush.set_transform(extent.density, 0, 0, extent.density, 0, 0)
}

fn paint_tile(brush: Brush, density: F64, whole: HTMLCanvasElement, tile: Tile) {
  face = tile.face_seen()
  area = area_of(tile, face)

  // The back of the sheet has its rows in the other order.
  along = tile.along() * (density / tile_length)
  down = tile.down() * (density / if face == :front { tile_height } else { -tile_height })
  center = tile.center() * density
  brush.set_transform(along.x, along.y, down.x, down.y, center.x, center.y)

  grown = with_overlap(area, tile, face)
  x = grown.x - area.x - tile_length / 2.0
  y = grown.y - area.y - tile_height / 2.0
  brush.global_alpha = 1
  sheet.show(brush, whole, grown, x, y)
  brush.global_alpha = darkest_shade * (1.0 - tile.light).clamp(0.0, 1.0)
  brush.fill_rect(x, y, grown.width, grown.height)
}

fn area_of(tile: Tile, face: Face) -> Area {
  row = if face == :front { tile.row } else { paper.row_count - 1 - tile.row }
  Area {
    x: F64(tile.column) * tile_length,
    y: sheet.face_area(face).y + F64(row) * tile_height,
    width: tile_length,
    height: tile_height,
  }
}

// A tile never grows past the edge of its own lane, where it would pick up another loop's ink.
fn with_overlap(area: Area, tile: Tile, face: Face) -> Area {
  sideways = tile_length * min(overlap / (tile.along().xy().length() + 0.01), 0.6)
  upright = tile_height * min(overlap / (tile.down().xy().length() + 0.01), 0.6)
  toward_top = if tile.is_top_edge { 0.0 } else { upright }
  toward_bottom = if tile.is_bottom_edge { 0.0 } else { upright }
  left = max(area.x - sideways, 0.0)
  Area {
    x: left,
    y: area.y - if face == :front { toward_top } else { toward_bottom },
    width: min(area.x + area.width + sideways, lap) - left,
    height: area.height + toward_top + toward_bottom,
  }
}

// An outline tells one layer of paper from the next.
fn paint_edges(brush: Brush, density: F64, tile: Tile) {
  if not tile.is_top_edge and not tile.is_bottom_edge { return }
  brush.set_transform(density, 0, 0, density, 0, 0)
  brush.global_alpha = 1
  if tile.is_top_edge { paint_edge(brush, tile.top_left, tile.top_right) }
  if tile.is_bottom_edge { paint_edge(brush, tile.bottom_left, tile.bottom_right) }
}

// The line goes as far over its neighbors as the tile did, or it would be left dashed.
fn paint_edge(brush: Brush, from: Vector, to: Vector) {
  extra = (to - from).xy().normalize_or_zero() * (overlap + 0.5)
  canvas.line(brush, from.x - extra.x, from.y - extra.y, to.x + extra.x, to.y + extra.y)
}

// Marks where the pen or the scissors are.
pub fn paint_marker(brush: Brush, x: F64, y: F64, color: Str) {
  canvas.circle(brush, x, y, 6.0)
  brush.fill_style = color
  brush.fill()
  brush.stroke_style = "white"
  brush.line_width = 2
  brush.stroke()
}
