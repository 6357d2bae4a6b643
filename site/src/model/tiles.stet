// Divides the paper into tiles, which are small enough that each looks like a flat parallelogram.
import ../rules/paper { Face }
import ../rules/place { lap }
import ./camera { Camera }
import ./ribbons { Ribbon, Vector }

const columns = 128

pub const tile_length = lap / F64(columns)
pub const tile_height = F64(paper.row_height)

// The corners are in pixels, and are named as they are on the front of the flat strip.
pub data Tile {
  column: Int,
  row: Int,
  is_top_edge: Bool,
  is_bottom_edge: Bool,
  top_left: Vector,
  top_right: Vector,
  bottom_left: Vector,
  bottom_right: Vector,
  // This goes from 0, where the lamp only grazes the tile, to 1.
  light: F64,
}

pub fn Tile.center(self) -> Vector {
  (@top_left + @top_right + @bottom_left + @bottom_right) / 4.0
}

pub fn Tile.along(self) -> Vector {
  (@top_right - @top_left + @bottom_right - @bottom_left) / 2.0
}

pub fn Tile.down(self) -> Vector {
  (@bottom_left - @top_left + @bottom_right - @top_right) / 2.0
}

// From behind, the corners go round the other way.
pub fn Tile.face_seen(self) -> Face {
  if @along().xy().cross(@down().xy()) >= 0.0 { :front } else { :back }
}

// The furthest tile comes first, so that nearer ones are painted over it.
pub fn tiles(shown: [Ribbon], camera: Camera) -> List<Tile> {
  var all = List<Tile>()
  for ribbon in shown { add_tiles(edit all, ribbon, camera) }
  all.sort_by(tile => tile.top_left.z + tile.bottom_right.z)
  all
}

fn add_tiles(edit all: List<Tile>, ribbon: Ribbon, camera: Camera) {
  lamp = camera.lamp()
  var left = rung(ribbon, 0)
  for column in 0..columns {
    right = rung(ribbon, column + 1)
    for i in 0..ribbon.lane.rows() {
      normal = (right[i + 1] - left[i]).cross(left[i + 1] - right[i]).normalize_or_zero()
      all.push(Tile {
        column,
        row: ribbon.lane.top + i,
        is_top_edge: i == 0,
        is_bottom_edge: i == ribbon.lane.rows() - 1,
        top_left: camera.see(left[i]),
        top_right: camera.see(right[i]),
        bottom_left: camera.see(left[i + 1]),
        bottom_right: camera.see(right[i + 1]),
        light: normal.dot(lamp).abs(),
      })
    }

    left = right
  }
}

// The tiles' corners in a line across the ribbon, which is straight.
fn rung(ribbon: Ribbon, column: Int) -> List<Vector> {
  along = F64(column) * tile_length
  top = ribbon.point(along, F64(ribbon.lane.top) * tile_height)
  bottom = ribbon.point(along, F64(ribbon.lane.bottom) * tile_height)
  List.filled_by(ribbon.lane.rows() + 1, i => top.mix(bottom, F64(i) / F64(ribbon.lane.rows())))
}
