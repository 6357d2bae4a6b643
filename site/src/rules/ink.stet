// Strokes of the pen, their copies, and where on the paper each of them lands.
import json { Json }
import ./paper { Face, HalfTwists }

// A pen that's held down for longer than this goes on in a new stroke.
pub const farthest = 4 * paper.length

// A pen may stray this far off the paper's edge, where it leaves no mark.
pub const margin = 80

pub type Along = Int where -farthest <= it <= farthest
pub type Across = Int where -margin <= it <= paper.width + margin

// A place as the person drawing sees it. `x` goes on counting past the tape, in either direction.
pub data Point { x: Along, y: Across }
pub Point is Json

pub table Color | label: Str | css: Literal {
  navy          | "Navy"     | "#1d2b53"
  red           | "Red"      | "#d6293e"
  orange        | "Orange"   | "#e8720c"
  green         | "Green"    | "#12814f"
  blue          | "Blue"     | "#1a6fd4"
  purple        | "Purple"   | "#8338c4"
}

pub Color is Json

pub table Nib | label: Str | radius: Int {
  fine        | "Fine"     | 4
  medium      | "Medium"   | 8
  broad       | "Broad"    | 18
}

pub Nib is Json

// Each number is even, so that copies which are flipped in turn still alternate where they join up.
pub table Copies | label: Str | per_lap: Int {
  off            | "Off"      | 0
  two            | "2 a lap"  | 2
  four           | "4 a lap"  | 4
  six            | "6 a lap"  | 6
  eight          | "8 a lap"  | 8
  twelve         | "12 a lap" | 12
}

pub Copies is Json

pub data Pen {
  color: Color = :navy,
  nib: Nib = :medium,
  copies: Copies = :off,
  flips_copies: Bool = false,
}

pub Pen is Json

pub type Points = List<Point> where it.size >= 1

pub data Bounds { left: Int, right: Int, top: Int, bottom: Int }

pub fn bounds_of(points: Points) -> Bounds {
  claim every point in points {
    result.left <= point.x <= result.right and result.top <= point.y <= result.bottom
  }

  claim points.any(point => point.x == result.left) and points.any(point => point.x == result.right)
  claim points.any(point => point.y == result.top) and points.any(point => point.y == result.bottom)

  first = points[0]
  var bounds = Bounds { left: first.x, right: first.x, top: first.y, bottom: first.y }
  for point in points {
    bounds = Bounds {
      left: min(bounds.left, point.x),
      right: max(bounds.right, point.x),
      top: min(bounds.top, point.y),
      bottom: max(bounds.bottom, point.y),
    }
  }

  bounds
}

// `face` is the one that's showing where `x` is in its first lap. A stroke doesn't record the
// band's twists, so the same drawing can be tried on any band.
pub data Stroke { face: Face, pen: Pen, points: Points }
pub Stroke is Json

// The stroke itself, or one of its copies, which is `shift` further along the surface.
pub data Repeat { shift: Int, is_flipped: Bool }

// The stroke and its copies, which go on until they've come round to the stroke again.
pub fn repeats(pen: Pen, half_twists: HalfTwists) -> List<Repeat> {
  spec surface = if half_twists % 2 == 1 { 2 * paper.length } else { paper.length }
  claim result.size * paper.length
    == if pen.copies == :off { paper.length } else { pen.copies.per_lap * surface }
  claim every i, repeat in result { repeat.shift * result.size == i * surface }
  claim every i, repeat in result { repeat.is_flipped == (pen.flips_copies and i % 2 == 1) }

  if pen.copies == :off { return [Repeat { shift: 0, is_flipped: false }] }
  spacing = paper.length / pen.copies.per_lap
  List.filled_by(pen.copies.per_lap * paper.laps_round(half_twists), i => Repeat {
    shift: i * spacing,
    is_flipped: pen.flips_copies and i % 2 == 1,
  })
}

// One lap's worth of surface. Adding `shift` to an `x` in that lap gives its place on `face`.
pub data Lap { face: Face, shift: Int }

pub fn Lap.has(self, x: Int) -> Bool { 0 <= x + @shift < paper.length }

// The laps that lie under the surface from `left` to `right`.
pub fn laps_under(face: Face, half_twists: HalfTwists, left: Int, right: Int) -> List<Lap> {
  require -2 * farthest <= left <= right <= 2 * farthest

  // Nothing is dropped at the tape, or put down twice.
  claim every x in left..=right { result.count(lap => lap.has(x)) == 1 }
  claim every lap in result {
    every x in left..=right {
      if lap.has(x) {
        lap.face == face.after_laps(half_twists, x.floor_div(paper.length))
      }
    }
  }

  first = left.floor_div(paper.length)
  var laps = List<Lap>()
  for lap in first..=right.floor_div(paper.length) {
    invariant every x in left..=right {
      laps.count(done => done.has(x)) == if x < lap * paper.length { 1 } else { 0 }
    }

    laps.push(Lap { face: face.after_laps(half_twists, lap), shift: -lap * paper.length })
  }

  laps
}

// To draw a stroke, draw it at each of its placements, and keep what falls on the placement's face.
pub data Placement { face: Face, shift: Int, is_flipped: Bool }

// Converts between a height in the stroke and a height on the face, in either direction.
pub fn Placement.height_of(self, y: F64) -> F64 {
  if @is_flipped { F64(paper.width) - y } else { y }
}

pub fn Stroke.placements(self, half_twists: HalfTwists) -> List<Placement> {
  Bounds { left, right, .. } = bounds_of(@points)
  radius = @pen.nib.radius
  repeats(@pen, half_twists).flat_map(repeat => {
    laps_under(@face, half_twists, left - radius + repeat.shift, right + radius + repeat.shift)
      .map(lap => Placement {
        face: lap.face,
        shift: lap.shift + repeat.shift,
        is_flipped: repeat.is_flipped,
      })
  })
}

// Adds a point to the end. A pen that's held still over moving paper makes one long segment.
pub fn Stroke.extend(edit self, point: Point) {
  last = @points[@points.size - 1]
  if point == last { return }
  before = @points[max(@points.size - 2, 0)]
  goes_straight_on =
    before.y == last.y == point.y and (before.x < last.x < point.x or before.x > last.x > point.x)
  if goes_straight_on { @points[@points.size - 1] = point } else { @points.push(point) }
}

pub fn Stroke.marks_the_paper(self) -> Bool {
  bounds = bounds_of(@points)
  bounds.bottom + @pen.nib.radius > 0 and bounds.top - @pen.nib.radius < paper.width
}
