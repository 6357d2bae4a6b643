// Strokes of the pen, their copies, and where on the paper each of them lands.
import json { Json }
import ./paper { Face, HalfTwists }

// A pen that's held down for longer than this goes on in a new stroke.
pub const farthest = 4 * paper.length

// A pen may stray this far off the paper's edge, where it leaves no mark.
pub const margin = 80

pub type Along = Int where -farthest <= it <= farthest
pub type Across = Int where -margin <= it <= paper.width + margin

// A place as the person drawing sees it. `x` goes on counting past the tape, in either direction.
pub data Point { x: Along, y: Across }
pub Point is Json

pub table Color | label: Str | css: Literal {
  navy          | "Navy"     | "#1d2b53"
  red           | "Red"      | "#d6293e"
  orange        | "Orange"   | "#e8720c"
  green         | "Green"    | "#12814f"
  blue          | "Blue"     | "#1a6fd4"
  purple        | "Purple"   | "#8338c4"
}

pub Color is Json

pub table Nib | label: Str | radius: Int {
  fine        | "Fine"     | 4
  medium      | "Medium"   | 8
  broad       | "Broad"    | 18
}

pub Nib is Json

// Each number is even, so that copies which are flipped in turn still alternate where they join up.
pub table Copies | label: Str | per_lap: Int {
  off            | "Off"      | 0
  two            | "2 a lap"  | 2
  four           | "4 a lap"  | 4
  six            | "6 a lap"  | 6
  eight          | "8 a lap"  | 8
  twelve         | "12 a lap" | 12
}

pub Copies is Json

pub data Pen {
  color: Color = :navy,
  nib: Nib = :medium,
  copies: Copies = :off,
  flips_copies: Bool = false,
}

pub Pen is Json

pub type Points = List<Point> where it.size >= 1

pub data Bounds { left: Int, right: Int, top: Int, bottom: Int }

pub fn bounds_of(points: Points) -> Bounds {
  claim every point in points {
    result.left <= point.x <= result.right and result.top <= point.y <= result.bottom
  }

  claim points.any(point => point.x == result.left) and points.any(point => point.x == result.right)
  claim points.any(point => point.y == result.top) and points.any(point => point.y == result.bottom)

  first = points[0]
  var bounds = Bounds { left: first.x, right: first.x, top: first.y, bottom: first.y }
  for point in points {
    bounds = Bounds {
      left: min(bounds.left, point.x),
      right: max(bounds.right, point.x),
      top: min(bounds.top, point.y),
      bottom: max(bounds.bottom, point.y),
    }
  }

  bounds
}

// `face` is the one that's showing where `x` is in its first lap. A stroke doesn't record the
// band's twists, so the same drawing can be tried on any band.
pub data Stroke { face: Face, pen: Pen, points: Points }
pub Stroke is Json

// The stroke itself, or one of its copies, which is `shift` further along the surface.
pub data Repeat { shift: Int, is_flipped: Bool }

// The stroke and its copies, which go on until they've come round to the stroke again.
pub fn repeats(pen: Pen, half_twists: HalfTwists) -> List<Repeat> {
  spec surface = if half_twists % 2 == 1 { 2 * paper.length } else { paper.length }
  claim result.size * paper.length
    == if pen.copies == :off { paper.length } else { pen.copies.per_lap * surface }
  claim every i, repeat in result { repeat.shift * result.size == i * surface }
  claim every i, repeat in result { repeat.is_flipped == (pen.flips_copies and i % 2 == 1) }

  if pen.copies == :off { return [Repeat { shift: 0, is_flipped: false }] }
  spacing = paper.length / pen.copies.per_lap
  List.filled_by(pen.copies.per_lap * paper.laps_round(half_twists), i => Repeat {
    shift: i * spacing,
    is_flipped: pen.flips_copies and i % 2 == 1,
  })
}

// The face that's `x` along the surface from the start of `first`. This says what real paper does,
// without using the code: an odd twist makes one surface of the two faces, end to end.
pub spec fn face_at(first: Face, half_twists: HalfTwists, x: Int) -> Face {
  is_on_first = half_twists % 2 == 0 or x.floor_mod(2 * paper.length) < paper.length
  if is_on_first == (first == :front) { :front } else { :back }
}

// One lap's worth of surface. Adding `shift` to an `x` in that lap gives its place on `face`.
pub data Lap { face: Face, shift: Int }

spec fn Lap.has(self, x: Int) -> Bool { 0 <= x + @shift < paper.length }

// The laps that lie under the surface from `left` to `right`.
pub fn laps_under(face: Face, half_twists: HalfTwists, left: Int, right: Int) -> List<Lap> {
  require -2 * farthest <= left <= right <= 2 * farthest

  // Nothing is dropped at the tape, or put down twice.
  claim every x in left..=right { result.count(lap => lap.has(x)) == 1 }
  claim every lap in result {
    every x in left..=right {
      if lap.has(x) { lap.face == face_at(face, half_twists, x) }
    }
  }

  first = left.floor_div(paper.length)
  var laps = List<Lap>()
  for lap in first..=right.floor_div(paper.length) {
    invariant every x in left..=right {
      laps.count(done => done.has(x)) == if x < lap * paper.length { 1 } else { 0 }
    }

    laps.push(Lap { face: face.after_laps(half_twists, lap), shift: -lap * paper.length })
  }

  laps
}

// To draw a stroke, draw it at each of its placements, and keep what falls on the placement's face.
pub data Placement { face: Face, shift: Int, is_flipped: Bool }

// Converts between a height in the stroke and a height on the face, in either direction.
pub fn Placement.height_of(self, y: F64) -> F64 {
  if @is_flipped { F64(paper.width) - y } else { y }
}

// Where on the paper a copy of some ink is. `along` is measured from the tape.
spec data Landing { face: Face, along: Int, is_flipped: Bool }

// Where the placements put the ink that's at `x`, leaving out those that put it off the paper.
spec fn landings(placements: [Placement], x: Int) -> [Landing] {
  placements.filter(placement => 0 <= x + placement.shift < paper.length).map(placement => Landing {
    face: placement.face,
    along: x + placement.shift,
    is_flipped: placement.is_flipped,
  })
}

// Where real paper would have it.
spec fn true_landing(face: Face, half_twists: HalfTwists, repeat: Repeat, x: Int) -> Landing {
  Landing {
    face: face_at(face, half_twists, x + repeat.shift),
    along: (x + repeat.shift).floor_mod(paper.length),
    is_flipped: repeat.is_flipped,
  }
}

// Whether the nib goes over `x`, at any height.
spec fn Stroke.spans(self, x: Int) -> Bool {
  @points.any(point => point.x - @pen.nib.radius <= x)
    and @points.any(point => x <= point.x + @pen.nib.radius)
}

// With a `reach`, there's also a placement for any lap that the ink comes that near to.
pub fn Stroke.placements(self, half_twists: HalfTwists, reach: u8 = 0) -> List<Placement> {
  // Every bit of the stroke is put down once for each copy, in the right place, and nowhere else.
  claim every x: Int {
    if @spans(x) {
      landings(result, x)
        == repeats(@pen, half_twists).map(repeat => true_landing(@face, half_twists, repeat, x))
    }
  }

  Bounds { left, right, .. } = bounds_of(@points)
  radius = @pen.nib.radius + Int(reach)
  all = repeats(@pen, half_twists)
  var placed = List<Placement>()
  for i, repeat in all {
    invariant every x in left - radius..=right + radius {
      landings(placed, x) == all[..i].map(done => true_landing(@face, half_twists, done, x))
    }

    placed.append(place(@face, half_twists, repeat, left - radius, right + radius))
  }

  placed
}

// The placements for one copy of the ink that's between `left` and `right`.
fn place(
  face: Face,
  half_twists: HalfTwists,
  repeat: Repeat,
  left: Int,
  right: Int,
) -> List<Placement> {
  claim every x in left..=right {
    landings(result, x) == [true_landing(face, half_twists, repeat, x)]
  }

  laps = laps_under(face, half_twists, left + repeat.shift, right + repeat.shift)
  placed = laps.map(lap => Placement {
    face: lap.face,
    shift: lap.shift + repeat.shift,
    is_flipped: repeat.is_flipped,
  })

  prove every x in left..=right {
    landings(placed, x) == [true_landing(face, half_twists, repeat, x)]
  } by {
    spec moved = x + repeat.shift
    prove laps.count(lap => lap.has(moved)) == 1
    lands_once_a_lap(laps, placed, x, moved)
    prove landings(placed, x).size == 1
    prove every lap in laps {
      if lap.has(moved) {
        lap.face == face_at(face, half_twists, moved)
          and moved + lap.shift == moved.floor_mod(paper.length)
      }
    }
  }

  placed
}

// The ink at `x` lands on the paper once for each lap that lies under where its copy has `moved`.
proof fn lands_once_a_lap(laps: [Lap], placed: [Placement], x: Int, moved: Int) {
  require placed.size == laps.size
    and every i, lap in laps { x + placed[i].shift == moved + lap.shift }
  claim landings(placed, x).size == laps.count(lap => lap.has(moved))

  if laps.size > 0 { lands_once_a_lap(laps[1..], placed[1..], x, moved) }
}

// Adds a point to the end. A pen that's held still over moving paper makes one long segment.
pub fn Stroke.extend(edit self, point: Point) {
  spec earlier = old @points
  spec end = earlier[earlier.size - 1]
  claim @face == old @face and @pen == old @pen
  claim @points[@points.size - 1] == point

  // No ink is lost. The old end is only left out if it's on the way to the new one.
  claim @points.starts_with(earlier)
    or (earlier.size >= 2
      and @points == earlier[..earlier.size - 1] + [point]
      and is_on_level_line(end, earlier[earlier.size - 2], point))

  last = @points[@points.size - 1]
  if point == last { return }
  before = @points[max(@points.size - 2, 0)]
  goes_straight_on =
    before.y == last.y == point.y and (before.x < last.x < point.x or before.x > last.x > point.x)
  if goes_straight_on { @points[@points.size - 1] = point } else { @points.push(point) }
}

spec fn is_on_level_line(point: Point, from: Point, to: Point) -> Bool {
  from.y == point.y and to.y == point.y and min(from.x, to.x) <= point.x <= max(from.x, to.x)
}

// A new stroke that sets off from the end of this one, with room to go on in either direction.
pub fn Stroke.sequel(self) -> Stroke {
  spec last = @points[@points.size - 1]
  claim result.pen == @pen and result.points.size == 1 and result.points[0].y == last.y
  claim 0 <= result.points[0].x < 2 * paper.length

  // The two are still joined, whatever the twists are changed to.
  claim result.points[0].x.floor_mod(paper.length) == last.x.floor_mod(paper.length)
  claim every half_twists: HalfTwists {
    face_at(result.face, half_twists, result.points[0].x) == face_at(@face, half_twists, last.x)
  }

  end = @points[@points.size - 1]
  Stroke { face: @face, pen: @pen, points: [Point { ..end, x: end.x.floor_mod(2 * paper.length) }] }
}

pub fn Stroke.marks_the_paper(self) -> Bool {
  // A stroke is only thrown away if all of it is beyond the same edge.
  claim result
    == not (@points.all(point => point.y + @pen.nib.radius <= 0)
      or @points.all(point => point.y - @pen.nib.radius >= paper.width))

  bounds = bounds_of(@points)
  bounds.bottom + @pen.nib.radius > 0 and bounds.top - @pen.nib.radius < paper.width
}
