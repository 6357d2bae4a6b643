// Where along the surface the flat strip is looking, and how that maps onto the screen.
import ./paper { Face, HalfTwists }

pub const lap = F64(paper.length)

// The spot in the middle of the strip. `along` is measured from the tape, and is less than a lap.
pub data Place { face: Face = :front, along: F64 = lap / 2.0 }

pub fn Place.moved(self, half_twists: HalfTwists, distance: F64) -> Place {
  laps = ((@along + distance) / lap).floor()
  Place {
    face: @face.after_laps(half_twists, laps.to_int_clamped()),
    along: @along + distance - laps * lap,
  }
}

// How far along the place is when the front and the back are laid end to end.
pub fn Place.position(self) -> F64 {
  if @face == :front { @along } else { lap + @along }
}

pub fn Place.at(position: F64) -> Place {
  Place { face: if position < lap { :front } else { :back }, along: position.floor_mod(lap) }
}

// Where a pen or scissors touch the paper, measured from the strip's middle and from its top edge.
pub data Tip { ahead: F64, down: F64 }

pub fn Tip.distance_to(self, other: Tip) -> F64 { (@ahead - other.ahead).hypot(@down - other.down) }

// The strip's canvas, in CSS pixels. It shows the paper's whole width, with a border above and
// below.
pub data Frame { width: F64, height: F64 }

const border = 40.0

// Pixels for each unit of paper.
pub fn Frame.scale(self) -> F64 { @height / (F64(paper.width) + 2.0 * border) }

pub fn Frame.paper_top(self) -> F64 { border * @scale() }

// How far a pixel is ahead of the middle of the strip, in units of paper.
pub fn Frame.ahead(self, x: F64) -> F64 { (x - @width / 2.0) / @scale() }

// How far a pixel is below the paper's top edge, in units of paper.
pub fn Frame.across(self, y: F64) -> F64 { y / @scale() - border }

expect Place { along: 3800.0 }.moved(1, 50.0) == Place { face: :back, along: 10.0 }
expect Place { along: 3800.0 }.moved(2, 50.0) == Place { face: :front, along: 10.0 }
expect Place { along: 10.0 }.moved(1, -3860.0) == Place { face: :front, along: 3830.0 }
