// The shape of the paper in space. x points right, y down, and z toward the viewer.
import math { tau }
import vectors { Vec3, vec3 }
import ../rules/band { Band }
import ../rules/lanes { Lane }
import ../rules/paper
import ../rules/pieces { Piece }
import ../rules/place { lap }

pub type Vector = Vec3<F64>

const band_radius = lap / tau

// A knot is shown on a larger ring, with its strands well apart, so that its crossings can be seen.
const knot_radius = 1.5 * band_radius
const knot_offset = 420.0

// How the band is being held. The paper slides through a shape that stays put, as it would through
// someone's fingers, so the spot that's `front` along the strip is always nearest and upright.
pub data Hold {
  // This is only a whole number once the band has finished twisting.
  half_twists: F64,
  front: F64 = 0.0,
  // At 0 the paper's front faces the viewer, and at pi its back does.
  roll: F64 = 0.0,
  // How far the lanes have been pulled apart, from 0 to 1.
  spread: F64 = 0.0,
}

// How tightly the twists would coil the lanes round each other, from 0 for up to a full twist,
// to 1.
pub fn tightness(half_twists: F64) -> F64 {
  max(half_twists - 2.0, 0.0) / F64(paper.most_half_twists - 2)
}

// One lane, bent round `sweep` radians of a ring from the angle `start`. Its middle is `offset`
// from the ring, and it turns about the ring as it goes. At a `lean` of 0 it stands out from the
// ring like a fin, and at a quarter turn it lies flat, like a ribbon round a pole.
pub data Ribbon {
  lane: Lane,
  radius: F64,
  start: F64,
  sweep: F64,
  half_twists: F64,
  roll: F64,
  offset: F64,
  lean: F64 = 0.0,
}

fn middle_of(lane: Lane) -> F64 { F64((lane.top + lane.bottom) * paper.row_height) / 2.0 }

// `along` is measured from the tape, and `down` from the top edge of the strip's front.
pub fn Ribbon.point(self, along: F64, down: F64) -> Vector {
  angle = @start + @sweep * along / lap

  // Real paper keeps its twist away from the hand that holds it.
  gathered = angle - angle.sin() * 0.7 / max(@half_twists, 1.0)
  tilt = @roll + @half_twists / 2.0 * gathered
  across = down - middle_of(@lane)
  from_axis = @radius + @offset * tilt.sin() + across * (tilt + @lean).sin()
  height = @offset * tilt.cos() + across * (tilt + @lean).cos()
  vec3(from_axis * angle.sin(), height, from_axis * angle.cos())
}

// The furthest that any of the ribbon is from its ring.
pub fn Ribbon.reach(self) -> F64 { @offset.abs() + F64(@lane.rows() * paper.row_height) / 2.0 }

// Pulling apart widens the gaps between lanes. It also eases tight coils out over a larger ring,
// and leans all their lanes alike, as the slats of a blind do. No paper passes through any other,
// so the knots and links are the ones that scissors would leave.
pub fn held(lane: Lane, hold: Hold) -> Ribbon {
  easing = tightness(hold.half_twists) * hold.spread
  Ribbon {
    lane,
    radius: band_radius * (1.0 + 0.15 * hold.spread + 1.5 * easing),
    start: -tau * hold.front / lap,
    sweep: tau,
    half_twists: hold.half_twists,
    roll: hold.roll,
    offset: (middle_of(lane) - F64(paper.width) / 2.0) * (1.0 + 1.2 * hold.spread - 0.3 * easing),
    lean: tau / 4.0 * min(3.0 * easing, 1.0),
  }
}

fn own_lanes(piece: Piece) -> List<Lane> {
  if piece.laps() == 1 { [piece.lane] } else { [piece.lane, piece.lane.mirrored()] }
}

pub fn whole_band(band: Band, hold: Hold) -> List<Ribbon> {
  pieces.pieces(band).flat_map(own_lanes).map(lane => held(lane, hold))
}

// One loop with the others taken away, and opened out into a ring unless it's knotted.
pub fn alone(piece: Piece) -> List<Ribbon> {
  lanes = own_lanes(piece)
  half_twists = piece.own_half_twists() else {
    hold = Hold { half_twists: F64(piece.half_twists), front: lap / 2.0, spread: 1.0 }
    return lanes.map(lane => Ribbon {
      ..held(lane, hold),
      radius: knot_radius,
      offset: knot_offset.copysign(held(lane, hold).offset),
      lean: 0.0,
    })
  }

  // The second lane is joined on upside down and back to front, which is half a roll.
  sweep = tau / F64(lanes.size)
  List.filled_by(lanes.size, i => Ribbon {
    lane: lanes[i],
    radius: band_radius * F64(lanes.size),
    start: sweep * (F64(i) - 0.5),
    sweep,
    half_twists: F64(half_twists),
    roll: F64(i) * tau / 2.0,
    offset: 0.0,
  })
}
