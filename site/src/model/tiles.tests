import math { pi }
import ../rules/band { Band }
import ./camera { Angle }
import ./ribbons { Hold, whole_band }

type Percent = Int where 0 <= it <= 100

fn share(percent: Percent) -> F64 { F64(percent) / 100.0 }

test "each edge of each lane meets the edge that it's taped to" (
  band: Band,
  spread: Percent,
  front: Percent,
) {
  hold = Hold {
    half_twists: F64(band.half_twists),
    front: share(front) * lap,
    spread: share(spread),
  }

  shown = whole_band(band, hold)
  expect shown.sum(ribbon => ribbon.lane.rows()) == 12
  for ribbon in shown {
    next = ribbons.held(ribbon.lane.past_tape(band.half_twists), hold)
    for line in [ribbon.lane.top, ribbon.lane.bottom] {
      next_line = if band.half_twists % 2 == 1 { 12 - line } else { line }
      expect (ribbon.point(lap, F64(line * 40)) - next.point(0.0, F64(next_line * 40))).length()
        < 0.001
    }
  }
}

fn fits(band: Band, spread: F64, angle: Angle, width: F64, height: F64) -> Bool {
  shown = whole_band(band, Hold { half_twists: F64(band.half_twists), spread })
  tiles(shown, Camera(shown, angle, width, height)).all(tile => {
    [tile.top_left, tile.bottom_left].all(
      corner => 0.0 <= corner.x <= width and 0.0 <= corner.y <= height
    )
  })
}

test "the model stays inside its canvas" (
  band: Band,
  spread: Percent,
  yaw: Percent,
  pitch: Percent,
  is_tall: Bool,
) {
  (width, height) = if is_tall { (300.0, 500.0) } else { (800.0, 300.0) }
  angle = Angle { yaw: share(yaw) * 2.0 * pi, pitch: (share(pitch) - 0.5) * pi }
  expect fits(band, share(spread), angle, width, height)
}

test "the model fits when it's seen almost from the side, where its near wall is the top and the bottom" {
  expect fits(Band { half_twists: 1, cuts: [1] }, 0.3, Angle { pitch: -0.01 * pi }, 800.0, 300.0)
}

test "the spot at the front is painted last, the right way up, on the face that was asked for" {
  for half_twists in 0..=7 {
    for (roll, face) in [(0.0, Face.front), (pi, Face.back)] {
      shown =
        whole_band(Band { half_twists }, Hold { half_twists: F64(half_twists), front: 975.0, roll })
      all = tiles(shown, Camera(shown, Angle { pitch: 0.0 }, 800.0, 400.0))
      in_middle = all.filter(tile => (tile.center().x - 400.0).abs() < 1.0 and tile.row == 5)
      nearest = in_middle[in_middle.size - 1]
      expect nearest.column == 32 and nearest.face_seen() == face
      expect nearest.along().x > 0.0 and (nearest.down().y > 0.0) == (face == :front)
    }
  }
}

// The most that any edge of the paper turns on the screen from one tile to the next, in degrees.
fn sharpest_corner(shown: [Ribbon], camera: Camera) -> F64 {
  var sharpest = 0.0
  for ribbon in shown {
    for line in [ribbon.lane.top, ribbon.lane.bottom] {
      edge = List.filled_by(
        130,
        i => camera.see(ribbon.point(F64(i) * tile_length, F64(line * 40))).xy(),
      )
      for i in 2..edge.size {
        (before, after) = (edge[i - 1] - edge[i - 2], edge[i] - edge[i - 1])
        sharpest = max(sharpest, before.cross(after).atan2(before.dot(after)).abs() * 180.0 / pi)
      }
    }
  }

  sharpest
}

test "loops that coil round each other first appear without spikes, however the model turns" {
  var spiky = List<Text>()
  for half_twists in 3..=7 {
    for cut in [1, 4, 6] {
      shown = whole_band(
        Band { half_twists, cuts: [cut] },
        Hold { half_twists: F64(half_twists), spread: 0.6 },
      )
      pitch = camera.pitch_for_loops(F64(half_twists))
      sharpest = List
          .filled_by(
            24,
            i => sharpest_corner(
              shown,
              Camera(shown, Angle { yaw: F64(i) * pi / 12.0, pitch }, 800.0, 400.0),
            ),
          )
          .max()
        else 0.0
      if sharpest > 45.0 {
        spiky.push("{half_twists} cut at {cut}: {sharpest.to_fixed(0)}")
      }
    }
  }

  expect spiky == []
}
