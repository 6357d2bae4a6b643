// Ready-made drawings, each of which is laid out to make one cut interesting.
import math { tau }
import ./band { Band }
import ./ink { Color, Copies, Nib, Pen, Point, Stroke }
import ./paper { Face }
import ./work { Work }

pub table Example | label: Str                            | suggestion: Str {
  sea             | "The sea, on a Möbius band"           | "Cut at a third, and see who ends up with the fish."
  hearts          | "Hearts and stars, with a full twist" | "Cut down the middle, and try to part them."
  vine            | "A vine, with three half twists"      | "Cut down the middle. How many vines will there be?"
}

pub fn Example.work(self) -> Work {
  match self {
    :sea => Work { band: Band { half_twists: 1 }, strokes: sea() }
    :hearts => Work { band: Band { half_twists: 2 }, strokes: hearts(:front) + hearts(:back) }
    :vine => Work { band: Band { half_twists: 3 }, strokes: vine() }
  }
}

// Boats are in the top third, fish in the middle third, and weed in the bottom third.
fn sea() -> List<Stroke> {
  [
    curve(sea_pen(:blue, copies: :twelve), [
      (0, 128), (80, 116), (160, 128), (240, 140), (320, 128),
    ]),
    corners(sea_pen(:red), [(150, 92), (330, 92), (300, 120), (178, 120), (150, 92)]),
    corners(sea_pen(:navy, nib: :fine), [(236, 90), (236, 14), (312, 74), (170, 74), (236, 26)]),
    curve(sea_pen(:navy, nib: :fine), [(560, 50), (590, 38), (616, 60), (642, 38), (672, 50)]),
    curve(sea_pen(:orange), [
      (330, 286), (420, 226), (520, 188), (610, 202), (668, 240), (610, 278), (520, 292),
      (420, 254), (330, 194),
    ]),
    corners(sea_pen(:orange), [(330, 194), (348, 240), (330, 286)]),
    curve(sea_pen(:orange, nib: :fine), [(566, 200), (548, 240), (566, 280)]),
    corners(sea_pen(:navy), [(612, 230)]),
    ring(sea_pen(:blue, nib: :fine), 722, 226, 10),
    ring(sea_pen(:blue, nib: :fine), 768, 196, 15),
    curve(sea_pen(:green), [(110, 466), (92, 430), (114, 394), (94, 352)]),
    curve(sea_pen(:green), [(146, 466), (162, 436), (146, 408), (164, 380)]),
    curve(sea_pen(:green), [(800, 466), (820, 432), (798, 400), (816, 366)]),
    star(sea_pen(:purple, nib: :fine), 470, 412, 52),
  ]
}

fn sea_pen(color: Color, nib: Nib = :medium, copies: Copies = :four) -> Pen {
  Pen { color, nib, copies }
}

// The back is drawn upside down, so that both faces of each loop have the same picture.
fn hearts(face: Face) -> List<Stroke> {
  pen = Pen { color: :red, copies: :eight }
  drawn = [
    curve(pen, [(240, 76), (210, 42), (166, 46), (152, 92), (186, 146), (240, 200)]),
    curve(pen, [(240, 76), (270, 42), (314, 46), (328, 92), (294, 146), (240, 200)]),
    star(Pen { ..pen, color: :blue }, 480, 366, 86),
  ]
  if face == :front { return drawn.list() }
  drawn.map(stroke => Stroke {
    ..stroke,
    face,
    points: stroke.points.map(point => Point { ..point, y: paper.width - point.y }),
  })
}

fn vine() -> List<Stroke> {
  pen = Pen { color: :green, copies: :eight, flips_copies: true }
  fine = Pen { ..pen, nib: :fine }
  [
    curve(pen, [(0, 240), (110, 150), (240, 112), (370, 150), (480, 240)]),
    curve(fine, [(110, 150), (84, 96), (104, 30), (140, 86), (110, 150)]),
    curve(fine, [(370, 150), (398, 96), (466, 74), (440, 132), (370, 150)]),
    curve(fine, [(130, 140), (146, 220), (186, 286), (216, 314)]),
    ring(Pen { ..pen, color: :orange }, 250, 350, 14),
    flower(Pen { ..fine, color: :purple }, 250, 350, 76),
  ]
}

fn corners(pen: Pen, spots: [(Int, Int)]) -> Stroke {
  Stroke { face: :front, pen, points: spots.map(((x, y)) => Point { x, y }) }
}

// A smooth line through the spots, which is a Catmull-Rom spline.
fn curve(pen: Pen, spots: [(Int, Int)]) -> Stroke {
  steps = 8
  last = spots.size - 1
  corners(pen, List.filled_by(last * steps + 1, at => {
    i = at / steps
    (a, b, c, d) =
      (spots[max(i - 1, 0)], spots[i], spots[min(i + 1, last)], spots[min(i + 2, last)])
    share = F64(at % steps) / F64(steps)
    (spline(a.0, b.0, c.0, d.0, share), spline(a.1, b.1, c.1, d.1, share))
  }))
}

fn spline(a: Int, b: Int, c: Int, d: Int, t: F64) -> Int {
  bend = F64(c - a) + t * (F64(2 * a - 5 * b + 4 * c - d) + t * F64(3 * (b - c) + d - a))
  b + (t * bend / 2.0).round().to_int_clamped()
}

// A closed line round a center, in `steps` steps from the top, at each step's own distance.
fn round_about(pen: Pen, x: Int, y: Int, steps: Int, distance: fn(Int) -> F64) -> Stroke {
  corners(pen, List.filled_by(steps + 1, step => {
    angle = tau * F64(step) / F64(steps)
    (
      x + (distance(step) * angle.sin()).round().to_int_clamped(),
      y - (distance(step) * angle.cos()).round().to_int_clamped(),
    )
  }))
}

fn ring(pen: Pen, x: Int, y: Int, radius: F64) -> Stroke { round_about(pen, x, y, 16, _ => radius) }

fn star(pen: Pen, x: Int, y: Int, radius: F64) -> Stroke {
  round_about(pen, x, y, 10, step => if step % 2 == 0 { radius } else { 0.45 * radius })
}

fn flower(pen: Pen, x: Int, y: Int, radius: F64) -> Stroke {
  round_about(pen, x, y, 72, step => radius * (0.45 + 0.55 * (tau * F64(step) / 24.0).sin().abs()))
}
