// Looks at the model from one direction, and says where on the canvas each point of it appears.
import vectors { vec3 }
import ./ribbons { Ribbon, Vector }

// How many times its own radius the model is from the eye.
const distance = 5.0

// `yaw` turns the model about its upright axis, and a positive `pitch` looks down on it.
pub data Angle { yaw: F64 = 0.0, pitch: F64 = 0.55 }

// Loops that coil round each other are easiest to follow from above. From the side, each coil looks
// like a spike.
pub fn pitch_for_loops(half_twists: F64) -> F64 {
  if ribbons.tightness(half_twists) > 0.0 { 1.2 } else { Angle {}.pitch }
}

pub type Camera {
  right: Vector,
  down: Vector,
  toward: Vector,
  eye: F64,
  pub readonly scale: F64,
  center_x: F64,
  center_y: F64,
}

// A camera that fits the ribbons into a canvas, at the same size however they're turned by `yaw`.
pub fn Camera.new(shown: [Ribbon], angle: Angle, width: F64, height: F64) -> Camera {
  var radius = 0.0, reach = 0.0
  for ribbon in shown {
    (radius, reach) = (max(radius, ribbon.radius), max(reach, ribbon.reach()))
  }

  right = vec3(angle.yaw.cos(), 0.0, angle.yaw.sin())
  forward = vec3(-angle.yaw.sin(), 0.0, angle.yaw.cos())
  upright = vec3(0.0, 1.0, 0.0)
  (sine, cosine) = (angle.pitch.sin(), angle.pitch.cos())
  eye = distance * (radius + reach)

  (top, bottom) = heights_seen(radius, reach, angle.pitch, eye)
  scale = 0.92 * min(width / (2.0 * (radius + reach)), height / (bottom - top))
  Camera {
    right,
    down: upright * cosine + forward * sine,
    toward: forward * cosine - upright * sine,
    eye,
    scale,
    center_x: width / 2.0,
    center_y: height / 2.0 - scale * (top + bottom) / 2.0,
  }
}

// How far up and down the picture a thick ring goes. Its near side looks larger than its far side.
fn heights_seen(radius: F64, reach: F64, pitch: F64, eye: F64) -> (F64, F64) {
  var top = 0.0, bottom = 0.0
  for step in -8..=8 {
    forward = radius * F64(step) / 8.0
    size = eye / (eye - forward * pitch.cos())
    top = min(top, (forward * pitch.sin() - reach) * size)
    bottom = max(bottom, (forward * pitch.sin() + reach) * size)
  }

  (top, bottom)
}

// The point's pixel as x and y, and as z, how near it is.
pub fn Camera.see(self, point: Vector) -> Vector {
  nearness = point.dot(@toward)
  size = @scale * @eye / (@eye - nearness)
  vec3(@center_x + point.dot(@right) * size, @center_y + point.dot(@down) * size, nearness)
}

// The direction of a lamp that's just to the viewer's left.
pub fn Camera.lamp(self) -> Vector { (@toward - @right * 0.35 + @down * 0.15).normalize_or_zero() }
