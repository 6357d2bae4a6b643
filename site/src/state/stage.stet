// How the model is posed. It glides after the band and the flat strip, and turns when left alone.
import math { pi, tau }
import ../model/camera { Angle }
import ../model/ribbons { Hold }
import ./cutting
import ./desk
import ./motion
import ./hand
import ./scroll

// Radians a second.
const turning_speed = 0.3

// The model waits this many seconds after it's been used, so that it's still between strokes.
const rest = 3.0

const steepest_pitch = 1.4

pub var is_turning = not motion.is_calm
var resting_for = 0.0

// How far to pull the loops apart. They close up again while the scissors are at work.
pub var spread_percent = 60
live is_apart = cutting.snip is none and not desk.work.band.cuts.is_empty()

live best_pitch = if @is_apart {
  camera.pitch_for_loops(F64(desk.half_twists))
} else {
  Angle {}.pitch
}

// `lead` is how far ahead of the strip's middle the front of the model is.
data Pose {
  angle: Angle = Angle {},
  half_twists: F64,
  lead: F64 = 0.0,
  turn_overs: F64 = 0.0,
  spread: F64 = 0.0,
}

// The model glides from `pose` to `aim`.
var aimed_angle = Angle { pitch: @best_pitch }
var aimed_lead = 0.0

live aim = Pose {
  angle: @aimed_angle,
  half_twists: F64(desk.half_twists),
  lead: @aimed_lead,
  turn_overs: F64(scroll.turn_overs),
  spread: if @is_apart { F64(@spread_percent) / 100.0 } else { 0.0 },
}

var pose = @aim

pub live angle = @pose.angle

pub live hold = Hold {
  half_twists: @pose.half_twists,
  spread: @pose.spread,
  front: scroll.place.along + @pose.lead,
  roll: (if scroll.place.face == :back { pi } else { 0.0 })
    + pi * (@pose.turn_overs - @aim.turn_overs),
}

pub fn spread_by(percent: Int) { @spread_percent = percent }

pub fn toggle_turning() {
  @is_turning = not @is_turning
  @resting_for = 0.0
}

// Turns the model by hand, by this many radians.
pub fn turn(yaw: F64, pitch: F64) {
  @pose.angle = Angle {
    yaw: @pose.angle.yaw + yaw,
    pitch: (@pose.angle.pitch + pitch).clamp(-steepest_pitch, steepest_pitch),
  }

  @aimed_angle = @pose.angle
  @resting_for = rest
}

task face_the_tip {
  restart on hand.tip

  tip = hand.tip else return
  @aimed_lead = tip.ahead
  @aimed_angle.yaw = (@aimed_angle.yaw / tau).round() * tau
  @resting_for = rest
}

task look_at_the_loops {
  restart on @best_pitch

  @aimed_angle.pitch = @best_pitch
}

task glide {
  run while @is_turning or @pose != @aim

  var last: F64? = none
  loop {
    seconds = await motion.next_frame(edit last)
    if hand.tip is none { @resting_for = max(@resting_for - seconds, 0.0) }
    if @is_turning and @resting_for == 0.0 { @aimed_angle.yaw += turning_speed * seconds }
    @pose = if motion.is_calm { @aim } else { @pose.toward(@aim, 1.0 - (-5.0 * seconds).exp()) }
  }
}

fn Pose.toward(self, aim: Pose, share: F64) -> Pose {
  Pose {
    angle: Angle {
      yaw: closer(@angle.yaw, aim.angle.yaw, share),
      pitch: closer(@angle.pitch, aim.angle.pitch, share),
    },
    half_twists: closer(@half_twists, aim.half_twists, share),
    spread: closer(@spread, aim.spread, share),
    lead: closer(@lead, aim.lead, share),
    turn_overs: closer(@turn_overs, aim.turn_overs, share),
  }
}

fn closer(from: F64, to: F64, share: F64) -> F64 {
  if from.is_near(to, 0.001) { to } else { from + (to - from) * share }
}
