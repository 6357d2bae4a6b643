// How far the flat strip has been scrolled.
import ../rules/place { Place }
import ./desk
import ./motion

// Units of paper a second.
const rolling_speed = 520.0

pub var place = Place {}

// The sum of all the moves so far. Unlike `place`, it doesn't start again at the tape.
pub var travelled = 0.0

pub var turn_overs = 0
pub var is_rolling = false

pub fn move(distance: F64) {
  @place = @place.moved(desk.half_twists, distance)
  @travelled += distance
}

pub fn jump_to(spot: Place) { @place = spot }

pub fn turn_over() {
  @place.face = @place.face.other()
  @turn_overs += 1
}

pub fn toggle_rolling() { @is_rolling = not @is_rolling }

pub fn stop_rolling() { @is_rolling = false }

task roll {
  run while @is_rolling

  var last: F64? = none
  loop {
    seconds = await motion.next_frame(edit last)
    move(rolling_speed * seconds)
  }
}
