// Makes cuts and plays them out. A cut is in the work from the start, so however its animation is
// interrupted, it's never left half made.
import widgets/toasts
import ../rules/band { Band }
import ../rules/paper { Line }
import ../rules/place { Tip }
import ../rules/snip { Snip }
import ./desk
import ./motion
import ./scroll

pub var snip: Snip? = none

// Where the strip had been scrolled to when the snip began.
var travelled_at_start = 0.0

// The band that the latest cut left, and how many laps that took.
data Outcome { band: Band, laps: Int }

var outcome: Outcome? = none

// The band as the page shows it, which only falls apart once the scissors have been all the way
// round.
pub live band = @snip?.before else desk.work.band

pub live latest_laps: Int? = if @outcome is some(latest) and latest.band == @band {
  latest.laps
} else {
  none
}

pub live scrolled = scroll.travelled - @travelled_at_start

pub live tip: Tip? =
  @snip.map(snip => Tip { ahead: snip.ahead + snip.distance() - @scrolled, down: snip.down() })

// Whether there's a slit along a line of the strip as it's showing now.
pub fn is_slit(line: Line) -> Bool { desk.work.band.is_slit(scroll.place.face.sees_line(line)) }

// Cuts along a line of the strip as it's showing now. The scissors follow `sketch`, if there is
// one.
pub fn cut(line: Line, sketch: List<Tip> = []) {
  first = sketch.first()?.ahead else 0.0
  last = sketch.last()?.ahead else 0.0
  planned = Snip {
    before: desk.work.band,
    place: scroll.place,
    ahead: first,
    line,
    is_forward: last >= first,
    sketch,
  }

  if not desk.cut(planned.first_line()) {
    toasts.show("The paper is already cut along that line.")
    return
  }

  @outcome = Outcome { band: desk.work.band, laps: planned.laps() }
  @travelled_at_start = scroll.travelled
  scroll.stop_rolling()
  @snip = if motion.is_calm { none } else { planned }
}

pub fn skip() { @snip = none }

task run_scissors {
  run while @snip is not none

  var last: F64? = none
  loop {
    seconds = await motion.next_frame(edit last)
    earlier = @snip else return
    later = Snip { ..earlier, seconds: earlier.seconds + seconds }
    scroll.move(later.distance() - earlier.distance())
    @snip = if later.is_over() { none } else { later }
  }
}

task stop_if_the_band_changes {
  restart on desk.work.band

  if @outcome?.band != desk.work.band { skip() }
}
