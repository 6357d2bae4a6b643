// Makes cuts and plays them out. A cut is in the work from the start, so however its animation is
// interrupted, it's never left half made.
import widgets/toasts
import ../rules/band { Band }
import ../rules/ink { Point }
import ../rules/paper { Face, Line }
import ../rules/picking { Hit }
import ../rules/place { Tip }
import ../rules/puzzle { Answer }
import ../rules/scissors { Refusal }
import ../rules/snip { Snip }
import ./desk
import ./motion
import ./scroll

pub var snip: Snip? = none

// A puzzle's cuts are played out one after another, and the paper holds together until the last.
// `done` has those before the snip, and `to_come` those after it.
data Series { done: Band, to_come: List<Line> }

var series: Series? = none

// The band whose slits show as dashes, and the one whose slits the scissors have already finished.
pub live dashed: Band? = if desk.is_waiting or @series is not none {
  desk.work.planned_band()
} else {
  none
}

pub live finished: Band? = @series?.done

// Where the strip had been scrolled to when the snip began.
var travelled_at_start = 0.0

// The band that the latest cut left, and how many laps that took.
data Outcome { band: Band, laps: Int }

var outcome: Outcome? = none

// The band as the page shows it, which only falls apart once the scissors have been all the way
// round.
pub live band = @snip?.before else desk.work.band

pub live latest_laps: Int? = if @outcome is some(latest) and latest.band == @band {
  latest.laps
} else {
  none
}

pub live scrolled = scroll.travelled - @travelled_at_start

pub live tip: Tip? =
  @snip.map(snip => Tip { ahead: snip.ahead + snip.distance() - @scrolled, down: snip.down() })

// Whether there's a slit along a line of the strip as it's showing now.
pub fn is_slit(line: Line) -> Bool { desk.work.band.is_slit(scroll.place.face.sees_line(line)) }

// Cuts along a line of the strip as it's showing now, and stays with that line of `face` if the
// twists are changed. The scissors set off `ahead` of the strip's middle, and go the way that
// `sketch` was drawn.
pub fn cut(face: Face, line: Line, ahead: F64 = 0.0, sketch: List<Tip> = []) {
  first = sketch.first()?.ahead else 0.0
  last = sketch.last()?.ahead else 0.0
  planned = Snip {
    before: desk.work.band,
    place: scroll.place,
    ahead,
    line,
    is_forward: last >= first,
    sketch,
  }

  if not desk.cut(face.sees_line(line)) {
    toasts.show("The paper is already cut along that line.")
    return
  }

  // A tab that has been asleep may only now have found that there's a puzzle.
  if desk.is_waiting { return }
  @series = none
  begin(planned)
}

fn begin(planned: Snip) {
  @outcome = Outcome { band: desk.work.band, laps: planned.laps() }
  @travelled_at_start = scroll.travelled
  scroll.stop_rolling()
  if motion.is_calm { skip() } else { @snip = planned }
}

pub fn cut_and_see(guess: Answer) {
  if not desk.cut_and_see(guess) { return }
  uncut = Band { half_twists: desk.half_twists }
  @series = Series { done: uncut, to_come: desk.work.band.distinct_cuts() }
  next_cut()
}

// Sets off along the puzzle's next cut, or stops if there's none.
fn next_cut() {
  edit under_way = @series else return skip()
  if under_way.to_come.is_empty() { return skip() }
  if @snip is some(last) { _ = under_way.done.cut(last.first_line()) }
  line = scroll.place.face.sees_line(under_way.to_come.remove(0))
  begin(Snip {
    before: Band { half_twists: desk.half_twists },
    place: scroll.place,
    ahead: 0.0,
    line,
  })
}

// `sketch` is where those points are on the screen.
pub fn cut_along(face: Face, points: ink.Points, ahead: F64, sketch: List<Tip>) {
  line = scissors.straighten(points) catch refusal {
    toasts.show(advice(refusal))
    return
  }

  cut(face, line, ahead: ahead, sketch: sketch)
}

// Cuts along the stroke, or the copy of it, that was tapped at `tapped`.
pub fn cut_along_ink(hit: Hit, tapped: Tip) {
  stroke = desk.work.strokes[hit.index]
  points: ink.Points = stroke.points.map(point => Point {
    x: point.x,
    y: if hit.placement.is_flipped { paper.width - point.y } else { point.y },
  })

  tapped_x = scroll.place.moved(desk.half_twists, tapped.ahead).along - F64(hit.placement.shift)
  cut_along(stroke.face, points, tapped.ahead, points.map(point => Tip {
    ahead: tapped.ahead + F64(point.x) - tapped_x,
    down: F64(point.y),
  }))
}

table advice(refusal: Refusal) -> Str {
  :too_short     => "Drag a little further along the strip to make a cut."
  :crosswise     => "These scissors only cut lengthwise. Drag from side to side."
  :off_the_paper => "That missed the paper."
}

pub fn skip() {
  @snip = none
  @series = none
}

task run_scissors {
  run while @snip is not none

  var last: F64? = none
  loop {
    seconds = await motion.next_frame(edit last)
    earlier = @snip else return
    later = Snip { ..earlier, seconds: earlier.seconds + seconds }
    scroll.move(later.distance() - earlier.distance())
    if later.is_over() { next_cut() } else { @snip = later }
  }
}

task stop_if_the_band_changes {
  restart on desk.work.band

  if @outcome?.band != desk.work.band { skip() }
}
