// Makes cuts and plays them out. A cut is in the work from the start, so however its animation is
// interrupted, it's never left half made.
import widgets/toasts
import ../rules/band { Band }
import ../rules/ink { Point }
import ../rules/paper { Face, Line }
import ../rules/picking { Hit }
import ../rules/place { Tip }
import ../rules/puzzle { Answer }
import ../rules/scissors { Refusal }
import ../rules/snip { Gash, Snip, whole_gashes }
import ./desk
import ./motion
import ./scroll

// One run of the scissors, which plays out one cut, or each of a puzzle's in turn.
data Run {
  // The band that's in the work, which the page shows once the run is over.
  makes: Band,
  snip: Snip,
  // Where the strip had been scrolled to when the snip began.
  travelled_at_start: F64,
  // The run's cuts before the snip, and after it.
  done: List<Line> = [],
  to_come: List<Line> = [],
  follows_dashes: Bool = false,
}

fn Run.gashes(self) -> List<Gash> {
  whole_gashes(Band { ..@makes, cuts: @done }) + @snip.gashes()
}

var run: Run? = none

pub live snip: Snip? = @run?.snip
pub live gashes: List<Gash> = @run?.gashes() else []

// The band as the page shows it, which holds together until the run is over.
pub live band = @snip?.before else desk.work.band

// The band whose slits show as dashes.
pub live dashed: Band? = if desk.is_waiting or @run?.follows_dashes == true {
  desk.work.planned_band()
} else {
  none
}

// The hint says how many laps the latest cut took, for as long as the band is as that left it.
data LatestCut { band: Band, laps: Int }

var latest_cut: LatestCut? = none

pub live latest_laps: Int? = if @latest_cut is some(latest) and latest.band == @band {
  latest.laps
} else {
  none
}

// How far the strip has moved since the snip began.
pub live scrolled = if @run is some(run) { scroll.travelled - run.travelled_at_start } else { 0.0 }

pub live tip: Tip? =
  @snip.map(snip => Tip { ahead: snip.ahead + snip.distance() - @scrolled, down: snip.down() })

// Whether there's a slit along a line of the strip as it's showing now.
pub fn is_slit(line: Line) -> Bool { desk.work.band.is_slit(scroll.place.face.sees_line(line)) }

// Cuts along a line of the strip as it's showing now, and stays with that line of `face` if the
// twists are changed. The scissors set off `ahead` of the strip's middle, and go the way that
// `sketch` was drawn.
pub fn cut(face: Face, line: Line, ahead: F64 = 0.0, sketch: List<Tip> = []) {
  first = sketch.first()?.ahead else 0.0
  last = sketch.last()?.ahead else 0.0
  planned = Snip {
    before: desk.work.band,
    place: scroll.place,
    ahead,
    line,
    is_forward: last >= first,
    sketch,
  }

  match desk.cut(face.sees_line(line)) {
    :made =>
      begin(Run { makes: desk.work.band, snip: planned, travelled_at_start: scroll.travelled })
    :already_slit => toasts.show("The paper is already cut along that line.")
    :puzzle_is_waiting => {}
  }
}

pub fn cut_and_see(guess: Answer) {
  if desk.cut_and_see(guess) { follow_dashes([], desk.work.band.distinct_cuts()) }
}

// Sets off along the first of the puzzle's cuts that are `left`.
fn follow_dashes(done: List<Line>, left: List<Line>) {
  begin(Run {
    makes: desk.work.band,
    snip: Snip {
      before: Band { half_twists: desk.half_twists },
      place: scroll.place,
      ahead: 0.0,
      line: scroll.place.face.sees_line(left[0]),
    },
    travelled_at_start: scroll.travelled,
    done,
    to_come: left[1..].list(),
    follows_dashes: true,
  })
}

fn begin(planned: Run) {
  @latest_cut = LatestCut { band: planned.makes, laps: planned.snip.laps() }
  scroll.stop_rolling()
  @run = if motion.is_calm { none } else { planned }
}

// `sketch` is where those points are on the screen.
pub fn cut_along(face: Face, points: ink.Points, ahead: F64, sketch: List<Tip>) {
  line = scissors.straighten(points) catch refusal {
    toasts.show(advice(refusal))
    return
  }

  cut(face, line, ahead: ahead, sketch: sketch)
}

// Cuts along the stroke, or the copy of it, that was tapped at `tapped`.
pub fn cut_along_ink(hit: Hit, tapped: Tip) {
  stroke = desk.work.strokes[hit.index]
  points: ink.Points = stroke.points.map(point => Point {
    x: point.x,
    y: if hit.placement.is_flipped { paper.width - point.y } else { point.y },
  })

  tapped_x = scroll.place.moved(desk.half_twists, tapped.ahead).along - F64(hit.placement.shift)
  cut_along(stroke.face, points, tapped.ahead, points.map(point => Tip {
    ahead: tapped.ahead + F64(point.x) - tapped_x,
    down: F64(point.y),
  }))
}

table advice(refusal: Refusal) -> Str {
  :too_short     => "Drag a little further along the strip to make a cut."
  :crosswise     => "These scissors only cut lengthwise. Drag from side to side."
  :off_the_paper => "That missed the paper."
}

// Ends the run early, which shows all of its cuts at once.
pub fn skip() { @run = none }

task run_scissors {
  run while @run is not none

  var last: F64? = none
  loop {
    seconds = await motion.next_frame(edit last)
    advance(@run else return, seconds)
  }
}

fn advance(earlier: Run, seconds: F64) {
  later = Snip { ..earlier.snip, seconds: earlier.snip.seconds + seconds }
  scroll.move(later.distance() - earlier.snip.distance())
  if not later.is_over() {
    @run = Run { ..earlier, snip: later }
  } else if earlier.to_come.is_empty() {
    @run = none
  } else {
    follow_dashes(earlier.done + [later.first_line()], earlier.to_come)
  }
}

task skip_if_the_band_changes {
  restart on desk.work.band

  if @run?.makes != desk.work.band { skip() }
}
