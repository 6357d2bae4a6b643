// A cut being played out. The stroke straightens first, and then the scissors run along it.
import ./band { Band }
import ./ink
import ./paper { Face, Line }
import ./place { Place, Tip, lap }

const straightening_seconds = 0.6
const seconds_a_lap = 2.4

// `line` is counted from the top as the person sees it, and `sketch` is the stroke that they drew.
// That and `ahead`, where the scissors set off, are measured from `place`.
pub data Snip {
  before: Band,
  place: Place,
  ahead: F64,
  line: Line,
  is_forward: Bool = true,
  sketch: List<Tip> = [],
  seconds: F64 = 0.0,
}

pub fn Snip.start(self) -> Place { @place.moved(@before.half_twists, @ahead) }

// The paper's own number for the line that the scissors set off on.
pub fn Snip.first_line(self) -> Line { @start().face.sees_line(@line) }

pub fn Snip.laps(self) -> Int { band.route(@before.half_twists, @first_line()).size }

pub fn Snip.down(self) -> F64 { F64(@line * paper.row_height) }

fn eased(share: F64) -> F64 {
  part = share.clamp(0.0, 1.0)
  part * part * (3.0 - 2.0 * part)
}

// This goes from 0, for the stroke as it was drawn, to 1.
pub fn Snip.straightness(self) -> F64 { eased(@seconds / straightening_seconds) }

// The scissors slow down at the end of each lap, to show whether they've met their start.
pub fn Snip.laps_done(self) -> F64 {
  done = ((@seconds - straightening_seconds) / seconds_a_lap).clamp(0.0, F64(@laps()))
  done.floor() + eased(done - done.floor())
}

pub fn Snip.is_over(self) -> Bool { @laps_done() >= F64(@laps()) }

// How far the scissors have gone, which is negative if they're going backward.
pub fn Snip.distance(self) -> F64 {
  @laps_done() * if @is_forward { lap } else { -lap }
}

// Part of a slit, as it's seen on one face. It may run past either end of the face.
pub data Gash { face: Face, line: Line, left: F64, right: F64 }

// What has been cut so far. Scissors go through the paper, so each part shows on both faces.
pub fn Snip.gashes(self) -> List<Gash> {
  start = @start()
  left = start.along + min(@distance(), 0.0)
  right = start.along + max(@distance(), 0.0)
  var gashes = List<Gash>()
  for under in ink.laps_under(
    start.face,
    @before.half_twists,
    left.floor().to_int_clamped(),
    right.to_int_clamped(),
  ) {
    gash = Gash {
      face: under.face,
      line: @line,
      left: left + F64(under.shift),
      right: right + F64(under.shift),
    }

    gashes.extend([gash, Gash { ..gash, face: gash.face.other(), line: paper.row_count - @line }])
  }

  gashes
}

// The gashes that are left once the scissors have been along all of the band's cuts.
pub fn whole_gashes(cut: Band) -> List<Gash> {
  var gashes = List<Gash>()
  for face in Face.all {
    for line in 1..paper.row_count {
      if cut.is_slit(face.sees_line(line)) {
        gashes.push(Gash { face, line, left: 0.0, right: lap })
      }
    }
  }

  gashes
}
