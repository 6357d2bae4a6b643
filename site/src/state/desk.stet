// The work that's on the desk, and every change that can be made to it.
import ../rules/ink { Stroke }
import ../rules/paper { HalfTwists, Line }
import ../rules/work { Work }

pub var work = Work {}
pub live half_twists = @work.band.half_twists

pub fn twist(count: HalfTwists) { @work.band.half_twists = count }

pub fn add_stroke(stroke: Stroke) { @work.strokes.push(stroke) }

// Returns false if the paper is already cut there.
pub fn cut(line: Line) -> Bool { @work.band.cut(line) }

pub fn mend() { @work.band.cuts = [] }
