// The work that's on the desk, and every change that can be made to it.
import ../rules/ink { Stroke }
import ../rules/paper { HalfTwists }
import ../rules/work { Work }

pub var work = Work {}
pub live half_twists = @work.band.half_twists

pub fn twist(count: HalfTwists) { @work.band.half_twists = count }

pub fn add_stroke(stroke: Stroke) { @work.strokes.push(stroke) }
