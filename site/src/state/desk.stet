// The work that's on the desk, and every change that can be made to it. Each change is saved in the
// browser at once, and is one step for Undo.
import storage
import extra/undo
import ../rules/band { Band }
import ../rules/examples { Example }
import ../rules/ink { Stroke }
import ../rules/paper { HalfTwists, Line }
import ../rules/work { Work }

var history = undo.History<Work>.new(max_steps: 200)

// Undoing past another tab's change would throw that change away.
live saved = storage.slot("twisted-loop", Example.sea.work(), on.outside_change: @history.clear())

pub live work = @saved.value
pub live half_twists = @work.band.half_twists
pub live can_undo = @history.can_undo()
pub live can_redo = @history.can_redo()

pub fn replace_with(changed: Work) {
  if changed == @work { return }
  @history.record(@work)
  @saved.set(changed)
}

pub fn twist(count: HalfTwists) {
  replace_with(Work { ..@work, band: Band { ..@work.band, half_twists: count } })
}

pub fn add_stroke(stroke: Stroke) {
  replace_with(Work { ..@work, strokes: @work.strokes + [stroke] })
}

pub fn erase(index: Int) {
  replace_with(Work { ..@work, strokes: @work.strokes[..index] + @work.strokes[index + 1..] })
}

// Returns false if the paper is already cut there.
pub fn cut(line: Line) -> Bool {
  var band = @work.band
  if not band.cut(line) { return false }
  replace_with(Work { ..@work, band })
  true
}

pub fn mend() {
  replace_with(Work { ..@work, band: Band { half_twists: @half_twists } })
}

// Takes a blank, uncut strip, and gives it the same twists.
pub fn start_afresh() {
  replace_with(Work { band: Band { half_twists: @half_twists } })
}

pub fn step_back() {
  var earlier = copy @work
  if @history.undo(edit earlier) { @saved.set(earlier) }
}

pub fn step_forward() {
  var later = copy @work
  if @history.redo(edit later) { @saved.set(later) }
}
