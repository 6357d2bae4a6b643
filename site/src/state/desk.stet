// The work that's on the desk, and every change that can be made to it. Each change is saved in the
// browser at once, and is one step for Undo unless it joins the last.
import storage
import extra/undo
import ../rules/band { Band }
import ../rules/examples { Example }
import ../rules/ink { Stroke }
import ../rules/paper { HalfTwists, Line }
import ../rules/work { Work }

var history = undo.History<Work>.new(max_steps: 200)

// Undoing past another tab's change would throw that change away.
live saved = storage.slot("twisted-loop", Example.sea.work(), on.outside_change: @history.clear())

pub live work = @saved.value
pub live half_twists = @work.band.half_twists
pub live can_undo = @history.can_undo()
pub live can_redo = @history.can_redo()

// Changes the newest work that's saved. A tab that has been asleep may not be showing that yet.
fn change(make_change: pure fn(edit Work), joins_last_step: Bool = false) {
  before = @saved.change(newest => {
    found = copy newest
    make_change(edit newest)
    found
  })

  // There's no step to join if another tab's change has just cleared the history.
  is_new_step = not (joins_last_step and @history.can_undo())
  if is_new_step and before != @work { @history.record(before) }
}

pub fn replace_with(other: Work) { change(it => it = other) }

pub fn twist(count: HalfTwists) { change(it => it.band.half_twists = count) }

pub fn add_stroke(stroke: Stroke) { change(it => it.strokes.push(stroke)) }

pub fn erase(index: Int, joins_last_step: Bool) {
  stroke = copy @work.strokes[index]
  change(it => it.erase(stroke), joins_last_step: joins_last_step)
}

// Returns false if the paper is already cut there.
pub fn cut(line: Line) -> Bool {
  if @work.band.is_slit(line) { return false }
  change(it => { _ = it.band.cut(line) })
  true
}

pub fn mend() { change(it => it.band.cuts.clear()) }

// Takes a blank, uncut strip, and gives it the same twists.
pub fn start_afresh() {
  change(it => it = Work { band: Band { half_twists: it.band.half_twists } })
}

pub fn step_back() {
  var earlier = copy @work
  if @history.undo(edit earlier) { go_to(earlier) }
}

pub fn step_forward() {
  var later = copy @work
  if @history.redo(edit later) { go_to(later) }
}

// The history only leads on from the work that's showing, so this leaves any newer work alone.
fn go_to(version: Work) {
  shown = copy @work
  @saved.change(newest => if newest == shown { newest = version })
}
