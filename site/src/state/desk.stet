// Every change that can be made to the work. Each is saved at once, and is one step for Undo unless
// it joins the last.
import ../rules/band { Band }
import ../rules/examples { Example }
import ../rules/ink { Stroke }
import ../rules/keeping { Entry }
import ../rules/link { Parcel }
import ../rules/paper { HalfTwists, Line }
import ../rules/puzzle { Answer }
import ../rules/work { Work }
import ./history
import ./saving
import ./shelves

pub live work = saving.work
pub live half_twists = @work.band.half_twists
pub live is_waiting = @work.is_waiting()

// How often something has replaced the work in this tab.
pub var times_replaced = 0

// Returns the work as it was.
fn change(make_change: pure fn(edit Work), joins_last_step: Bool = false) -> ignorable Work {
  before = saving.change(make_change)

  // There's no step to join if another tab's change has just cleared the history.
  is_new_step = not (joins_last_step and history.can_undo)
  if is_new_step and before != @work { history.record(before) }
  before
}

// The new work is saved first, which may be what makes room to keep the old. A puzzle's marks end
// when it's replaced, so they aren't kept.
fn replace(make_change: pure fn(edit Work)) {
  shelves.read_again()
  var replaced = change(make_change)
  if replaced != @work and keeping.entry_for(replaced) is some(entry) {
    replaced.drop_marks()
    shelves.keep(entry, replaced)
  }

  @times_replaced += 1
}

pub fn open_example(example: Example) { replace(it => it = example.work()) }

pub fn receive(parcel: Parcel) { replace(it => it = Work.received_in(parcel)) }

pub fn open_kept(entry: Entry) {
  shelves.read_again()
  drawing = shelves.kept.get(entry) else return
  replace(it => it = copy drawing)
}

fn change_band(make_change: pure fn(edit Band)) {
  change(it => {
    var band = copy it.band
    make_change(edit band)
    it.set_band(band)
  })
}

pub fn twist(count: HalfTwists) { change_band(it => it.half_twists = count) }

pub fn add_stroke(stroke: Stroke) { change(it => it.strokes.push(stroke)) }

pub fn erase(index: Int, joins_last_step: Bool) {
  stroke = copy @work.strokes[index]
  change(it => it.erase(stroke), joins_last_step: joins_last_step)
}

pub type CutOutcome = made | already_slit | puzzle_is_waiting

pub fn cut(line: Line) -> CutOutcome {
  if @work.band.is_slit(line) { return :already_slit }
  change_band(it => { _ = it.cut(line) })

  // A tab that has been asleep may only now have found that there's a puzzle.
  if @is_waiting { :puzzle_is_waiting } else { :made }
}

pub fn mend() { change_band(it => it.cuts.clear()) }

// The guess is for the puzzle that's showing, so this leaves any other alone, and returns false.
pub fn cut_and_see(guess: Answer) -> Bool {
  asked = @work.planned_band()
  before = change(it => if it.planned_band() == asked { it.cut_and_see(guess) })
  before.is_waiting() and not @is_waiting
}

// Takes a blank, uncut strip, and gives it the same twists.
pub fn start_afresh() {
  replace(it => it = Work { band: Band { half_twists: it.band.half_twists } })
}
