// The work that's on the desk, and every change that can be made to it. Each change is saved in the
// browser at once, and is one step for Undo unless it joins the last.
import storage
import extra/undo
import widgets/toasts
import ../rules/band { Band }
import ../rules/examples { Example }
import ../rules/ink { Stroke }
import ../rules/keeping { Entry }
import ../rules/link { Parcel }
import ../rules/paper { HalfTwists, Line }
import ../rules/puzzle { Answer }
import ../rules/saves
import ../rules/work { Work }

data Kept { last_drawing: Frozen<Work>?, link_changes: Frozen<Work>? }

fn Kept.under(self, entry: Entry) -> Frozen<Work>? {
  match entry {
    :last_drawing => @last_drawing
    :link_changes => @link_changes
  }
}

// Undo puts the kept drawings back too, or else undoing a swap would lose one of the two.
data Version { work: Work, kept: Kept }

var history = undo.History<Version>.new(max_steps: 200)

// Undoing past another tab's change would throw that change away.
live saved = storage.slot("twisted-loop", Example.sea.work(), on.outside_change: @history.clear())

// Each entry has a shelf, for the last work of its kind that something else has replaced.
live drawing_shelf = storage.slot<Work?>(
  "twisted-loop-kept",
  none,
  shows_notice: false,
  on.outside_change: @history.clear(),
)

live link_shelf = storage.slot<Work?>(
  "twisted-loop-kept-link",
  none,
  shows_notice: false,
  on.outside_change: @history.clear(),
)

live kept = Kept {
  last_drawing: @drawing_shelf.value.map(drawing => Frozen.of(saves.up_to_date(drawing))),
  link_changes: @link_shelf.value.map(drawing => Frozen.of(saves.up_to_date(drawing))),
}

// How often something has replaced the work in this tab.
pub var times_replaced = 0

pub live kept_entries = Entry.all.filter(entry => @kept.under(entry) is not none)
pub live work = saves.up_to_date(@saved.value)
pub live half_twists = @work.band.half_twists
pub live is_waiting = @work.is_waiting()
pub live can_undo = @history.can_undo()
pub live can_redo = @history.can_redo()

// Changes the newest work that's saved, and returns it as it was. A tab that has been asleep may
// not be showing that yet. An older save is only written again if it's changed.
fn save(make_change: pure fn(edit Work)) -> ignorable Work {
  @saved.change(newest => {
    found = saves.up_to_date(newest)
    var changed = copy found
    make_change(edit changed)
    if changed != found { newest = changed }
    found
  })
}

fn change(make_change: pure fn(edit Work), joins_last_step: Bool = false) -> ignorable Work {
  before = save(make_change)

  // There's no step to join if another tab's change has just cleared the history.
  is_new_step = not (joins_last_step and @history.can_undo())
  if is_new_step and before != @work { @history.record(Version { work: before, kept: @kept }) }
  before
}

// The new work is saved first, which may be what makes room to keep the old. A puzzle's marks end
// when it's replaced, so they aren't kept.
fn replace(make_change: pure fn(edit Work)) {
  read_shelves_again()
  var replaced = change(make_change)
  if replaced != @work and keeping.entry_for(replaced) is some(entry) {
    replaced.drop_marks()
    keep(entry, replaced)
  }

  @times_replaced += 1
}

fn read_shelves_again() {
  @drawing_shelf.read_again()
  @link_shelf.read_again()
}

fn keep(entry: Entry, drawing: Work) {
  match entry {
    :last_drawing => put_on(@drawing_shelf, drawing)
    :link_changes => put_on(@link_shelf, drawing)
  }
}

// This is the only way onto a shelf.
fn put_on(shelf: storage.slot<Work?>, drawing: Work) {
  earlier = copy shelf.value
  shelf.set(copy drawing)
  if shelf.has_failed {
    shelf.set(earlier)
    toasts.show(
      "This browser has no room to keep your drawing. Undo brings it back, until the page is reloaded.",
      kind: :error,
      duration: 0s,
    )
  } else if @saved.has_failed {
    // In a swap, there may be no room for the larger drawing until it has left the shelf.
    @saved.change(_ => {})
  }
}

pub fn open_example(example: Example) { replace(it => it = example.work()) }

pub fn receive(parcel: Parcel) { replace(it => it = Work.received_in(parcel)) }

pub fn open_kept(entry: Entry) {
  read_shelves_again()
  drawing = @kept.under(entry) else return
  replace(it => it = copy drawing)
}

fn change_band(make_change: pure fn(edit Band)) {
  change(it => {
    var band = copy it.band
    make_change(edit band)
    it.set_band(band)
  })
}

pub fn twist(count: HalfTwists) { change_band(it => it.half_twists = count) }

pub fn add_stroke(stroke: Stroke) { change(it => it.strokes.push(stroke)) }

pub fn erase(index: Int, joins_last_step: Bool) {
  stroke = copy @work.strokes[index]
  change(it => it.erase(stroke), joins_last_step: joins_last_step)
}

pub type CutOutcome = made | already_slit | puzzle_is_waiting

pub fn cut(line: Line) -> CutOutcome {
  if @work.band.is_slit(line) { return :already_slit }
  change_band(it => { _ = it.cut(line) })

  // A tab that has been asleep may only now have found that there's a puzzle.
  if @is_waiting { :puzzle_is_waiting } else { :made }
}

pub fn mend() { change_band(it => it.cuts.clear()) }

// The guess is for the puzzle that's showing, so this leaves any other alone, and returns false.
pub fn cut_and_see(guess: Answer) -> Bool {
  asked = @work.planned_band()
  before = change(it => if it.planned_band() == asked { it.cut_and_see(guess) })
  before.is_waiting() and not @is_waiting
}

// Takes a blank, uncut strip, and gives it the same twists.
pub fn start_afresh() {
  replace(it => it = Work { band: Band { half_twists: it.band.half_twists } })
}

pub fn step_back() {
  var earlier = showing()
  if @history.undo(edit earlier) { go_to(earlier) }
}

pub fn step_forward() {
  var later = showing()
  if @history.redo(edit later) { go_to(later) }
}

fn showing() -> Version {
  read_shelves_again()
  Version { work: @work, kept: @kept }
}

// The history only leads on from the work that's showing, so this leaves any newer work alone.
fn go_to(version: Version) {
  shown = copy @work
  save(newest => if newest == shown { newest = version.work })
  if @work != version.work { return }
  for entry in Entry.all {
    if version.kept.under(entry) is some(drawing) and @kept.under(entry) != drawing {
      keep(entry, drawing)
    }
  }
}
