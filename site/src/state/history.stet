// Undo and Redo.
import extra/undo
import ../rules/work { Work }
import ./saving
import ./shelves { Kept }

// Undo puts the kept drawings back too, or else undoing a swap would lose one of the two.
data Version { work: Work, kept: Kept }

var steps = undo.History<Version>.new(max_steps: 200)

pub live can_undo = @steps.can_undo()
pub live can_redo = @steps.can_redo()

// Makes a step back to `before`, and to the drawings that are kept now.
pub fn record(before: Work) { @steps.record(Version { work: before, kept: shelves.kept }) }

// Call this when another tab has saved anything, since undoing past that would throw it away.
pub fn clear() { @steps.clear() }

pub fn step_back() {
  var earlier = showing()
  if @steps.undo(edit earlier) { go_to(earlier) }
}

pub fn step_forward() {
  var later = showing()
  if @steps.redo(edit later) { go_to(later) }
}

fn showing() -> Version {
  shelves.read_again()
  Version { work: saving.work, kept: shelves.kept }
}

// The history only leads on from the work that's showing, so this leaves any newer work alone.
fn go_to(version: Version) {
  shown = copy saving.work
  saving.change(newest => if newest == shown { newest = version.work })
  if saving.work != version.work { return }
  for entry, drawing in version.kept {
    if shelves.kept.get(entry) != drawing { shelves.keep(entry, drawing) }
  }
}
