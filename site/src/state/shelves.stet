// The kept drawings. Each entry of the Examples menu has a shelf in the browser, for the last work
// of its kind that something else has replaced.
import storage
import widgets/toasts
import ../rules/keeping { Entry }
import ../rules/saves
import ../rules/work { Work }
import ./history
import ./saving

// One helper could make both slots, but `stet check` would then no longer guard their keys, and a
// changed key would lose everyone's kept drawing.
live drawing_shelf = storage.slot<Work?>(
  "twisted-loop-kept",
  none,
  shows_notice: false,
  on.outside_change: history.clear(),
)

live link_shelf = storage.slot<Work?>(
  "twisted-loop-kept-link",
  none,
  shows_notice: false,
  on.outside_change: history.clear(),
)

// A slot can't be put in a list or returned, so these two choose one for an entry.
fn stored(entry: Entry) -> Work? {
  match entry {
    :last_drawing => @drawing_shelf.value
    :link_changes => @link_shelf.value
  }
}

fn tend(entry: Entry, chore: Chore) {
  match entry {
    :last_drawing => chore.do_on(@drawing_shelf)
    :link_changes => chore.do_on(@link_shelf)
  }
}

type Chore = read_again | put(Work)

fn Chore.do_on(self, shelf: storage.slot<Work?>) {
  match self {
    :read_again => shelf.read_again()
    :put(drawing) => put_on(shelf, drawing)
  }
}

// This leaves out an entry whose shelf is empty.
pub type Kept = Map<Entry, Frozen<Work>>

pub live kept = gather()

fn gather() -> Kept {
  var found: Kept = Map()
  for entry in Entry.all {
    if stored(entry) is some(drawing) { found[entry] = Frozen.of(saves.up_to_date(drawing)) }
  }

  found
}

// A tab that has been asleep may have missed what another has kept.
pub fn read_again() {
  for entry in Entry.all { tend(entry, :read_again) }
}

pub fn keep(entry: Entry, drawing: Work) { tend(entry, :put(drawing)) }

fn put_on(shelf: storage.slot<Work?>, drawing: Work) {
  earlier = copy shelf.value
  shelf.set(copy drawing)
  if shelf.has_failed {
    shelf.set(earlier)
    toasts.show(
      "This browser has no room to keep your drawing. Undo brings it back, until the page is reloaded.",
      kind: :error,
      duration: 0s,
    )
  } else {
    // In a swap, there may be no room to save the larger drawing until it has left the shelf.
    saving.try_again()
  }
}
