// The work that's on the desk, which is saved in the browser and shared by its tabs.
import storage
import ../rules/examples { Example }
import ../rules/saves
import ../rules/work { Work }
import ./history

live slot = storage.slot("twisted-loop", Example.sea.work(), on.outside_change: history.clear())

pub live work = saves.up_to_date(@slot.value)

// Changes the newest work that's saved, and returns it as it was. A tab that has been asleep may
// not be showing that yet. An older save is only written again if it's changed.
pub fn change(make_change: pure fn(edit Work)) -> ignorable Work {
  @slot.change(newest => {
    found = saves.up_to_date(newest)
    var changed = copy found
    make_change(edit changed)
    if changed != found { newest = changed }
    found
  })
}

// If the last save failed, this has another try at it. Any change does that, even an empty one.
pub fn try_again() {
  if @slot.has_failed {
    @slot.change(_ => {})
  }
}
