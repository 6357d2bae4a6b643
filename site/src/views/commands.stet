// What the keys do, along with the buttons that do the same.
import widgets/shortcuts { Command }
import ../state/desk
import ../state/hand { Tool }
import ../state/history
import ../state/scroll

// How far an arrow key slides the strip, in units of paper.
const nudge = 240.0

pub type Action = take_up(Tool) | slide(F64) | roll | turn_over | undo | redo | new_paper | stop

pub const all: List<Command<Action>> = [
  Command { id: :take_up(:pen), label: "Pen", keys: "p" },
  Command { id: :take_up(:eraser), label: "Eraser", keys: "e" },
  Command { id: :take_up(:scissors), label: "Scissors", keys: "s" },
  Command { id: :take_up(:move), label: "Slide", keys: "h" },
  Command { id: :slide(-nudge), label: "Slide back", keys: "left" },
  Command { id: :slide(nudge), label: "Slide on", keys: "right" },
  Command { id: :roll, label: "Roll", keys: "r" },
  Command { id: :turn_over, label: "Turn over", keys: "t" },
  Command { id: :undo, label: "Undo", keys: "mod+z" },
  Command { id: :redo, label: "Redo", keys: "mod+shift+z" },
  Command { id: :new_paper, label: "New paper" },
  Command { id: :stop, label: "Drop a stroke, or skip to the end of a cut", keys: "escape" },
]

// A key that's held down acts once, unless it takes a step that someone may want many of.
pub fn press(chosen: Action, event: KeyEvent) {
  if not event.repeat or chosen is :slide(_) | :undo | :redo { run(chosen) }
}

pub fn run(chosen: Action) {
  if chosen == :stop { hand.cancel() }

  // The paper can move under a pen that's down, but anything else takes the pen off it.
  if chosen is not :slide(_) | :roll { hand.interrupt() }
  match chosen {
    :take_up(tool) => hand.choose(tool)
    :slide(distance) => scroll.move(distance)
    :roll => scroll.toggle_rolling()
    :turn_over => scroll.turn_over()
    :undo => history.step_back()
    :redo => history.step_forward()
    :new_paper => desk.start_afresh()
    :stop => {}
  }
}

// A slider, a list or anything that scrolls calls this, so that its arrow keys don't slide the
// strip instead.
pub fn keep_arrows(event: KeyEvent) {
  if event.key is "ArrowLeft" | "ArrowRight" { event.stop_propagation() }
}
