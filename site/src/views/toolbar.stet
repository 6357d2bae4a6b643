// The tools, and the settings of the one that's in hand.
import icons { Icon }
import widgets/menus
import ../rules/ink { Color, Copies, Nib, Pen }
import ../rules/paper { Line }
import ../state/cutting
import ../state/desk
import ../state/hand { Tool }
import ../state/history
import ../state/scroll
import ./commands

pub view Toolbar() {
  <div class="toolbar">
    <div class="segmented tools" role="group" aria-label="Tool">
      <ToolButton tool={:pen}><Icon name={icons.pen_line}/>"Pen"</ToolButton>
      <ToolButton tool={:eraser}><Icon name={icons.eraser}/>"Eraser"</ToolButton>
      <ToolButton tool={:scissors}><Icon name={icons.scissors}/>"Scissors"</ToolButton>
      <ToolButton tool={:move}><Icon name={icons.hand}/>"Slide"</ToolButton>
    </div>
    if hand.tool == :scissors { <ScissorsSettings/> } else { <PenSettings/> }
    <History/>
  </div>
}

view History() {
  <div class="history">
    <button
      class="ghost icon"
      aria-label="Undo"
      data-tip="Undo"
      disabled={not history.can_undo}
      on.click={commands.run(:undo)}
    >
      <Icon name={icons.undo_2}/>
    </button>
    <button
      class="ghost icon"
      aria-label="Redo"
      data-tip="Redo"
      disabled={not history.can_redo}
      on.click={commands.run(:redo)}
    >
      <Icon name={icons.redo_2}/>
    </button>
    <button class="ghost" on.click={commands.run(:new_paper)}>
      <Icon name={icons.file}/>"New paper"
    </button>
  </div>
}

view ToolButton(tool: Tool, children: view()) {
  <button
    aria-pressed={hand.tool == tool}
    disabled={not hand.can_choose(tool)}
    on.click={hand.choose(tool)}
  >
    children()
  </button>
}

view PenSettings() {
  <div class="swatches" role="group" aria-label="Ink">
    for color in Color.all {
      <button
        class="plain swatch"
        aria-label={color.label}
        aria-pressed={hand.pen.color == color}
        on.click={hand.set_pen(Pen { ..hand.pen, color })}
      >
        <span style.background-color={color.css}></span>
      </button>
    }
  </div>
  <div class="swatches" role="group" aria-label="Nib">
    for nib in Nib.all {
      <button
        class="plain swatch nib-{nib.name}"
        aria-label={nib.label}
        aria-pressed={hand.pen.nib == nib}
        on.click={hand.set_pen(Pen { ..hand.pen, nib })}
      >
        <span style.background-color={hand.pen.color.css}></span>
      </button>
    }
  </div>
  <div class="copies">
    <label>
      "Copies"
      <select
        value={hand.pen.copies}
        on.keydown={commands.keep_arrows(event)}
        on.change={hand.set_pen(Pen { ..hand.pen, copies: value })}
      >
        for copies in Copies.all { <option value={copies.name}>{copies.label}</option> }
      </select>
    </label>
    <label>
      <input
        type="checkbox"
        checked={hand.pen.flips_copies}
        disabled={hand.pen.copies == :off}
        on.change={hand.set_pen(Pen { ..hand.pen, flips_copies: checked })}
      />
      "Flip every other"
    </label>
  </div>
}

fn cut(line: Line) {
  hand.interrupt()
  cutting.cut(scroll.place.face, line)
}

// These make the same cuts as a stroke does, without needing a pointer.
view ScissorsSettings() {
  <div class="cuts">
    <button on.click={cut(6)}>"Cut down the middle"</button>
    <button on.click={cut(4)}>"Cut at a third"</button>
    <menus.Menu>
      view label() { "Cut elsewhere" <Icon name={icons.chevron_down}/> }
      for line in 1..paper.row_count {
        <menus.MenuItem disabled={cutting.is_slit(line)} on.click={cut(line)}>
          "{paper.fraction(line)} of the way down"
        </menus.MenuItem>
      }
    </menus.Menu>
    <button class="ghost" disabled={desk.work.band.cuts.is_empty()} on.click={desk.mend()}>
      "Mend all cuts"
    </button>
  </div>
}

// Says how to use the tool that's in hand, or what the scissors are doing.
pub view Hint() {
  <p class="hint">
    <span role="status">
      if cutting.snip is some(snip) {
        if snip.laps_done() < 1.0 {
          "Cutting…"
        } else {
          "One lap done, and the scissors have missed their start. Round again…"
        }
      } else if hand.tool == :scissors and cutting.latest_laps is some(laps) {
        "The cut met its own start after {laps.with_noun("lap", "laps")}. Drag along the strip to cut again."
      } else {
        {advice(hand.tool)}
      }
    </span>
    if cutting.snip is not none {
      <button class="link" on.click={cutting.skip()}>"Skip"</button>
    }
  </p>
}

table advice(tool: Tool) -> Str {
  :pen      => "Draw on the strip. Or press Roll and hold the pen still, to see where one long line goes."
  :eraser   => "Rub across a stroke to take it away, along with its copies."
  :scissors => "Drag along the strip, or tap a line that you drew, and it will straighten into a cut. Guess first: how many loops?"
  :move     => "Drag the strip to slide it along."
}
