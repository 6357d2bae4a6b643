// The tools, and the settings of the one that's in hand.
import icons { Icon }
import ../rules/ink { Color, Copies, Nib, Pen }
import ../state/hand { Tool }

pub view Toolbar() {
  <div class="toolbar">
    <div class="segmented tools" role="group" aria-label="Tool">
      <ToolButton tool={:pen}><Icon name={icons.pen_line}/>"Pen"</ToolButton>
      <ToolButton tool={:move}><Icon name={icons.hand}/>"Slide"</ToolButton>
    </div>
    <PenSettings/>
  </div>
}

view ToolButton(tool: Tool, children: view()) {
  <button aria-pressed={hand.tool == tool} on.click={hand.choose(tool)}>children()</button>
}

view PenSettings() {
  <div class="swatches" role="group" aria-label="Ink">
    for color in Color.all {
      <button
        class="plain swatch"
        aria-label={color.label}
        aria-pressed={hand.pen.color == color}
        on.click={hand.set_pen(Pen { ..hand.pen, color })}
      >
        <span style.background-color={color.css}></span>
      </button>
    }
  </div>
  <div class="swatches" role="group" aria-label="Nib">
    for nib in Nib.all {
      <button
        class="plain swatch nib-{nib.name}"
        aria-label={nib.label}
        aria-pressed={hand.pen.nib == nib}
        on.click={hand.set_pen(Pen { ..hand.pen, nib })}
      >
        <span style.background-color={hand.pen.color.css}></span>
      </button>
    }
  </div>
  <div class="copies">
    <label>
      "Copies"
      <select value={hand.pen.copies} on.change={hand.set_pen(Pen { ..hand.pen, copies: value })}>
        for copies in Copies.all { <option value={copies.name}>{copies.label}</option> }
      </select>
    </label>
    <label>
      <input
        type="checkbox"
        checked={hand.pen.flips_copies}
        disabled={hand.pen.copies == :off}
        on.change={hand.set_pen(Pen { ..hand.pen, flips_copies: checked })}
      />
      "Flip every other"
    </label>
  </div>
}
