// The flat strip that people draw on, and the controls that scroll it.
import icons { Icon }
import ../paint/canvas { Brush, Extent }
import ../paint/overview
import ../paint/scissors
import ../paint/strip
import ../rules/paper
import ../rules/place { Frame, Place }
import ../state/cutting
import ../state/desk
import ../state/hand
import ../state/picture
import ../state/scroll
import ./commands
import ./pointers
import ./surface { Surface }

const halves_and_thirds: List<paper.Line> = [4, 6, 8]

var frame = Frame { width: 1.0, height: 1.0 }

pub view Strip() {
  <Surface
    id="strip"
    class="tool-{hand.tool.name}"
    role="img"
    aria-label="The flat strip, showing the {scroll.place.face.name} of the paper"
    shows={(picture.edition, scroll.place, hand.tool, hand.sketch)}
    on.paint={paint_strip(value.brush, value.extent)}
    on.pointerdown={pointers.press(event)}
    on.pointermove={pointers.move(event)}
    on.pointerup={pointers.lift(event)}
    on.pointercancel={pointers.lose(event)}
    on.wheel={turn_wheel(event)}
  />
  <p class="face" role="status">
    if scroll.place.face == :front { "Front" } else { "Back" }
  </p>
}

fn paint_strip(brush: Brush, extent: Extent) {
  @frame = Frame { width: extent.width, height: extent.height }
  strip.enter(brush, @frame)
  strip.paint(brush, @frame, scroll.place, cutting.band, picture.whole, picture.ink_only)
  if cutting.snip is some(snip) and cutting.tip is some(tip) {
    scissors.paint_snip(brush, snip, tip, cutting.scrolled)
  } else if hand.tool == :scissors {
    uncut = halves_and_thirds.filter(line => not cutting.is_slit(line))
    scissors.paint_guides(brush, @frame.ahead(@frame.width), uncut, hand.aimed_line)
    scissors.paint_sketch(brush, hand.sketch)
  }
}

// An upright wheel is left to scroll the page, unless Shift is held.
fn turn_wheel(event: PointerEvent) {
  if not event.shift and event.dx.abs() <= event.dy.abs() { return }
  event.prevent_default()
  pixels = if event.dx.abs() > event.dy.abs() { event.dx } else { event.dy }
  scroll.move(pixels / @frame.scale())
}

pub view Scroller() {
  <div class="scroller">
    <button aria-pressed={scroll.is_rolling} on.click={scroll.toggle_rolling()}>
      <Icon name={if scroll.is_rolling { icons.pause } else { icons.play }}/>
      "Roll"
    </button>
    <Overview/>
    <button on.click={commands.run(:turn_over)}>
      <Icon name={icons.flip_vertical_2}/>
      "Turn over"
    </button>
  </div>
}

// A slider lies unseen over the map, so that it can be dragged or worked by the keyboard.
view Overview() {
  live position = scroll.place.position().to_int_clamped()

  <div class="overview">
    <Surface
      id="overview"
      aria-hidden="true"
      shows={(picture.edition, scroll.place, @frame)}
      on.paint={overview.paint(
        value.brush, value.extent, picture.whole, desk.work.band, @frame, scroll.place,
      )}
    />
    <input
      type="range"
      aria-label="Position along the paper"
      min="0"
      max={2 * paper.length - 40}
      step="40"
      value={@position}
      on.keydown={commands.keep_arrows(event)}
      on.input={
        hand.interrupt()
        scroll.jump_to(Place.at(F64(value)))
      }
    />
  </div>
}
