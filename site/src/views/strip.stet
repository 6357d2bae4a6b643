// The flat strip that people draw on, and the controls that scroll it.
import browser
import icons { Icon }
import ../paint/canvas { Extent }
import ../paint/overview
import ../paint/scissors
import ../paint/strip
import ../rules/paper
import ../rules/place { Frame, Place }
import ../state/cutting
import ../state/desk
import ../state/hand
import ../state/picture
import ../state/scroll

const halves_and_thirds: List<paper.Line> = [4, 6, 8]

var extent = Extent {}
live frame = Frame { width: @extent.width, height: @extent.height }

pub view Strip() {
  task repaint {
    restart on @extent, picture.edition, scroll.place, hand.tool, hand.sketch

    await next_draw()
    if @extent.height > 0.0 { paint_strip() }
  }

  <canvas
    id="strip"
    class="tool-{hand.tool.name}"
    role="img"
    aria-label="The flat strip, showing the {scroll.place.face.name} of the paper"
    on.mount={ResizeObserver(_ => @extent = canvas.extent_of(element)).observe(element)}
    on.pointerdown={hand.press(event)}
    on.pointermove={hand.move(event)}
    on.pointerup={hand.lift(event)}
    on.pointercancel={hand.lose(event)}
    on.wheel={turn_wheel(event)}
  ></canvas>
}

fn paint_strip() {
  brush = canvas.begin(document.element("canvas#strip"), @extent)
  strip.enter(brush, @frame)
  strip.paint(brush, @frame, scroll.place, cutting.band, picture.whole, picture.ink_only)
  if cutting.snip is some(snip) and cutting.tip is some(tip) {
    scissors.paint_snip(brush, snip, tip, cutting.scrolled)
  } else if hand.tool == :scissors {
    uncut = halves_and_thirds.filter(line => not cutting.is_slit(line))
    scissors.paint_guides(brush, @frame.ahead(@frame.width), uncut, hand.aimed_line)
    scissors.paint_sketch(brush, hand.sketch)
  }
}

// An upright wheel is left to scroll the page, unless Shift is held.
fn turn_wheel(event: PointerEvent) {
  if not event.shift and event.dx.abs() <= event.dy.abs() { return }
  event.prevent_default()
  pixels = if event.dx.abs() > event.dy.abs() { event.dx } else { event.dy }
  scroll.move(pixels / Frame { width: event.width, height: event.height }.scale())
}

pub view Scroller() {
  <div class="scroller">
    <button aria-pressed={scroll.is_rolling} on.click={scroll.toggle_rolling()}>
      <Icon name={if scroll.is_rolling { icons.pause } else { icons.play }}/>
      "Roll"
    </button>
    <Overview/>
    <button
      on.click={
        hand.interrupt()
        scroll.turn_over()
      }
    >
      <Icon name={icons.flip_vertical_2}/>
      "Turn over"
    </button>
  </div>
}

// A slider lies unseen over the map, so that it can be dragged or worked by the keyboard.
view Overview() {
  var size = Extent {}
  live position = scroll.place.position().to_int_clamped()

  task repaint {
    restart on @size, @frame, picture.edition, scroll.place

    await next_draw()
    if @frame.height == 0.0 { return }
    brush = canvas.begin(document.element("canvas#overview"), @size)
    overview.paint(brush, @size, picture.whole, desk.work.band, @frame, scroll.place)
  }

  <div class="overview">
    <canvas
      id="overview"
      aria-hidden="true"
      on.mount={ResizeObserver(_ => @size = canvas.extent_of(element)).observe(element)}
    ></canvas>
    <input
      type="range"
      aria-label="Position along the paper"
      min="0"
      max={2 * paper.length - 40}
      step="40"
      value={@position}
      on.input={
        hand.interrupt()
        scroll.jump_to(Place.at(F64(value)))
      }
    />
  </div>
}
