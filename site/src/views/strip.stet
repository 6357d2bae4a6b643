// The flat strip that people draw on.
import browser
import ../paint/canvas { Extent }
import ../paint/strip
import ../rules/place { Frame }
import ../state/desk
import ../state/hand
import ../state/picture
import ../state/scroll

pub view Strip() {
  var extent = Extent {}

  task repaint {
    restart on @extent, picture.edition, scroll.place

    await next_draw()
    if @extent.height > 0.0 { paint(@extent) }
  }

  <canvas
    id="strip"
    role="img"
    aria-label="The flat strip"
    on.mount={ResizeObserver(_ => @extent = canvas.extent_of(element)).observe(element)}
    on.pointerdown={hand.press(event)}
    on.pointermove={hand.move(event)}
    on.pointerup={hand.lift()}
  ></canvas>
}

fn paint(extent: Extent) {
  brush = canvas.begin(document.element("canvas#strip"), extent)
  frame = Frame { width: extent.width, height: extent.height }
  band = desk.work.band
  strip.look_at(brush, frame, scroll.place)
  laps = strip.laps_in_view(band, frame, scroll.place)
  for lap in laps { strip.paint_lap(brush, lap, picture.whole, picture.ink_only) }
  for lap in laps { strip.paint_tape(brush, band, lap) }
}
