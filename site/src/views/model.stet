// The model of the band, which turns by itself or by hand.
import icons { Icon }
import extra/gestures
import ../model/camera { Camera }
import ../model/ribbons
import ../model/tiles
import ../paint/canvas { Brush, Extent }
import ../paint/model
import ../paint/scissors
import ../rules/lanes
import ../rules/paper
import ../rules/place { Tip }
import ../state/cutting
import ../state/desk
import ../state/hand
import ../state/picture
import ../state/scroll
import ../state/stage
import ./commands
import ./surface { Surface }

const radians_a_pixel = 0.008

pub view Model() {
  var pointers = gestures.Pointers.new()

  <div class="model">
    <Surface
      id="model"
      role="img"
      tabindex="0"
      aria-label="A model of the band. Drag it or use the arrow keys to turn it."
      shows={(picture.edition, stage.hold, stage.angle, hand.tip)}
      on.paint={paint(value.brush, value.extent)}
      on.pointerdown={@pointers.press(event)}
      on.pointermove={if @pointers.move(event) is some(motion) { follow(motion) }}
      on.pointerup={@pointers.lift(event)}
      on.pointercancel={@pointers.cancel(event)}
      on.keydown={
        if gestures.key(event, 400.0, 400.0) is some(motion) {
          event.prevent_default()
          event.stop_propagation()
          follow(motion)
        }
      }
    />
    <div class="model-controls">
      if not cutting.band.cuts.is_empty() {
        <label>
          "Pull apart"
          <input
            type="range"
            min="0"
            max="100"
            value={stage.spread_percent}
            on.keydown={commands.keep_arrows(event)}
            on.input={stage.spread_by(value)}
          />
        </label>
      }
      <button class="ghost small" on.click={stage.toggle_turning()}>
        <Icon name={if stage.is_turning { icons.pause } else { icons.rotate_3d }}/>
        if stage.is_turning { "Hold still" } else { "Keep turning" }
      </button>
    </div>
  </div>
}

fn follow(motion: gestures.Motion) {
  stage.turn(motion.dx * radians_a_pixel, motion.dy * radians_a_pixel)
}

fn paint(brush: Brush, extent: Extent) {
  shown = ribbons.whole_band(cutting.band, stage.hold)
  camera = Camera(shown, stage.angle, extent.width, extent.height)
  model.paint(brush, extent, picture.whole, tiles.tiles(shown, camera))
  if hand.tip is some(tip) { mark(brush, camera, tip) }
}

fn mark(brush: Brush, camera: Camera, tip: Tip) {
  if not (0.0 <= tip.down <= F64(paper.width)) { return }
  spot = scroll.place.moved(desk.half_twists, tip.ahead)
  down = if spot.face == :front { tip.down } else { F64(paper.width) - tip.down }
  row = (down / tiles.tile_height).to_int_clamped(0, paper.row_count - 1)
  ribbon = ribbons.held(lanes.lane_at(cutting.band, row), stage.hold)
  pixel = camera.see(ribbon.point(spot.along, down))
  color = if hand.wet_ink is some(stroke) { stroke.pen.color.css } else { scissors.handle_color }
  model.paint_marker(brush, pixel.x, pixel.y, color)
}
