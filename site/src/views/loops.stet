// Each loop by itself, with the part of the drawing that it carries.
import icons { Icon }
import ../model/camera { Angle, Camera }
import ../model/ribbons
import ../model/tiles
import ../paint/model
import ../paint/sides
import ../rules/pieces { Piece, Side }
import ../rules/shares { Share }
import ../rules/tints { Tint }
import ../rules/words
import ../state/cutting
import ../state/links
import ../state/picture
import ../state/tally
import ./commands
import ./surface { Easel, Surface }

pub view Loops() {
  var is_close = false
  live loops = pieces.pieces(cutting.band)

  // Every side is drawn to the same scale, at which the longest just fits.
  live longest = @loops.flat_map(piece => piece.sides().map(sides.length)).max() else 1.0

  <section
    id={links.loops_anchor}
    class="loops"
    class.close={@is_close}
    aria-labelledby="loops-title"
  >
    <header>
      <hgroup>
        <h2 id="loops-title">"Where your picture ends up"</h2>
        <p>"Each side of each loop is unrolled here, as an ant would see it on one trip round."</p>
      </hgroup>
      <button aria-pressed={@is_close} on.click={@is_close = not @is_close}>
        <Icon name={icons.zoom_in}/>
        "Look closer"
      </button>
    </header>
    for index, piece in @loops key index {
      <Loop
        piece={piece}
        tint={tints.tint_of(cutting.band, index)}
        share={tally.ink.get(index)}
        longest={@longest}
      />
    }
  </section>
}

view Loop(piece: Piece, tint: Tint, share: Share?, longest: F64) {
  live name = words.loop_name(tint)

  <article class="loop {tint.name}">
    <Portrait piece={piece} name={@name}/>
    <div class="about">
      <h3 style.color={tint.first_side}>{@name}</h3>
      <ul class="facts">
        <li>{words.sides(piece)}</li>
        <li>{words.form(piece)}</li>
        if tint != :plain { <li>{words.size(piece)}</li> }
        if share is some(part) { <li>{words.ink(part)}</li> }
      </ul>
    </div>
    <div class="sides" on.keydown={commands.keep_arrows(event)}>
      for number, side in piece.sides() key number {
        <figure>
          <figcaption>{words.side_name(piece, number)}</figcaption>
          <Unrolled
            side={side}
            label="{@name}: {words.side_name(piece, number)}"
            longest={longest}
          />
        </figure>
      }
    </div>
  </article>
}

view Portrait(piece: Piece, name: Str) {
  <Surface
    class="portrait"
    role="img"
    aria-label="{name}, by itself"
    shows={(piece, picture.settled_edition)}
    on.paint={paint_portrait(value, piece)}
  />
}

fn paint_portrait(easel: Easel, piece: Piece) {
  shown = ribbons.alone(piece)

  // A knot is easiest to follow from above.
  angle = Angle { pitch: if piece.own_half_twists() is none { 1.2 } else { 0.7 } }
  camera = Camera(shown, angle, easel.extent.width, easel.extent.height)
  model.paint(easel.brush, easel.extent, picture.whole, tiles.tiles(shown, camera))
}

view Unrolled(side: Side, label: Str, longest: F64) {
  <Surface
    role="img"
    aria-label={label}
    style.width="{100.0 * sides.length(side) / longest}%"
    style.aspect-ratio="{sides.length(side) / sides.height(side)}"
    shows={(copy side, picture.settled_edition)}
    on.paint={sides.paint(value.brush, value.extent, picture.whole, side)}
  />
}
