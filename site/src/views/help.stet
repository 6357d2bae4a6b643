import widgets/dialog
import widgets/shortcuts
import ./commands

pub view Help(on.close) {
  <dialog.Dialog class="help" aria-labelledby="help-title" on.close={on.close()}>
    // The focus starts here, or a phone would open the help scrolled past its first steps.
    <h2 id="help-title" tabindex="-1" autofocus>"How it works"</h2>
    <ol>
      <li>
        <strong>"Twist. "</strong>
        "Choose how many half twists go in before the ends are taped. You can change your mind later, and the same strokes and cuts are made again on the new band."
      </li>
      <li>
        <strong>"Draw. "</strong>
        "The flat strip is the band's surface, unrolled. Ink that looks faint is on the other face, showing through. Copies go on along the surface until they come round again, so on a two-sided band they stay on one side."
      </li>
      <li>
        <strong>"Cut. "</strong>
        "A lengthwise stroke of the scissors is straightened to the nearest twelfth of the width, and goes on until it meets its own start."
      </li>
      <li>
        <strong>"Look. "</strong>
        "Each loop gets a color, and a second side gets a deeper shade. If you don't believe it, print the strip and try. Once there's a cut, it's printed in the same colors, with a key to the loops that you should get."
      </li>
      <li>
        <strong>"Send. "</strong>
        "Send gives a link that carries your strokes, twists and cuts, and nothing is stored on a server. If a link replaces a drawing of your own, that's in Examples, as My last drawing. Work that began as a link never pushes it out. If you change a link's strokes, that work is kept apart when it's replaced, as My changes to a link. Only one of each is kept."
      </li>
      <li>
        <strong>"Guess. "</strong>
        "Once there's a cut, you can send a puzzle. It opens uncut, with dashes where the cuts will go, and asks how many loops they'll make. You can draw on it to think it through, but not twist or cut it, until you answer and press Cut and see."
      </li>
    </ol>
    <details><summary>"Keys"</summary><shortcuts.Sheet commands={commands.all}/></details>
    <footer><button class="primary" on.click={on.close()}>"Back to the paper"</button></footer>
  </dialog.Dialog>
}
