import widgets/dialog
import widgets/shortcuts
import ./commands

pub view Help(on.close) {
  <dialog.Dialog class="help" aria-labelledby="help-title" on.close={on.close()}>
    <h2 id="help-title">"How it works"</h2>
    <ol>
      <li>
        <strong>"Twist. "</strong>
        "Choose how many half twists go in before the ends are taped. You can change your mind later, and the same strokes and cuts are made again on the new band."
      </li>
      <li>
        <strong>"Draw. "</strong>
        "The flat strip is the band's surface, unrolled. Ink that looks faint is on the other face, showing through. Copies go on along the surface until they come round again, so on a two-sided band they stay on one side."
      </li>
      <li>
        <strong>"Cut. "</strong>
        "A lengthwise stroke of the scissors is straightened to the nearest twelfth of the width, and goes on until it meets its own start."
      </li>
      <li>
        <strong>"Look. "</strong>
        "Each loop gets a color, and a second side gets a deeper shade. If you don't believe it, print the strip and try."
      </li>
    </ol>
    <details><summary>"Keys"</summary><shortcuts.Sheet commands={commands.all}/></details>
    <footer><button class="primary" on.click={on.close()}>"Back to the paper"</button></footer>
  </dialog.Dialog>
}
