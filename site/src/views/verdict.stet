// Says in a few words what the paper has become.
import ../rules/pieces
import ../rules/tints
import ../rules/words
import ../state/cutting
import ../state/links

pub view Verdict() {
  <div class="verdict" role="status">
    <p class="headline">{words.headline(cutting.band)}</p>
    <p>{words.explanation(cutting.band)}</p>
    if not cutting.band.cuts.is_empty() {
      <ul class="chips">
        for index, piece in pieces.pieces(cutting.band) key index {
          tint = tints.tint_of(cutting.band, index)
          <li style.background-color={tint.first_side}>
            <span class="sr-only">"{tint.label}: "</span>
            {words.sides(piece)}
          </li>
        }
      </ul>
      <a href="#{links.loops_anchor}">"See where your picture ends up ↓"</a>
    }
  </div>
}
