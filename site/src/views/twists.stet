import ../rules/paper
import ../state/desk
import ../state/hand

pub view TwistPicker() {
  <div class="twists">
    <h2 id="twists-title">"Half twists"</h2>
    <div class="segmented" role="group" aria-labelledby="twists-title">
      for count in 0..=paper.most_half_twists {
        <button
          aria-label={count.with_noun("half twist", "half twists")}
          aria-pressed={count == desk.half_twists}
          disabled={desk.is_waiting}
          on.click={
            hand.interrupt()
            desk.twist(count)
          }
        >
          "{count}"
        </button>
      }
    </div>
  </div>
}
