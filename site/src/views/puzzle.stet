// A puzzle's questions, and then its marks.
import icons { Icon }
import ../rules/puzzle { Answer }
import ../rules/words
import ../state/cutting
import ../state/desk
import ../state/hand
import ./commands

pub view Puzzle() {
  if desk.is_waiting or desk.work.guess is not none {
    <section id="puzzle" class="puzzle" aria-label="Puzzle" tabindex="-1">
      if desk.is_waiting {
        <Questions key={(desk.times_replaced, desk.work.planned_band())}/>
      }
      <div role="status">
        if cutting.snip is not none {
          <p class="muted">"Watch the scissors…"</p>
        } else if desk.work.guess is some(guess) {
          right = puzzle.right_answer(desk.work.band)
          <dl class="marks">
            <Mark label="Loops" guessed={guess.loops} right={right.loops}/>
            <Mark label="With one side" guessed={guess.one_sided} right={right.one_sided}/>
          </dl>
        }
      </div>
    </section>
  }
}

view Questions() {
  var loops: Int? = none
  var one_sided: Int? = none

  live guess: Answer? = if @loops is some(loops) and @one_sided is some(one_sided) {
    Answer { loops, one_sided }
  } else {
    none
  }

  // A second answer that's now too large is asked for again.
  fn answer_loops(count: Int?) {
    @loops = count
    if count is some(most) and @one_sided is some(given) and given > most { @one_sided = none }
  }

  <form
    on.submit={if @guess is some(guess) { cut_and_see(guess) }}
    on.keydown={commands.keep_arrows(event)}
  >
    <p id="dashes" class="sr-only">{words.dashes(desk.work.planned_band())}</p>
    <Question least={1} most={puzzle.most_loops} given={@loops} on.answer={answer_loops(value)}>
      "How many loops will there be?"
    </Question>
    <Question
      least={0}
      most={@loops else puzzle.most_loops}
      given={@one_sided}
      on.answer={@one_sided = value}
    >
      "How many will have just one side?"
    </Question>
    <div class="go">
      <small>"It will be cut along the dashes."</small>
      <button class="primary" disabled={@guess is none}>
        <Icon name={icons.scissors}/>"Cut and see"
      </button>
    </div>
  </form>
}

view Question(least: Int, most: Int, given: Int?, on.answer: Int?, children: view()) {
  <label>
    <span>children()</span>
    <select aria-describedby="dashes" value={given} on.change={on.answer(value)}>
      <option value=""></option>
      for count in least..=most { <option value="{count}">"{count}"</option> }
    </select>
  </label>
}

fn cut_and_see(guess: Answer) {
  hand.interrupt()
  cutting.cut_and_see(guess)

  // The button that had the focus has gone.
  Window.focus("puzzle")
}

view Mark(label: Str, guessed: Int, right: Int) {
  <dt>{label}</dt>
  <dd class.right={guessed == right}>{puzzle.mark(guessed, right)}</dd>
}
