import browser
import widgets/shortcuts
import widgets/tooltips
import ./views/commands
import ./views/extras { Extras }
import ./views/loops { Loops }
import ./views/model { Model }
import ./views/notices { Notices }
import ./views/puzzle { Puzzle }
import ./views/send { BrowserCopier, Copier }
import ./views/steady
import ./views/strip { Scroller, Strip }
import ./views/toolbar { Hint, Toolbar }
import ./views/twists { TwistPicker }
import ./views/verdict { Verdict }

with Copier = BrowserCopier {}

view Page() {
  var listener = shortcuts.Listener()

  <div
    class="page dark"
    on.keydown={
      if @listener.press(event, commands.all) is some(chosen) { commands.press(chosen, event) }
    }
  >
    <main on.mount={steady.watch(element)}>
      <section class="stage" aria-label="The band">
        <div class="panel">
          <h1>"Drawing on a Twisted Loop"</h1>
          <p class="muted">
            "Draw along a paper band, cut it lengthwise, and see where your picture ends up."
          </p>
          <TwistPicker/>
          <Verdict/>
          <Puzzle/>
        </div>
        <Model/>
        <Extras/>
      </section>
      <section class="bench" aria-label="Drawing">
        <Toolbar/>
        <Hint/>
        <Strip/>
        <Scroller/>
      </section>
      <Loops/>
    </main>
    <Notices/>
    <tooltips.Tooltips/>
  </div>
}
