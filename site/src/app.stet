import ./views/strip { Scroller, Strip }
import ./views/toolbar { Toolbar }
import ./views/twists { TwistPicker }

view Page() {
  <div class="page dark">
    <header>
      <h1>"Drawing on a Twisted Loop"</h1>
    </header>
    <main>
      <TwistPicker/>
      <section class="bench" aria-label="Drawing">
        <Toolbar/>
        <Strip/>
        <Scroller/>
      </section>
    </main>
  </div>
}
