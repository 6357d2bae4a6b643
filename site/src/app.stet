import ./views/strip { Strip }
import ./views/twists { TwistPicker }

view Page() {
  <div class="page dark">
    <header>
      <h1>"Drawing on a Twisted Loop"</h1>
    </header>
    <main>
      <TwistPicker/>
      <section class="bench" aria-label="Drawing">
        <Strip/>
      </section>
    </main>
  </div>
}
