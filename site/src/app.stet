import widgets/toasts
import ./views/model { Model }
import ./views/strip { Scroller, Strip }
import ./views/toolbar { Hint, Toolbar }
import ./views/twists { TwistPicker }

view Page() {
  <div class="page dark">
    <main>
      <section class="stage" aria-label="The band">
        <div class="panel">
          <h1>"Drawing on a Twisted Loop"</h1>
          <TwistPicker/>
        </div>
        <Model/>
      </section>
      <section class="bench" aria-label="Drawing">
        <Toolbar/>
        <Hint/>
        <Strip/>
        <Scroller/>
      </section>
    </main>
    <toasts.ToastList/>
  </div>
}
