// The buttons in the corner above the model.
import icons { Icon }
import widgets/menus
import widgets/toasts
import ../rules/examples { Example }
import ../state/desk
import ../state/hand

pub view Extras() {
  <div class="extras">
    <menus.Menu class="ghost small">
      view label() { <Icon name={icons.sparkles}/>"Examples" }
      for example in Example.all {
        <menus.MenuItem on.click={open(example)}>{example.label}</menus.MenuItem>
      }
    </menus.Menu>
  </div>
}

fn open(example: Example) {
  hand.interrupt()
  hand.choose(:scissors)
  desk.replace_with(example.work())
  toasts.show(example.suggestion, duration: 8s)
}
