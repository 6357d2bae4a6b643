// The buttons in the corner above the model.
import browser
import icons { Icon }
import widgets/menus
import widgets/toasts
import ../paint/printout
import ../rules/examples { Example }
import ../rules/keeping { Entry }
import ../rules/printout as wording
import ../state/desk
import ../state/hand
import ../state/picture
import ../state/shelves
import ./help { Help }
import ./send { Send }

pub view Extras() {
  var shows_send = false
  var shows_help = false

  <div class="extras">
    <div class="pair">
      <menus.Menu class="ghost small">
        view label() { <Icon name={icons.sparkles}/>"Examples" }
        for example in Example.all {
          <menus.MenuItem on.click={open(example)}>{example.label}</menus.MenuItem>
        }
        for entry in shelves.kept.keys() {
          <menus.MenuItem on.click={open_kept(entry)}>{entry.label}</menus.MenuItem>
        }
      </menus.Menu>
      <button class="ghost small" on.click={@shows_send = true}>
        <Icon name={icons.send}/>"Send"
      </button>
    </div>
    <button class="ghost small" on.click={await download_printout()}>
      <Icon name={icons.printer}/>"Strip to print"
    </button>
    <button class="ghost small" on.click={@shows_help = true}>
      <Icon name={icons.info}/>"How it works"
    </button>
  </div>
  if @shows_send { <Send on.close={@shows_send = false}/> }
  if @shows_help { <Help on.close={@shows_help = false}/> }
}

fn open(example: Example) {
  hand.interrupt()
  desk.open_example(example)
  hand.choose(:scissors)
  toasts.show(example.suggestion, duration: 8s)
}

fn open_kept(entry: Entry) {
  hand.interrupt()
  desk.open_kept(entry)
}

fn download_printout() {
  loop {
    await until not picture.is_ink_gone

    // The work may change while the picture is being made, and the ink may turn out to have gone.
    name = wording.file_name(desk.work)
    made = await printout.paint(desk.work, picture.ink_only).blob("image/png")
    if picture.is_ink_gone { continue }
    if made is some(image) {
      Files.download(File([image], name))
    } else {
      toasts.show("This browser couldn't make the picture.", kind: :error)
    }

    return
  }
}
