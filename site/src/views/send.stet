// The links that carry the work to someone else.
import browser
import icons { Icon }
import widgets/dialog
import ../rules/link { Kind }
import ../rules/sending { Offer }
import ../state/desk

// The clipboard is behind this port so that a test can have it refuse.
pub port Copier {
  write(text: Text) within 1m -> copied | refused
}

pub data BrowserCopier {}

pub BrowserCopier is Copier {
  fn write(self, text: Text) -> Copier.write {
    if await Clipboard.write(text) { :copied } else { :refused }
  }
}

pub view Send(on.close) {
  var address = "{window.origin}/"
  live offers = sending.offers(@address, desk.work)

  // Only the latest link that was copied is still on the clipboard.
  var latest: Copying? = none

  <dialog.Dialog class="send" aria-labelledby="send-title" on.close={on.close()}>
    <h2 id="send-title">"Send"</h2>
    if @offers.is_empty() {
      <p>"This drawing is too large to send in a link. Erase some strokes, and try again."</p>
    }
    for offer in @offers key offer.kind {
      <Link
        offer={offer}
        was_copied={
          if @latest is some(copying) and copying.link == offer.link {
            copying.worked
          } else {
            none
          }
        }
        on.copied={@latest = value}
      />
    }
    <footer><button on.click={on.close()}>"Back to the paper"</button></footer>
  </dialog.Dialog>
}

data Copying { link: Text, worked: Bool }

view Link(offer: Offer, was_copied: Bool?, on.copied: Copying) {
  <div class="offer" role="group" aria-labelledby="label-{offer.kind.name}">
    <label id="label-{offer.kind.name}" for="link-{offer.kind.name}">{offer.kind.label}</label>
    <p class="muted">{purpose(offer.kind)}</p>
    <textarea
      id="link-{offer.kind.name}"
      readonly
      rows="2"
      spellcheck="false"
      value={offer.link}
      on.focus={select_all(event.handle)}
    ></textarea>
    <button
      class="primary"
      on.click={
        text = copy offer.link
        worked = await Copier.write(text) is :copied
        await on.copied(Copying { link: text, worked })
      }
    >
      <Icon name={icons.copy_icon}/>"Copy"
    </button>
    <p role="status" class.danger={was_copied == false}>
      if was_copied == true { "Copied." }
      if was_copied == false { "Copying failed. Select the link, and copy it yourself." }
    </p>
  </div>
}

fn select_all(handle: EventHandle) {
  if browser.event_of(handle)?.target?.as<HTMLTextAreaElement>() is some(field) { field.select() }
}

table purpose(kind: Kind) -> Str {
  :drawing => "It opens with your strokes, twists and cuts."
  :puzzle  => "It opens uncut, and asks what your cuts will make."
}
