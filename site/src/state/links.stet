// Opens the link that's in the page's address.
import router
import widgets/toasts
import ../rules/link
import ./desk
import ./hand

// The one place on the page that the page itself links to.
pub const loops_anchor = "loops"

// Any other fragment counts as a link, since damage may have taken its beginning.
task open_link {
  restart on router.fragment()

  fragment = router.fragment()
  if fragment.is_empty() or fragment == loops_anchor { return }

  // Otherwise a reload or Back would open it again, over any later changes.
  router.replace("/")
  if link.read(fragment) is some(parcel) {
    report_damage.stop()
    hand.interrupt()
    desk.receive(parcel)
    if desk.is_waiting { Window.focus("puzzle") }
  } else {
    report_damage()
  }
}

// The notice stays until it's dismissed, or another link is opened.
action report_damage() {
  restart if running

  _ = await toasts.show_with_button(
    "This link is damaged. Ask for it again.",
    "OK",
    kind: :error,
    duration: 0s,
  )
}
