// Work that an older page saved is brought up to date as it comes out of storage, so that nothing
// else needs to know of it.
import ./work { Work }

// Older saves don't say whether they began as a link, but a link's ink or a puzzle shows it.
pub fn up_to_date(take saved: Work) -> Work {
  claim result == Work { ..saved, is_from_link: result.is_from_link }
  claim result.is_from_link
    == (saved.is_from_link
      or saved.received.size + saved.cuts_to_come.size > 0
      or saved.guess is not none)

  shows_a_link = not saved.received.is_empty() or saved.is_waiting() or saved.guess is not none
  Work { ..saved, is_from_link: saved.is_from_link or shows_a_link }
}
