// Keeps each loop's share of the ink up to date with the work.
import ../rules/coverage { Coverage }
import ../rules/drawing { Drawing }
import ../rules/shares { Share }
import ./cutting
import ./desk

// A large drawing is measured this many strokes at a time, so that it doesn't hold up the pointer.
const strokes_at_once = 20

// This is kept so that a new stroke doesn't mean measuring all the others again.
var covered = Coverage(desk.half_twists)

// There are none until the paper has been cut, and all of its ink has been measured.
pub var ink: List<Share> = []

task measure {
  restart on desk.work, cutting.band

  @ink = []
  if cutting.band.cuts.is_empty() { return }
  shown = Drawing { band: cutting.band, strokes: desk.work.strokes }
  while not @covered.catch_up(shown, strokes_at_once) { await sleep(1ms) }
  @ink = shares.shares(shown, edit @covered)
}
