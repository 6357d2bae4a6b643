import json { Json }
import ./band { Band }
import ./drawing { Drawing }
import ./ink { Stroke }
import ./link { Parcel }
import ./paper { Line }
import ./puzzle { Answer }

// Everything that someone has made. The loops aren't stored, since they follow from the band.
pub data Work {
  band: Band = Band {},
  strokes: List<Stroke> = [],
  // Whether the work began as a link, and the strokes that came in that.
  is_from_link: Bool = false,
  received: List<Stroke> = [],
  // A waiting puzzle's cuts are held back here, in the order that the sender made them. Its band is
  // uncut, so nothing that's worked out from that can give the answer away.
  cuts_to_come: List<Line> = [],
  // The answer that was given to a puzzle, for as long as it's marked.
  guess: Answer? = none,
} where cuts_to_come.is_empty() or (band.cuts.is_empty() and guess is none)

pub Work is Json

pub fn Work.is_waiting(self) -> Bool { not @cuts_to_come.is_empty() }

// The band with any cuts that a puzzle is holding back.
pub fn Work.planned_band(self) -> Band {
  if @is_waiting() { Band { ..@band, cuts: @cuts_to_come } } else { @band }
}

// The work that a link opens.
pub fn Work.received_in(parcel: Parcel) -> Work {
  claim result.strokes == parcel.drawing.strokes and result.planned_band() == parcel.drawing.band
  claim result.guess is none and result.is_from_link
  claim if parcel.kind == :puzzle { result.band.cuts.is_empty() } else { not result.is_waiting() }

  Drawing { band, strokes } = parcel.drawing
  match parcel.kind {
    :drawing => Work { band, strokes, is_from_link: true, received: strokes }
    :puzzle => Work {
      band: Band { ..band, cuts: [] },
      strokes,
      is_from_link: true,
      received: strokes,
      cuts_to_come: band.cuts,
    }
  }
}

// Twisting, cutting and mending all go through here, and do nothing to a waiting puzzle.
pub fn Work.set_band(edit self, band: Band) {
  claim @strokes == old @strokes and @received == old @received
  claim @cuts_to_come == old @cuts_to_come and @is_from_link == old @is_from_link
  claim @band == if @is_waiting() { old @band } else { band }

  // The marks go just when the twists or the cuts change.
  claim @guess == if @band == old @band { old @guess } else { none }

  if @is_waiting() or band == @band { return }
  @band = band
  @drop_marks()
}

pub fn Work.drop_marks(edit self) {
  claim self == Work { ..old self, guess: none }

  @guess = none
}

pub fn Work.cut_and_see(edit self, guess: Answer) {
  claim @strokes == old @strokes and @received == old @received
  claim @band == (old self).planned_band() and not @is_waiting()
  claim @guess == if (old self).is_waiting() { guess } else { old @guess }
  claim @is_from_link == old @is_from_link

  if @is_waiting() {
    self = Work { ..self, band: @planned_band(), cuts_to_come: [], guess }
  }
}

// If the same stroke was drawn twice, this takes the upper one.
pub fn Work.erase(edit self, stroke: Stroke) {
  // That one stroke goes, if it's there, and nothing else changes.
  spec before = old @strokes
  claim self == Work { ..old self, strokes: @strokes }
  claim if before.has(stroke) {
    any at in 0..before.size {
      before[at] == stroke and @strokes == before[..at] + before[at + 1..]
    }
  } else {
    @strokes == before
  }

  if @strokes.find_last_where(other => other == stroke) is some(at) { _ = @strokes.remove(at) }
}
