import json { Json }
import ./band { Band }
import ./ink { Stroke }
import ./link { Parcel }
import ./packing { Drawing }

// Everything that someone has made. The loops aren't stored, since they follow from the band.
pub data Work {
  band: Band = Band {},
  strokes: List<Stroke> = [],
  // The strokes that came in a link, if the work began as one.
  received: List<Stroke> = [],
}

pub Work is Json

// The work that a link opens.
pub fn Work.received_in(parcel: Parcel) -> Work {
  Drawing { band, strokes } = parcel.drawing
  Work { band, strokes, received: strokes }
}

// If the same stroke was drawn twice, this takes the upper one.
pub fn Work.erase(edit self, stroke: Stroke) {
  // That one stroke goes, if it's there, and nothing else changes.
  spec before = old @strokes
  claim self == Work { ..old self, strokes: @strokes }
  claim if before.has(stroke) {
    any at in 0..before.size {
      before[at] == stroke and @strokes == before[..at] + before[at + 1..]
    }
  } else {
    @strokes == before
  }

  if @strokes.find_last_where(other => other == stroke) is some(at) { _ = @strokes.remove(at) }
}

// How many of the strokes needn't be painted again, given a picture of some earlier work. At 0,
// that picture has to be wiped.
pub fn Work.strokes_kept_from(self, earlier: Work) -> Int {
  // The picture is only kept if painting the rest of the strokes on it would give this work.
  claim 0 <= result <= @strokes.size
  claim if result > 0 {
    earlier.strokes + @strokes[result..] == @strokes
      and earlier.band.half_twists == @band.half_twists
  }

  // It's always kept when strokes have only been added, which is the usual change.
  claim if @band.half_twists == earlier.band.half_twists and @strokes.starts_with(earlier.strokes) {
    result == earlier.strokes.size
  }

  done = earlier.strokes.size
  can_keep = earlier.band.half_twists == @band.half_twists
    and done <= @strokes.size
    and @strokes[..done] == earlier.strokes
  if can_keep { done } else { 0 }
}
