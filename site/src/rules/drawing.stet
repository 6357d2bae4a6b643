import ./band { Band }
import ./ink { Stroke }

// Some ink on a band, with nothing about where it came from or any puzzle.
pub data Drawing { band: Band = Band {}, strokes: List<Stroke> = [] }

// How many of the strokes needn't be painted or measured again, once an earlier drawing has been.
// At 0, that has to start again from bare paper.
pub fn Drawing.reusable_strokes(self, earlier: Drawing) -> Int {
  // The earlier drawing is only reused if adding the rest of the strokes to it would give this one.
  claim 0 <= result <= @strokes.size
  claim if result > 0 {
    earlier.strokes + @strokes[result..] == @strokes
      and earlier.band.half_twists == @band.half_twists
  }

  // It's always reused when strokes have only been added, which is the usual change.
  claim if @band.half_twists == earlier.band.half_twists and @strokes.starts_with(earlier.strokes) {
    result == earlier.strokes.size
  }

  done = earlier.strokes.size
  can_reuse = earlier.band.half_twists == @band.half_twists
    and done <= @strokes.size
    and @strokes[..done] == earlier.strokes
  if can_reuse { done } else { 0 }
}
