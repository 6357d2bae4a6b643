// A twisted loop of paper, and the cuts that have been made along it.
import json { Json }
import ./paper { HalfTwists, Line, line_past_tape }

// `cuts` holds the line on which each cut began. Where it went from there depends on the twists.
pub data Band { half_twists: HalfTwists = 1, cuts: List<Line> = [] }
pub Band is Json

// The line that the scissors are on in each lap, from `start` until they come back to it.
pub fn route(half_twists: HalfTwists, start: Line) -> List<Line> {
  claim result.first() == start
  claim every lap in 1..result.size { result[lap] == line_past_tape(half_twists, result[lap - 1]) }

  // The cut stops when it meets its own start, and no sooner or later.
  claim line_past_tape(half_twists, result[result.size - 1]) == start
  claim every lap in 1..result.size { result[lap] != start }
  claim result.size == if half_twists % 2 == 1 and start != paper.middle_line { 2 } else { 1 }

  // A second lap undoes whatever the first did, so there's never a third.
  second = line_past_tape(half_twists, start)
  if second == start { [start] } else { [start, second] }
}

// Whether any cut has passed along this line.
pub fn Band.is_slit(self, line: Line) -> Bool {
  claim result == @cuts.any(start => route(@half_twists, start).has(line))

  @cuts.has(line) or @cuts.has(line_past_tape(@half_twists, line))
}

// No slit comes to a dead end at the tape.
pub proof fn slits_have_no_ends(band: Band, line: Line) {
  claim band.is_slit(line) == band.is_slit(line_past_tape(band.half_twists, line))
}

// Returns false, and does nothing, if there's already a slit along `start`.
pub fn Band.cut(edit self, start: Line) -> Bool {
  claim result == not (old self).is_slit(start)
  claim result or identical(self, old self)
  claim @half_twists == old @half_twists
  claim every line: Line {
    @is_slit(line) == ((old self).is_slit(line) or route(@half_twists, start).has(line))
  }

  if @is_slit(start) { return false }
  @cuts.push(start)
  true
}

// The cuts in the order that they were made, without any that run along an earlier one's slit.
// Changing the twists can bring two cuts onto the same slit.
pub fn Band.distinct_cuts(self) -> List<Line> {
  claim every line: Line {
    Band { ..self, cuts: result }.is_slit(line) == @is_slit(line)
  }

  var again = Band { half_twists: @half_twists }
  for start in @cuts { _ = again.cut(start) }

  again.cuts
}

expect Band { half_twists: 1, cuts: [8, 3, 4, 6] }.distinct_cuts() == [8, 3, 6]
