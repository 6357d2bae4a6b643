// The lanes that slits divide the flat strip into, before the tape joins any of them up.
import ./band { Band }
import ./paper { HalfTwists, row_count }

// The rows from `top` down to just above `bottom`.
pub data Lane { top: Int, bottom: Int } where 0 <= top < bottom <= row_count

pub fn Lane.has(self, row: Int) -> Bool { @top <= row < @bottom }

pub fn Lane.rows(self) -> Int { @bottom - @top }

pub fn Lane.mirrored(self) -> Lane { Lane { top: row_count - @bottom, bottom: row_count - @top } }

// The lane that this one is taped to.
pub fn Lane.past_tape(self, half_twists: HalfTwists) -> Lane {
  if paper.turns_over(half_twists) { @mirrored() } else { self }
}

// Whether the paper stops at this line, because it's an edge of the strip or a slit.
pub fn is_edge(band: Band, line: Int) -> Bool {
  claim result
    == (not 0 < line < row_count
      or band.cuts.any(
        start => start == line or (band.half_twists % 2 == 1 and start + line == row_count)
      ))

  line <= 0 or line >= row_count or band.is_slit(line)
}

// Whether the lane goes from one edge to the very next.
pub spec fn is_whole(band: Band, lane: Lane) -> Bool {
  is_edge(band, lane.top)
    and is_edge(band, lane.bottom)
    and every line in lane.top + 1..lane.bottom { not is_edge(band, line) }
}

// The lane that a row is in.
pub fn lane_at(band: Band, row: paper.Row) -> Lane {
  claim result.has(row) and is_whole(band, result)

  var top: Int = row, bottom = row + 1
  while not is_edge(band, top) { top -= 1 }
  while not is_edge(band, bottom) { bottom += 1 }
  Lane { top, bottom }
}

// The tape joins a lane to itself, or else to one that shares no row with it.
pub proof fn taped_lanes_match(band: Band, lane: Lane) {
  require is_whole(band, lane)

  spec next = lane.past_tape(band.half_twists)
  claim next == lane or next.bottom <= lane.top or lane.bottom <= next.top

  prove is_edge(band, next.top) and is_edge(band, next.bottom)
}

// Where the lane appears to someone who's looking at this face.
pub fn Lane.seen_on(self, face: paper.Face) -> Lane {
  claim every row: paper.Row {
    result.has(row) == @has(if face == :front { row } else { row_count - 1 - row })
  }

  if face == :front { self } else { @mirrored() }
}
