// Which spots of the paper have ink, however many strokes, copies or laps have put it there.
import ./band { Band }
import ./drawing { Drawing }
import ./ink { Stroke }
import ./nib { spots_a_unit }
import ./paper { Face, HalfTwists, Row, row_count, row_height, turns_over }
import ./track { Run, Track }

// Each track goes right round its side of the band. The front's come first, and then the back's.
// On a one-sided band, the front's carry on along the back, and the rest stay bare.
pub type Coverage { pub readonly drawing: Drawing, tracks: List<Track> }
  claim @tracks.size == 2 * paper.width
  claim every number, track in @tracks {
    track.runs.is_empty()
      != @drawing.strokes.any(stroke => marks(stroke, @drawing.band.half_twists, number))
  }

pub fn Coverage.new(half_twists: HalfTwists) -> Coverage {
  Coverage {
    drawing: Drawing { band: Band { half_twists } },
    tracks: List.filled(2 * paper.width, Track()),
  }
}

pub spec fn Coverage.is_of(self, drawing: Drawing) -> Bool {
  @drawing.strokes == drawing.strokes and @drawing.band.half_twists == drawing.band.half_twists
}

// Adds up to `most` of the drawing's strokes, and returns whether it now has them all. It starts
// again from bare paper, unless strokes have only been added since the last time.
pub fn Coverage.catch_up(edit self, drawing: Drawing, most: Size) -> Bool {
  claim result == @is_of(drawing)
  claim if most >= drawing.strokes.size { result }

  reused = drawing.reusable_strokes(@drawing)
  if reused == 0 { self = Coverage(drawing.band.half_twists) }
  for stroke in drawing.strokes[reused..].first_items(most) { @add(stroke) }
  @drawing.strokes.size == drawing.strokes.size
}

fn Coverage.add(edit self, stroke: Stroke) {
  add_stroke(edit @tracks, stroke, @drawing.band.half_twists)
  @drawing.strokes.push(stroke)
}

// The number of the top track that a stroke on `face` can be on.
fn first_track(face: Face, half_twists: HalfTwists) -> Int {
  if face == :back and not turns_over(half_twists) { paper.width } else { 0 }
}

// Whether the stroke, or a flipped copy of it, is on the track that's `down` from the top.
spec fn is_on(stroke: Stroke, is_flipped: Bool, down: Int) -> Bool {
  y = if is_flipped { paper.width - 1 - down } else { down }
  0 <= down < paper.width and nib.reaches(stroke, y, y + 1)
}

spec fn marks(stroke: Stroke, half_twists: HalfTwists, number: Int) -> Bool {
  down = number - first_track(stroke.face, half_twists)
  ink.repeats(stroke.pen, half_twists).any(repeat => is_on(stroke, repeat.is_flipped, down))
}

fn add_stroke(edit tracks: List<Track>, stroke: Stroke, half_twists: HalfTwists) {
  proved require tracks.size == 2 * paper.width
  claim tracks.size == 2 * paper.width
  claim every number, track in tracks {
    track.runs.is_empty()
      == ((old tracks)[number].runs.is_empty() and not marks(stroke, half_twists, number))
  }

  around = paper.laps_round(half_twists) * paper.length * spots_a_unit
  start = if stroke.face == :back { paper.length } else { 0 }
  first = first_track(stroke.face, half_twists)
  repeats = ink.repeats(stroke.pen, half_twists)
  drawn = nib.tracks_of(stroke)
  for i, repeat in repeats {
    invariant tracks.size == 2 * paper.width and every number, track in tracks {
      track.runs.is_empty()
        == ((old tracks)[number].runs.is_empty()
          and not repeats[..i].any(done => is_on(stroke, done.is_flipped, number - first)))
    }

    spec before = tracks
    shift = (start + repeat.shift) * spots_a_unit
    for down in 0..paper.width {
      invariant tracks.size == 2 * paper.width and every number, track in tracks {
        track.runs.is_empty()
          == (before[number].runs.is_empty()
            and not (number < first + down and is_on(stroke, repeat.is_flipped, number - first)))
      }

      y = if repeat.is_flipped { paper.width - 1 - down } else { down }
      wind(edit tracks[first + down], drawn[y], shift, around)
    }
  }
}

// Adds the runs of `drawn`, each `shift` further on, to a track that's a ring of `around` spots.
fn wind(edit ring: Track, drawn: Track, shift: Int, around: Int) {
  claim ring.runs.is_empty() == ((old ring).runs.is_empty() and drawn.runs.is_empty())

  for run in drawn.runs {
    left = (run.left + shift).floor_mod(around)
    right = left + min(run.right - run.left, around)
    ring.add(Run { left, right: min(right, around) })
    if right > around { ring.add(Run { left: 0, right: right - around }) }
  }
}

// How many spots have ink in each row, on both faces. On a one-sided band, those on the back are
// counted in the row that they're taped to, which is on the same loop.
pub fn Coverage.by_row(self) -> List<Size> {
  claim result.size == row_count
  claim every row: Row {
    (result[row] > 0)
      == @drawing.strokes.any(stroke => is_counted_in(stroke, @drawing.band.half_twists, row))
  }

  List.filled_by(row_count, row => @in_row(row))
}

fn Coverage.in_row(self, row: Row) -> Size {
  spec half_twists = @drawing.band.half_twists
  claim (result > 0) == @drawing.strokes.any(stroke => is_counted_in(stroke, half_twists, row))

  (front, back) = (row * row_height, 2 * paper.width - (row + 1) * row_height)
  prove every stroke in @drawing.strokes {
    is_counted_in(stroke, half_twists, row)
      == (marks_row(stroke, half_twists, front) or marks_row(stroke, half_twists, back))
  } by {
    rows_are_their_tracks(stroke, half_twists, row)
  }

  @inked_from(front) + @inked_from(back)
}

// The spots with ink in one row's worth of tracks.
fn Coverage.inked_from(self, first: Int) -> Size {
  proved require 0 <= first <= 2 * paper.width - row_height
  claim (result > 0)
    == @drawing.strokes.any(stroke => marks_row(stroke, @drawing.band.half_twists, first))

  var total: Size = 0
  for number in first..first + row_height {
    invariant (total > 0) == any done in first..number { not @tracks[done].runs.is_empty() }

    total += @tracks[number].inked()
  }

  total
}

spec fn marks_row(stroke: Stroke, half_twists: HalfTwists, first: Int) -> Bool {
  any number in first..first + row_height { marks(stroke, half_twists, number) }
}

proof fn rows_are_their_tracks(stroke: Stroke, half_twists: HalfTwists, row: Row) {
  claim is_counted_in(stroke, half_twists, row)
    == (marks_row(stroke, half_twists, row * row_height)
      or marks_row(stroke, half_twists, 2 * paper.width - (row + 1) * row_height))

  // A stroke that's in a row is on the track of that row that's nearest to its first point.
  spec first = first_track(stroke.face, half_twists)
  spec seen = if first == 0 { row } else { row_count - 1 - row }
  spec (top, bottom) = (seen * row_height, (seen + 1) * row_height - 1)
  spec y = stroke.points[0].y
  prove is_counted_in(stroke, half_twists, row)
    == (marks(stroke, half_twists, first + min(max(y, top), bottom))
      or marks(stroke, half_twists, first + min(max(paper.width - 1 - y, top), bottom)))
}

pub spec fn is_counted_in(stroke: Stroke, half_twists: HalfTwists, row: Int) -> Bool {
  inks(
    stroke,
    half_twists,
    if stroke.face == :back and turns_over(half_twists) { row_count - 1 - row } else { row },
  )
}

// The paper's own number for a row of a stroke. Looking at the back turns the rows upside down, and
// so does flipping a copy.
pub spec fn row_under(face: Face, is_flipped: Bool, seen: Int) -> Int {
  on_face = if is_flipped { row_count - 1 - seen } else { seen }
  if face == :front { on_face } else { row_count - 1 - on_face }
}

spec fn touches(stroke: Stroke, row: Int) -> Bool {
  nib.reaches(stroke, row * row_height, (row + 1) * row_height)
}

pub spec fn inks(stroke: Stroke, half_twists: HalfTwists, row: Int) -> Bool {
  ink.repeats(stroke.pen, half_twists)
    .any(repeat => touches(stroke, row_under(stroke.face, repeat.is_flipped, row)))
}
