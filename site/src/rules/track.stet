// One level line along the paper, and which of its spots have ink.

// The spots from `left` to just before `right`.
pub data Run { left: Int, right: Int } where left < right

pub spec fn Run.has(self, spot: Int) -> Bool { @left <= spot < @right }

// The runs are in order, with bare paper between them, so no spot is in two.
pub type Track { pub readonly runs: List<Run> }
  claim every later in 0..@runs.size {
    every earlier in 0..later { @runs[earlier].right < @runs[later].left }
  }

pub fn Track.new() -> Track { Track { runs: [] } }

pub spec fn Track.has(self, spot: Int) -> Bool { @runs.any(run => run.has(spot)) }

pub fn Track.add(edit self, run: Run) {
  claim every spot: Int { @has(spot) == ((old self).has(spot) or run.has(spot)) }
  claim not @runs.is_empty()

  // Going over spots that have ink changes nothing.
  claim if every spot in run.left..run.right { (old self).has(spot) } { @runs == old @runs }

  // The runs from `first` to just before `after` touch the new one, and are joined to it.
  first = @runs.partition_point(other => other.right < run.left)
  var after = first
  while after < @runs.size and @runs[after].left <= run.right { after += 1 }
  if after == first {
    @runs.insert(first, run)
    return
  }

  @runs[first] = Run {
    left: min(run.left, @runs[first].left),
    right: max(run.right, @runs[after - 1].right),
  }

  if after > first + 1 { @runs.remove_range(first + 1, after) }
}

// How many spots have ink.
pub fn Track.inked(self) -> Size {
  claim (result == 0) == @runs.is_empty()

  @runs.sum(run => Size(run.right - run.left))
}

// Each spot that has ink counts once, and no other counts at all.
pub proof fn spots_count_once(track: Track, left: Int, right: Int) {
  require left <= right and every run in track.runs { left <= run.left and run.right <= right }
  claim if track.inked() returns count {
    count == range_list(left, right).count(spot => track.has(spot))
  }

  runs_count_once(track.runs, left, right)
}

proof fn runs_count_once(runs: [Run], left: Int, right: Int) {
  require left <= right and every run in runs { left <= run.left and run.right <= right }
  require every later in 0..runs.size {
    every earlier in 0..later { runs[earlier].right < runs[later].left }
  }

  claim runs.sum(run => run.right - run.left)
    == range_list(left, right).count(spot => runs.any(run => run.has(spot)))

  if runs.size > 0 {
    runs_count_once(runs[1..], left, right)
    first_run_counts(runs, left, right)
  }
}

proof fn first_run_counts(runs: [Run], left: Int, right: Int) {
  require runs.size > 0 and left <= right and left <= runs[0].left
  require every run in runs[1..] { runs[0].right < run.left }
  claim range_list(left, right).count(spot => runs.any(run => run.has(spot)))
    == range_list(left, right).count(spot => runs[1..].any(run => run.has(spot)))
      + max(min(right, runs[0].right) - runs[0].left, 0)
  decreases right - left

  if right > left { first_run_counts(runs, left, right - 1) }
}
