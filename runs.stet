// Runs of columns, and lists of them. The painter and the search for damage both use such a list
// for the gaps in a row, where nothing opaque has covered it yet.

must not panic

import ./geometry { Area }

// The columns from `left` up to `right`.
pub type Run { pub readonly left: u16, pub readonly right: u16 }
  claim @left < @right

pub spec fn Run.has(self, x: Int) -> Bool { @left <= x < @right }

pub fn columns_of(area: Area) -> Run {
  proved require area.is_on_screen()

  Run { left: u16(area.left), right: u16(area.right) }
}

// Returns the columns that two overlapping runs share.
pub inline fn Run.intersection(self, other: Run) -> Run {
  proved require @left < other.right and other.left < @right

  Run { left: max(@left, other.left), right: min(@right, other.right) }
}

pub spec fn are_in_order(runs: [Run]) -> Bool {
  every j in 0..runs.size {
    every i in 0..j { runs[i].right <= runs[j].left }
  }
}

pub spec fn any_has(runs: [Run], x: Int) -> Bool {
  any run in runs { run.has(x) }
}

pub proof fn runs_are_few(runs: [Run]) {
  require are_in_order(runs)
  claim runs.size <= (runs.last()?.right else 0)

  if runs.size > 0 { runs_are_few(runs[..runs.size - 1]) }
}

pub fn overlaps(gaps: [Run], run: Run) -> Bool {
  proved require are_in_order(gaps)
  claim result or every x: Int { not (run.has(x) and any_has(gaps, x)) }

  first = gaps.partition_point(gap => gap.right <= run.left)
  first < gaps.size and gaps[first].left < run.right
}

// Takes a run out of the gaps.
pub fn close(edit gaps: List<Run>, run: Run) {
  proved require are_in_order(gaps)
  claim are_in_order(gaps)
  claim every x: Int {
    any_has(gaps, x) == (any_has(old gaps, x) and not run.has(x))
  }

  first = gaps.partition_point(gap => gap.right <= run.left)
  end = gaps.partition_point(gap => gap.left < run.right)
  if first < end { cut_out(edit gaps, first, end, run) }
}

// The same, where the gaps from `first` up to `end` are the ones that it overlaps.
pub inline fn cut_out(edit gaps: List<Run>, first: Size, end: Size, run: Run) {
  proved require are_in_order(gaps), first < end <= gaps.size
  proved require every at, gap in gaps {
    (at < first) == (gap.right <= run.left) and (at < end) == (gap.left < run.right)
  }

  claim are_in_order(gaps)
  claim every x: Int {
    any_has(gaps, x) == (any_has(old gaps, x) and not run.has(x))
  }

  spec (cut, after) = (gaps[first..end], gaps[end..])
  (left, right) = (gaps[first].left, gaps[end - 1].right)
  if left < run.left and run.right < right {
    replace_runs(edit gaps, first, end - 1, Run { left, right: run.left })
    gaps[first + 1] = Run { left: run.right, right }
  } else if left < run.left {
    replace_runs(edit gaps, first, end, Run { left, right: run.left })
  } else if run.right < right {
    replace_runs(edit gaps, first, end, Run { left: run.right, right })
  } else {
    gaps.remove_range(first, end)
  }

  spec kept = gaps[first..gaps.size - after.size]

  // Only the overlapped gaps changed, and what's kept of them is what sticks out of the run.
  prove every x: Int { any_has(kept, x) == (any_has(cut, x) and not run.has(x)) }
}

// Adds a run to the gaps, and joins it to any that it touches.
pub fn reopen(edit gaps: List<Run>, run: Run) {
  proved require are_in_order(gaps)
  claim are_in_order(gaps)
  claim every x: Int { any_has(gaps, x) == (any_has(old gaps, x) or run.has(x)) }

  first = gaps.partition_point(gap => gap.right < run.left)
  end = gaps.partition_point(gap => gap.left <= run.right)
  joined = if first < end {
    Run { left: min(run.left, gaps[first].left), right: max(run.right, gaps[end - 1].right) }
  } else {
    run
  }

  replace_runs(edit gaps, first, end, joined)
}

// Puts one run in place of those from `first` up to `end`, and moves the rest at most once.
inline fn replace_runs(edit runs: List<Run>, first: Size, end: Size, run: Run) {
  proved require first <= end <= runs.size
  claim runs == (old runs)[..first] + [run] + (old runs)[end..]

  if first == end {
    runs.insert(first, run)
  } else {
    runs[first] = run
    if first + 1 < end { runs.remove_range(first + 1, end) }
  }
}
