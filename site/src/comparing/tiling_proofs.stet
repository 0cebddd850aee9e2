// Runs that don't overlap can't add up to more than the work that they're in.
part of tiling

proof fn runs_fit(runs: [Run], left_size: Size, right_size: Size) {
  require every later in 0..runs.size {
    every earlier in 0..later { are_apart(runs[earlier], runs[later]) }
  }

  require every run in runs {
    run.left + run.size <= left_size and run.right + run.size <= right_size
  }

  claim runs.sum(run => Int(run.size)) <= min(left_size, right_size)

  fit_between(runs, true, 0, left_size)
  fit_between(runs, false, 0, right_size)
}

spec fn start_of(run: Run, is_left: Bool) -> Int {
  if is_left { run.left } else { run.right }
}

spec fn tokens_between(run: Run, is_left: Bool, low: Int, high: Int) -> Int {
  start = start_of(run, is_left)
  if low <= start and start + run.size <= high { run.size } else { 0 }
}

// The last run cuts the range in two, and each of the others is on one side of it.
proof fn fit_between(runs: [Run], is_left: Bool, low: Int, high: Int) {
  require low <= high
  require every later in 0..runs.size {
    every earlier in 0..later { are_apart(runs[earlier], runs[later]) }
  }

  claim runs.sum(run => tokens_between(run, is_left, low, high)) <= high - low
  decreases runs.size

  last = runs.last() else return
  others = runs[..runs.size - 1]
  start = start_of(last, is_left)
  end = start + last.size
  if low <= start and end <= high {
    fit_between(others, is_left, low, start)
    fit_between(others, is_left, end, high)
    sum_le(
      others,
      run => tokens_between(run, is_left, low, high),
      run => tokens_between(run, is_left, low, start) + tokens_between(run, is_left, end, high),
    )
  } else {
    fit_between(others, is_left, low, high)
  }
}
