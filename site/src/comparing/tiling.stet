// Matches two works by greedy tiling: the longest shared run is taken first, and then the longest
// among the tokens that are left, and so on. So moving a function about doesn't hide it.
import ./work { Run, Work, common_runs, includes, is_findable, is_shared, shortest_run }

part tiling_proofs

pub type Percent = Int where 0 <= it <= 100

pub type Match {
  pub readonly runs: List<Run>,
  pub readonly left_size: Size,
  pub readonly right_size: Size,
}
  // No token is counted twice, on either side.
  claim every later in 0..@runs.size {
    every earlier in 0..later { are_apart(@runs[earlier], @runs[later]) }
  }
  claim every run in @runs {
    run.left + run.size <= @left_size and run.right + run.size <= @right_size
  }

spec fn are_apart(one: Run, other: Run) -> Bool {
  (one.left + one.size <= other.left or other.left + other.size <= one.left)
    and (one.right + one.size <= other.right or other.right + other.size <= one.right)
}

// A shared run is a passage, unless it lost a token to one that's at least as long.
spec fn is_dealt_with(wanted: Run, runs: [Run]) -> Bool {
  any run in runs { not are_apart(run, wanted) and run.size >= wanted.size }
}

// The runs come in the order of the left work.
pub fn compare(left: Work, right: Work) -> Match {
  claim result.left_size == left.symbols.size and result.right_size == right.symbols.size
  claim every run in result.runs { is_shared(run, left.symbols, right.symbols) }
  claim every wanted: Run {
    if is_findable(wanted, left, right) { is_dealt_with(wanted, result.runs) }
  }

  // Ties are settled by the works themselves, so it doesn't matter which was handed in first.
  left_leads = left.fingerprints <= right.fingerprints
  var waiting = Heap.of(common_runs(left, right), (a, b) => goes_first(a, b, left_leads))
  var runs = List<Run>()
  while waiting.pop((a, b) => goes_first(a, b, left_leads)) is some(run) {
    invariant every other in waiting.items() { is_shared(other, left.symbols, right.symbols) }
    invariant is_heap(waiting.items(), (a, b) => goes_first(a, b, left_leads))

    // The longest goes first, so whatever takes a token from a run is at least as long.
    invariant every other in waiting.items() {
      every passage in runs { other.size <= passage.size }
    }

    // This is why no run is missed: each has been dealt with, or is part of one that's waiting.
    invariant every wanted: Run {
      if is_findable(wanted, left, right) {
        is_dealt_with(wanted, runs) or any other in waiting.items() { includes(other, wanted) }
      }
    }

    taken = runs.first_where(other => overlap(run, other) is not none) else {
      runs.push(run)
      continue
    }

    parts = remains(run, taken)
    for done, rest in parts {
      invariant every wanted: Run {
        if is_findable(wanted, left, right) {
          is_dealt_with(wanted, runs)
            or (any other in waiting.items() { includes(other, wanted) })
            or any part in parts[done..] { includes(part, wanted) }
        }
      }

      waiting.push(rest, (a, b) => goes_first(a, b, left_leads))
    }
  }

  runs.sort_by(run => run.left)
  Match { runs, left_size: left.symbols.size, right_size: right.symbols.size }
}

fn goes_first(one: Run, other: Run, left_leads: Bool) -> Bool {
  if one.size != other.size { return one.size > other.size }
  goes_by_left = if left_leads { one.left != other.left } else { one.right == other.right }
  if goes_by_left { one.left < other.left } else { one.right < other.right }
}

// If two runs have a token in common, this is how far after the first the second begins.
fn overlap(run: Run, taken: Run) -> Int? {
  claim (result is none) == are_apart(run, taken)

  (on_left, on_right) = (Int(taken.left) - run.left, Int(taken.right) - run.right)
  if -taken.size < on_left < run.size { return on_left }
  if -taken.size < on_right < run.size { return on_right }
  none
}

// The parts of a run, before and after one that's taken, that are still long enough.
fn remains(run: Run, taken: Run) -> List<Run> {
  claim every part in result { includes(run, part) }
  claim every wanted: Run {
    if includes(run, wanted) and wanted.size >= shortest_run and are_apart(taken, wanted) {
      any part in result { includes(part, wanted) }
    }
  }

  before = overlap(run, taken) else return [run]
  skipped = before + taken.size
  var parts = List<Run>()
  if before >= shortest_run { parts.push(Run { ..run, size: before }) }
  if run.size - skipped >= shortest_run {
    parts.push(Run {
      left: run.left + skipped,
      right: run.right + skipped,
      size: run.size - skipped,
    })
  }

  parts
}

// How many tokens of each work are matched in the other.
pub fn Match.shared(self) -> Int {
  // Nobody is said to share more than they wrote.
  claim 0 <= result <= min(@left_size, @right_size)
  claim result == @runs.sum(run => Int(run.size))

  proof runs_fit(@runs, @left_size, @right_size)
  @runs.sum(run => Int(run.size))
}

// The share of the two works' tokens that are matched, rounded down.
pub fn Match.score(self) -> Percent {
  spec matched = @shared() + @shared()
  spec all = @left_size + @right_size
  claim if all > 0 { result * all <= 100 * matched < (result + 1) * all }
  claim (result == 100) == (@shared() > 0 and @shared() == @left_size and @shared() == @right_size)
  claim if @left_size == 0 or @right_size == 0 { result == 0 }

  total = Int(@left_size) + @right_size
  if total == 0 { 0 } else { 2 * @shared() * 100 / total }
}

// Two students with the same work score 100, however repetitive it is.
pub proof fn a_copy_scores_100(left: Work, right: Work) {
  require left.symbols == right.symbols and left.symbols.size >= shortest_run
  claim if compare(left, right) returns found { found.score() == 100 }

  whole = Run { left: 0, right: 0, size: left.symbols.size }
  prove is_findable(whole, left, right)
}
