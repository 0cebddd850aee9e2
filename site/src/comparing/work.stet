// A row of symbols, indexed so that the runs that it shares with another are quick to find.
import ../reading/pieces { Symbol }

// The fewest tokens that make a passage, which is two or three lines of code. Shorter runs turn up
// in any two programs once their names are ignored.
pub const shortest_run = 16

pub type Work {
  pub readonly symbols: List<Symbol>,
  // A hash of the shortest run that begins at each position, and the positions of each hash.
  pub readonly fingerprints: List<u32>,
  positions: Map<u32, List<Size>>,
}
  claim @fingerprints.size == max(@symbols.size - shortest_run + 1, 0)
  claim every at in 0..@fingerprints.size {
    @fingerprints[at] == fingerprint_of(@symbols[at..at + shortest_run])
      and @positions.get(@fingerprints[at]) is some(found)
      and found.has(at)
  }
  claim every at in 0..@fingerprints.size {
    @positions.get(@fingerprints[at]) is some(found)
      and found.get(earlier_repeats(@fingerprints, at)) == some(at)
  }
  claim every _, found in @positions {
    every later in 0..found.size {
      every earlier in 0..later { found[earlier] < found[later] }
    }
  }

// How often the fingerprint at a position has come up before.
pub spec fn earlier_repeats(fingerprints: [u32], at: Int) -> Int {
  require 0 <= at < fingerprints.size

  fingerprints[..at].count(it => it == fingerprints[at])
}

// Two works have the same symbols for `size` tokens, from these positions on.
pub data Run { left: Size, right: Size, size: Size }

pub fn Work.new(take symbols: List<Symbol>) -> Work {
  claim result.symbols == symbols

  // Each symbol is in 16 runs, and is hashed once for them all.
  hashes = symbols.map(hash_of)
  var fingerprints = List<u32>(), positions = Map<u32, List<Size>>()
  for start in 0..symbols.size - shortest_run + 1 {
    invariant fingerprints.size == start
    invariant every key: u32 {
      (positions.get(key)?.size else 0) == fingerprints.count(it => it == key)
    }

    invariant every at in 0..start {
      positions.get(fingerprints[at]) is some(found)
        and found.get(earlier_repeats(fingerprints, at)) == some(at)
    }

    invariant every _, found in positions {
      every later in 0..found.size {
        found[later] < start and every earlier in 0..later { found[earlier] < found[later] }
      }
    }

    fingerprint = combined(hashes[start..start + shortest_run])
    fingerprints.push(fingerprint)
    positions.get_or_insert(fingerprint, []).push(start)
  }

  Work { symbols, fingerprints, positions }
}

pub spec fn fingerprint_of(symbols: [Symbol]) -> u32 { combined(symbols.map(hash_of)) }

fn combined(hashes: [u32]) -> u32 {
  var hash: u32 = 0
  for next in hashes { hash = hash *% 16_777_619 +% next }
  hash
}

// The whole spelling counts, or a table of round numbers would pass for one run, many times over.
fn hash_of(symbol: Symbol) -> u32 {
  match symbol {
    :name => 1
    :text => 2
    :exact(spelling) => {
      var hash: u32 = 2_166_136_261
      for byte in spelling.bytes { hash = (hash ^ byte) *% 16_777_619 }
      hash
    }
  }
}

pub spec fn appears_in(stretch: [Symbol], symbols: [Symbol]) -> Bool {
  any at in 0..symbols.size - stretch.size + 1 { symbols[at..at + stretch.size] == stretch }
}

// Whether this work has the shortest run that begins at a position in another.
pub fn Work.has_run_of(self, other: Work, start: Size) -> Bool {
  require start + shortest_run <= other.symbols.size
  claim result == appears_in(other.symbols[start..start + shortest_run], @symbols)

  stretch = other.symbols[start..start + shortest_run]
  found = @positions.get(other.fingerprints[start]) else return false
  found.any(at => @symbols.slice(at, at + shortest_run) == some(stretch))
}

// Whether a run is long enough to count, and is really in both rows of symbols.
pub spec fn is_shared(run: Run, left: [Symbol], right: [Symbol]) -> Bool {
  run.size >= shortest_run
    and run.left + run.size <= left.size
    and run.right + run.size <= right.size
    and every at in run.left..run.left + run.size { left[at] == right[at - run.left + run.right] }
}

// In a long table of data, the same run comes up thousands of times, and trying each against each
// would freeze the page. So its nth repeat is tried only against those that are this close to the
// nth.
const nearby_repeats = 128

// A shared run is sure to be found unless its start is in such a table, and has come up over 128
// times more in one work than in the other.
pub spec fn is_findable(run: Run, left: Work, right: Work) -> Bool {
  is_shared(run, left.symbols, right.symbols)
    and -128
      <= earlier_repeats(left.fingerprints, run.left)
        - earlier_repeats(right.fingerprints, run.right)
      <= 128
}

// Whether one run pairs up all the tokens that another does.
pub spec fn includes(whole: Run, part: Run) -> Bool {
  whole.right - whole.left == part.right - part.left
    and whole.left <= part.left
    and part.left + part.size <= whole.left + whole.size
}

// The shared runs that can't be made longer. They may overlap. A fingerprint only suggests where
// to look, so two that collide never make a false match.
pub fn common_runs(left: Work, right: Work) -> List<Run> {
  claim every run in result { is_shared(run, left.symbols, right.symbols) }
  claim every wanted: Run {
    if is_findable(wanted, left, right) {
      any run in result { includes(run, wanted) }
    }
  }

  // For each way of sliding one work along the other, this is where its latest run ends.
  var reached = List.filled(left.symbols.size + right.symbols.size, 0)
  var runs = List<Run>()
  for start, fingerprint in left.fingerprints {
    // A run has been found if it begins before here, or inside the latest run of its slide.
    invariant every wanted: Run {
      if is_findable(wanted, left, right)
          and (wanted.left < start
            or wanted.left < reached[wanted.right + left.symbols.size - wanted.left]) {
        any run in runs { includes(run, wanted) }
      }
    }

    prove every wanted: Run {
      if is_shared(wanted, left.symbols, right.symbols) and wanted.left == start {
        right.fingerprints[wanted.right] == fingerprint
      }
    }

    others = right.positions.get(fingerprint) else continue
    repeat = left.positions[fingerprint].partition_point(at => at < start)
    prove repeat == earlier_repeats(left.fingerprints, start)
    for index in max(repeat - nearby_repeats, 0)..min(repeat + nearby_repeats + 1, others.size) {
      invariant every wanted: Run {
        if is_findable(wanted, left, right)
            and (wanted.left < start
              or wanted.left < reached[wanted.right + left.symbols.size - wanted.left]
              or (wanted.left == start
                and earlier_repeats(right.fingerprints, wanted.right) < index)) {
          any run in runs { includes(run, wanted) }
        }
      }

      slide = others[index] + left.symbols.size - start
      if start < reached[slide] { continue }

      run = run_through(left.symbols, start, right.symbols, others[index])
      reached[slide] = run.left + run.size
      if run.size >= shortest_run { runs.push(run) }
    }
  }

  runs
}

// The shared runs that leave no doubt where they belong: somewhere in each are 16 tokens that both
// works have equally often, and the nth of one is the nth of the other. Unlike all the common runs,
// these are few even in a table of data. They may overlap.
pub fn sure_runs(left: Work, right: Work) -> List<Run> {
  claim every run in result { is_shared(run, left.symbols, right.symbols) }

  var runs = List<Run>(), start = 0
  while start < left.fingerprints.size {
    repeats = left.positions[left.fingerprints[start]]
    if right.positions.get(left.fingerprints[start]) is some(others)
        and others.size == repeats.size {
      at = others[repeats.partition_point(it => it < start)]
      run = run_through(left.symbols, start, right.symbols, at)

      // Where fingerprints only collide, the run ends too soon, and would send the search back.
      if run.left + run.size >= start + shortest_run {
        runs.push(run)
        start = run.left + run.size - shortest_run
      }
    }

    start += 1
  }

  runs
}

fn run_through(left: [Symbol], left_at: Size, right: [Symbol], right_at: Size) -> Run {
  claim result.right - result.left == right_at - left_at
  claim result.left <= left_at <= result.left + result.size
  claim if result.size >= shortest_run { is_shared(result, left, right) }
  claim every wanted: Run {
    if is_shared(wanted, left, right)
        and wanted.right - wanted.left == right_at - left_at
        and (wanted.left == left_at or left_at <= wanted.left < result.left + result.size) {
      includes(result, wanted)
    }
  }

  before = left[..left_at].common_suffix(right[..right_at]).size
  after = left[left_at..].common_prefix(right[right_at..]).size
  Run { left: left_at - before, right: right_at - before, size: before + after }
}
