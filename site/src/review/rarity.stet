// Tells the shared code that few students have from the idioms that many do.
import ../comparing/work { Run, shortest_run }
import ../reading/pieces { Symbol }
import ./analysis { Pair }
import ./assignment { PairId, Quorum }
import ./census { Census, students_having, works_of }

// A token is common if it's in a run of 16 that a quorum of the class has.
pub spec fn is_common(symbols: [Symbol], at: Int, class: [[Symbol]], quorum: Int) -> Bool {
  any start in 0..symbols.size - 15 {
    start <= at < start + 16 and students_having(symbols[start..start + 16], class) >= quorum
  }
}

pub type Rarity {
  pub readonly quorum: Quorum,
  // For each student's id, whether each of her own tokens is common.
  common: Map<Int, List<Bool>>,
  // These are counted once, so that a verdict or a note doesn't have to.
  totals: Map<PairId, Int>,
}

pub fn Rarity.new(census: Census, pairs: [Pair], quorum: Quorum) -> Rarity {
  var common = Map<Int, List<Bool>>()
  for i, paper in census.papers {
    common[paper.id] = common_tokens(census.counts[i], paper.work.symbols.size, quorum)
  }

  var totals = Map<PairId, Int>()
  for pair in pairs {
    (left, right) = (pair.left.id, pair.right.id)
    totals[pair.id()] = pair.found.runs.sum(run => count_rare(common[left], common[right], run))
  }

  Rarity { quorum, common, totals }
}

fn common_tokens(counts: [Int], size: Size, quorum: Quorum) -> List<Bool> {
  var common = List.filled(size, false)
  for start, count in counts {
    if count >= quorum { common[start..start + shortest_run].fill(true) }
  }

  common
}

fn count_rare(left: [Bool], right: [Bool], run: Run) -> Int {
  var count = 0
  for offset in 0..run.size {
    if not left[run.left + offset] and not right[run.right + offset] { count += 1 }
  }

  count
}

// How many of a pair's matched tokens are common for neither of the two.
pub fn Rarity.in_pair(self, pair: Pair) -> Int { @totals[pair.id()] }

// How many in one of its runs are.
pub fn Rarity.in_run(self, pair: Pair, run: Run) -> Int {
  count_rare(@common[pair.left.id], @common[pair.right.id], run)
}

// Whether each token of that run is.
pub fn Rarity.along(self, pair: Pair, run: Run) -> List<Bool> {
  left = @common[pair.left.id]
  right = @common[pair.right.id]
  List.filled_by(run.size, offset => not left[run.left + offset] and not right[run.right + offset])
}

pub fn rare_label(count: Int) -> Text { count.with_noun("rare token", "rare tokens") }
