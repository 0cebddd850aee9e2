// Tells the shared code that few students have from the idioms that many do.
import ../comparing/work { Run, shortest_run }
import ../reading/pieces { Symbol }
import ./analysis { Analysis, Pair }
import ./assignment { Material, PairId, Quorum }
import ./census { Census, students_having, works_of }
import ./paper { Paper }

part rarity_proofs

// A token is common if it's in a run of 16 that a quorum of the class has.
pub spec fn is_common(symbols: [Symbol], at: Int, class: [[Symbol]], quorum: Int) -> Bool {
  any start in 0..symbols.size - 15 {
    start <= at < start + 16 and students_having(symbols[start..start + 16], class) >= quorum
  }
}

spec fn is_rare(pair: Pair, run: Run, offset: Int, class: [[Symbol]], quorum: Int) -> Bool {
  not is_common(pair.left.work.symbols, run.left + offset, class, quorum)
    and not is_common(pair.right.work.symbols, run.right + offset, class, quorum)
}

spec fn rare_in_run(pair: Pair, run: Run, class: [[Symbol]], quorum: Int) -> Int {
  range_list(0, run.size).count(offset => is_rare(pair, run, offset, class, quorum))
}

// A pair's rare tokens are those of its matched tokens that are common for neither of the two.
pub spec fn rare_tokens(pair: Pair, class: [[Symbol]], quorum: Int) -> Int {
  pair.found.runs.sum(run => rare_in_run(pair, run, class, quorum))
}

// Whether the token at a position in the work of one of the two is among them.
pub spec fn is_rare_token(
  pair: Pair,
  is_left: Bool,
  at: Int,
  class: [[Symbol]],
  quorum: Int,
) -> Bool {
  any run in pair.found.runs {
    is_rare_in(pair, run, at - start_of(run, is_left), class, quorum)
  }
}

spec fn is_rare_in(pair: Pair, run: Run, offset: Int, class: [[Symbol]], quorum: Int) -> Bool {
  0 <= offset < run.size and is_rare(pair, run, offset, class, quorum)
}

spec fn start_of(run: Run, is_left: Bool) -> Int {
  if is_left { run.left } else { run.right }
}

// Each pair is of two students in the class, and an id stands for one student or one pair.
spec fn are_pairs_in(pairs: [Pair], papers: [Frozen<Paper>]) -> Bool {
  papers.all_distinct(paper => paper.id) and every pair in pairs {
    (any paper in papers { identical(paper, pair.left) })
      and (any paper in papers { identical(paper, pair.right) })
      and every other in pairs { other.id() != pair.id() or other.found == pair.found }
  }
}

pub type Rarity {
  pub readonly quorum: Quorum,
  // For each student's id, whether each of her own tokens is common.
  common: Map<Int, List<Bool>>,
  // These are counted once, so that a verdict or a note doesn't have to.
  totals: Map<PairId, Int>,
}

pub fn Rarity.new(census: Census, pairs: [Pair], quorum: Quorum) -> Rarity {
  spec class = works_of(census.papers)
  claim result.quorum == quorum
  claim if are_pairs_in(pairs, census.papers) {
    every pair in pairs {
      result.totals.get(pair.id()) == some(rare_tokens(pair, class, quorum))
    }
  }

  claim if are_pairs_in(pairs, census.papers) {
    every pair in pairs { result.is_true_of(pair, class) }
  }

  common = common_in(census, quorum)
  var totals = Map<PairId, Int>()
  for done, pair in pairs {
    invariant if are_pairs_in(pairs, census.papers) {
      every it in pairs[..done] { totals.get(it.id()) == some(rare_tokens(it, class, quorum)) }
    }

    left = common[pair.left.id]
    right = common[pair.right.id]
    proof if are_pairs_in(pairs, census.papers) {
      marks_give_the_total(pair, left, right, class, quorum)
    }

    totals[pair.id()] = total_in(pair, left, right)
  }

  Rarity { quorum, common, totals }
}

// Whether it has a pair's count, and which of the two's tokens are common, as they're defined.
pub spec fn Rarity.is_true_of(self, pair: Pair, class: [[Symbol]]) -> Bool {
  @totals.get(pair.id()) == some(rare_tokens(pair, class, @quorum))
    and @common.get(pair.left.id) is some(left)
    and @common.get(pair.right.id) is some(right)
    and marks_common(left, pair.left.work.symbols, class, @quorum)
    and marks_common(right, pair.right.work.symbols, class, @quorum)
}

spec fn marks_common(marks: [Bool], symbols: [Symbol], class: [[Symbol]], quorum: Int) -> Bool {
  marks.size == symbols.size
    and every at, mark in marks { mark == is_common(symbols, at, class, quorum) }
}

fn common_in(census: Census, quorum: Quorum) -> Map<Int, List<Bool>> {
  spec class = works_of(census.papers)
  claim if census.papers.all_distinct(paper => paper.id) {
    every paper in census.papers {
      result.get(paper.id) is some(marks) and marks_common(marks, paper.work.symbols, class, quorum)
    }
  }

  var common = Map<Int, List<Bool>>()
  for i, paper in census.papers {
    invariant if census.papers.all_distinct(it => it.id) {
      every it in census.papers[..i] {
        common.get(it.id) is some(marks) and marks_common(marks, it.work.symbols, class, quorum)
      }
    }

    common[paper.id] = common_tokens(census.counts[i], paper.work.symbols.size, quorum)
  }

  common
}

fn common_tokens(counts: [Int], size: Size, quorum: Quorum) -> List<Bool> {
  claim result.size == size
  claim every at in 0..size {
    result[at] == any start, count in counts { start <= at < start + 16 and count >= quorum }
  }

  var common = List.filled(size, false)
  for start, count in counts {
    if count >= quorum { common[start..start + shortest_run].fill(true) }
  }

  common
}

spec fn unmarked_in(left: [Bool], right: [Bool], run: Run) -> Int {
  range_list(0, run.size).count(
    offset => left.get(run.left + offset) == some(false)
      and right.get(run.right + offset) == some(false)
  )
}

fn total_in(pair: Pair, left: [Bool], right: [Bool]) -> Int {
  claim result == pair.found.runs.sum(run => unmarked_in(left, right, run))

  pair.found.runs.sum(run => count_rare(left, right, run))
}

// `left` and `right` say which of each student's tokens are common.
fn is_common_for_neither(left: [Bool], right: [Bool], run: Run, offset: Int) -> Bool {
  not left[run.left + offset] and not right[run.right + offset]
}

fn count_rare(left: [Bool], right: [Bool], run: Run) -> Int {
  claim result == unmarked_in(left, right, run)

  var count = 0
  for offset in 0..run.size {
    if is_common_for_neither(left, right, run, offset) { count += 1 }
  }

  count
}

// How many of a pair's matched tokens are common for neither of the two.
pub fn Rarity.in_pair(self, pair: Pair) -> Int { @totals[pair.id()] }

// How many in one of its runs are.
pub fn Rarity.in_run(self, pair: Pair, run: Run) -> Int {
  count_rare(@common[pair.left.id], @common[pair.right.id], run)
}

// Whether each token of that run is.
pub fn Rarity.along(self, pair: Pair, run: Run) -> List<Bool> {
  left = @common[pair.left.id]
  right = @common[pair.right.id]
  List.filled_by(run.size, offset => is_common_for_neither(left, right, run, offset))
}

spec fn is_unmarked_at(left: [Bool], right: [Bool], run: Run, offset: Int) -> Bool {
  0 <= offset < run.size
    and left.get(run.left + offset) == some(false)
    and right.get(run.right + offset) == some(false)
}

// Marks a pair's rare tokens in the work of one of the two, and leaves the other marks alone.
pub fn Rarity.mark(self, edit marks: [Bool], pair: Pair, is_left: Bool) {
  claim every class: [[Symbol]] {
    if @is_true_of(pair, class) {
      every at, mark in marks {
        mark == ((old marks)[at] or is_rare_token(pair, is_left, at, class, @quorum))
      }
    }
  }

  left = @common[pair.left.id]
  right = @common[pair.right.id]
  for done, run in pair.found.runs {
    invariant every at, mark in marks {
      mark
        == ((old marks)[at] or any it in pair.found.runs[..done] {
          is_unmarked_at(left, right, it, at - start_of(it, is_left))
        })
    }

    spec before = marks
    start = if is_left { run.left } else { run.right }
    for offset in 0..run.size {
      invariant every at, mark in marks {
        mark
          == (before[at] or (at < start + offset and is_unmarked_at(left, right, run, at - start)))
      }

      if is_common_for_neither(left, right, run, offset) { marks[start + offset] = true }
    }
  }
}

pub fn rare_label(count: Int) -> Text { count.with_noun("rare token", "rare tokens") }
