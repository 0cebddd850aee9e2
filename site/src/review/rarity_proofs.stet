// The page's count of rare tokens is the one that's defined, and it grows with the quorum.
part of rarity

pub proof fn counts_as_defined(material: Material, quorum: Quorum) {
  require material.submissions.all_distinct(it => it.id)
  claim if Analysis(material) returns analysis
      and Census(analysis.papers) returns census
      and Rarity(census, analysis.pairs, quorum) returns rarity {
    every pair in analysis.pairs {
      rarity.in_pair(pair) == rare_tokens(pair, works_of(analysis.papers), quorum)
    }
  }

  claim if Analysis(material) returns analysis
      and Census(analysis.papers) returns census
      and Rarity(census, analysis.pairs, quorum) returns rarity {
    every pair in analysis.pairs { rarity.is_true_of(pair, works_of(analysis.papers)) }
  }

  if Analysis(material) returns analysis {
    prove analysis.papers.all_distinct(paper => paper.id)
    prove are_pairs_in(analysis.pairs, analysis.papers)
  }
}

pub proof fn grows_with_the_quorum(pair: Pair, class: [[Symbol]], low: Int, high: Int) {
  require low <= high
  claim rare_tokens(pair, class, low) <= rare_tokens(pair, class, high)
}

// A pair's count is the number of its rare tokens in the work of either of the two.
pub proof fn counts_either_side(pair: Pair, is_left: Bool, class: [[Symbol]], quorum: Int) {
  spec size = if is_left { pair.left.work.symbols.size } else { pair.right.work.symbols.size }
  claim rare_tokens(pair, class, quorum)
    == range_list(0, size).count(at => is_rare_token(pair, is_left, at, class, quorum))

  runs_count_in_place(pair, pair.found.runs, is_left, size, class, quorum)
}

proof fn runs_count_in_place(
  pair: Pair,
  runs: [Run],
  is_left: Bool,
  size: Size,
  class: [[Symbol]],
  quorum: Int,
) {
  require every run in runs { start_of(run, is_left) + run.size <= size }
  require every later in 0..runs.size {
    every earlier in 0..later {
      start_of(runs[earlier], is_left) + runs[earlier].size <= start_of(runs[later], is_left)
        or start_of(runs[later], is_left) + runs[later].size <= start_of(runs[earlier], is_left)
    }
  }

  claim runs.sum(run => rare_in_run(pair, run, class, quorum))
    == range_list(0, size).count(at => any run in runs {
      is_rare_in(pair, run, at - start_of(run, is_left), class, quorum)
    })

  decreases runs.size

  last = runs.last() else return
  others = runs[..runs.size - 1]
  runs_count_in_place(pair, others, is_left, size, class, quorum)
  run_counts_in_place(pair, last, start_of(last, is_left), size, class, quorum)
}

proof fn run_counts_in_place(
  pair: Pair,
  run: Run,
  start: Size,
  end: Size,
  class: [[Symbol]],
  quorum: Int,
) {
  claim range_list(0, end).count(at => is_rare_in(pair, run, at - start, class, quorum))
    == range_list(0, min(end - start, run.size))
      .count(offset => is_rare(pair, run, offset, class, quorum))
  decreases end

  if end > 0 {
    run_counts_in_place(pair, run, start, end - 1, class, quorum)
  }
}

proof fn marks_give_the_total(
  pair: Pair,
  left: [Bool],
  right: [Bool],
  class: [[Symbol]],
  quorum: Int,
) {
  require marks_common(left, pair.left.work.symbols, class, quorum)
  require marks_common(right, pair.right.work.symbols, class, quorum)
  claim pair.found.runs.sum(run => unmarked_in(left, right, run))
    == rare_tokens(pair, class, quorum)
}
