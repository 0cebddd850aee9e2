// The page's count of rare tokens is the one that's defined, and it grows with the quorum.
part of rarity

pub proof fn counts_as_defined(material: Material, quorum: Quorum) {
  require material.submissions.all_distinct(it => it.id)
  claim if Analysis(material) returns analysis
      and Census(analysis.papers) returns census
      and Rarity(census, analysis.pairs, quorum) returns rarity {
    every pair in analysis.pairs {
      rarity.in_pair(pair) == rare_tokens(pair, works_of(analysis.papers), quorum)
    }
  }

  if Analysis(material) returns analysis {
    prove analysis.papers.all_distinct(paper => paper.id)
    prove are_pairs_in(analysis.pairs, analysis.papers)
  }
}

pub proof fn grows_with_the_quorum(pair: Pair, class: [[Symbol]], low: Int, high: Int) {
  require low <= high
  claim rare_tokens(pair, class, low) <= rare_tokens(pair, class, high)
}

proof fn marks_give_the_total(
  pair: Pair,
  left: [Bool],
  right: [Bool],
  class: [[Symbol]],
  quorum: Int,
) {
  require marks_common(left, pair.left.work.symbols, class, quorum)
  require marks_common(right, pair.right.work.symbols, class, quorum)
  claim pair.found.runs.sum(run => unmarked_in(left, right, run))
    == rare_tokens(pair, class, quorum)
}
