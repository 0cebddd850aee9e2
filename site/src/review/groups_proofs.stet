// The rules that compare the groups at two quorums, or before and after a disguise.
part of groups

// Raising the quorum never lowers a pair's rare tokens, or takes it out of Read first.
pub proof fn a_higher_quorum_hides_nothing(
  material: Material,
  verdicts: Map<PairId, Verdict>,
  noted: Set<PairId>,
  low: Quorum,
  high: Quorum,
) {
  require material.submissions.all_distinct(it => it.id) and low <= high
  claim if Analysis(material) returns analysis
      and Census(analysis.papers) returns census
      and Rarity(census, analysis.pairs, low) returns before
      and Rarity(census, analysis.pairs, high) returns after {
    (every pair in analysis.pairs { before.in_pair(pair) <= after.in_pair(pair) })
      and if analysis.queue(verdicts, noted) returns queue
          and Groups(queue, before, verdicts, noted) returns lower
          and Groups(queue, after, verdicts, noted) returns higher {
            every pair in lower.first { higher.first.has(pair) }
          }
  }

  counts_as_defined(material, low)
  counts_as_defined(material, high)
  if Analysis(material) returns analysis {
    spec class = works_of(analysis.papers)
    prove every pair in analysis.pairs {
      rare_tokens(pair, class, low) <= rare_tokens(pair, class, high)
    } by {
      grows_with_the_quorum(pair, class, low, high)
    }

    if Census(analysis.papers) returns census
        and Rarity(census, analysis.pairs, low) returns before
        and Rarity(census, analysis.pairs, high) returns after
        and analysis.queue(verdicts, noted) returns queue {
      more_rare_tokens_keep_a_pair_first(queue, before, after, verdicts, noted)
    }
  }
}

proof fn more_rare_tokens_keep_a_pair_first(
  queue: [Pair],
  before: Rarity,
  after: Rarity,
  verdicts: Map<PairId, Verdict>,
  noted: Set<PairId>,
) {
  require every pair in queue { before.in_pair(pair) <= after.in_pair(pair) }
  claim if Groups(queue, before, verdicts, noted) returns lower
      and Groups(queue, after, verdicts, noted) returns higher {
    every pair in lower.first { higher.first.has(pair) }
  }
}

// Edits that leave the shapes alone change no pair's rare tokens, nor whether it's read first.
pub proof fn disguises_move_no_pair(
  plain: Material,
  disguised: Material,
  verdicts: Map<PairId, Verdict>,
  noted: Set<PairId>,
  quorum: Quorum,
) {
  require reads_the_same(plain, disguised) and plain.submissions.all_distinct(it => it.id)
  claim if Analysis(plain) returns before
      and Census(before.papers) returns census_before
      and Rarity(census_before, before.pairs, quorum) returns rarity_before
      and Analysis(disguised) returns after
      and Census(after.papers) returns census_after
      and Rarity(census_after, after.pairs, quorum) returns rarity_after {
    every one in before.pairs {
      every other in after.pairs {
        if one.id() == other.id() {
          rarity_before.in_pair(one) == rarity_after.in_pair(other)
            and is_read_first(one, rarity_before, verdicts, noted)
              == is_read_first(other, rarity_after, verdicts, noted)
        }
      }
    }
  }

  disguises_move_no_score(plain, disguised)
  counts_as_defined(plain, quorum)
  counts_as_defined(disguised, quorum)
  if Analysis(plain) returns before and Analysis(disguised) returns after {
    spec class = works_of(before.papers)
    prove identical(works_of(after.papers), class)
    prove every one in before.pairs {
      every other in after.pairs {
        if one.id() == other.id() {
          rare_tokens(one, class, quorum) == rare_tokens(other, class, quorum)
        }
      }
    }
  }
}
