// The page's figure for each student is the one that's defined, and no disguise moves it.
part of shares

pub proof fn figures_are_as_defined(material: Material, quorum: Quorum) {
  require material.submissions.all_distinct(it => it.id)
  claim if Analysis(material) returns analysis
      and Census(analysis.papers) returns census
      and Rarity(census, analysis.pairs, quorum) returns rarity
      and Shares(analysis, rarity) returns shares {
    every paper in analysis.papers {
      shares.of_student(paper.id).own == paper.own.size
        and shares.of_student(paper.id).rare
          == rare_shared(paper, analysis.pairs, works_of(analysis.papers), quorum)
    }
  }

  the_page_is_sound(material, quorum)
}

proof fn the_page_is_sound(material: Material, quorum: Quorum) {
  require material.submissions.all_distinct(it => it.id)
  claim if Analysis(material) returns analysis
      and Census(analysis.papers) returns census
      and Rarity(census, analysis.pairs, quorum) returns rarity {
    is_sound(analysis, rarity)
  }

  counts_as_defined(material, quorum)
  if Analysis(material) returns analysis { prove analysis.papers.all_distinct(paper => paper.id) }
}

// Her figure hides nothing that one of her pairs shows, and is never more than they all add up to.
pub proof fn figures_agree_with_the_pairs(material: Material, quorum: Quorum) {
  require material.submissions.all_distinct(it => it.id)
  claim if Analysis(material) returns analysis
      and Census(analysis.papers) returns census
      and Rarity(census, analysis.pairs, quorum) returns rarity
      and Shares(analysis, rarity) returns shares {
    every paper in analysis.papers {
      agrees_with(shares.of_student(paper.id).rare, paper.id, analysis.pairs, rarity)
    }
  }

  the_page_is_sound(material, quorum)
  if Analysis(material) returns analysis
      and Census(analysis.papers) returns census
      and Rarity(census, analysis.pairs, quorum) returns rarity {
    prove every paper in analysis.papers {
      agrees_with(
        rare_shared(paper, analysis.pairs, works_of(analysis.papers), quorum),
        paper.id,
        analysis.pairs,
        rarity,
      )
    } by {
      stays_within_her_pairs(paper, analysis.pairs, rarity, works_of(analysis.papers))
    }
  }
}

spec fn agrees_with(figure: Int, id: Int, pairs: [Pair], rarity: Rarity) -> Bool {
  (every pair in pairs { rare_for(id, pair, rarity) <= figure })
    and figure <= pairs.sum(pair => rare_for(id, pair, rarity))
}

spec fn rare_for(id: Int, pair: Pair, rarity: Rarity) -> Int {
  if pair.id().has(id) { rarity.in_pair(pair) } else { 0 }
}

proof fn stays_within_her_pairs(paper: Paper, pairs: [Pair], rarity: Rarity, class: [[Symbol]]) {
  spec quorum = rarity.quorum

  require every pair in pairs {
    rarity.is_true_of(pair, class)
      and pair.left.id != pair.right.id
      and (pair.left.id != paper.id or identical(pair.left.value, paper))
      and (pair.right.id != paper.id or identical(pair.right.value, paper))
  }

  claim agrees_with(rare_shared(paper, pairs, class, quorum), paper.id, pairs, rarity)

  decreases pairs.size

  last = pairs.last() else return
  others = pairs[..pairs.size - 1]
  stays_within_her_pairs(paper, others, rarity, class)
  counts_either_side(last, last.left.id == paper.id, class, quorum)
  prove rare_for(paper.id, last, rarity) == range_list(0, paper.work.symbols.size)
    .count(at => is_rare_for(paper.id, at, last, class, quorum))
  count_of_either(
    paper.work.symbols.size,
    at => any pair in others { is_rare_for(paper.id, at, pair, class, quorum) },
    at => is_rare_for(paper.id, at, last, class, quorum),
    at => any pair in pairs { is_rare_for(paper.id, at, pair, class, quorum) },
  )
}

proof fn count_of_either(
  size: Size,
  one: fn(Int) -> Bool,
  other: fn(Int) -> Bool,
  either: fn(Int) -> Bool,
) {
  spec all = range_list(0, size)

  require every at in 0..size { either(at) == (one(at) or other(at)) }

  claim max(all.count(one), all.count(other))
    <= all.count(either)
    <= all.count(one) + all.count(other)
}

// Edits that leave the shapes alone change nobody's figure.
pub proof fn disguises_move_no_figure(plain: Material, disguised: Material, quorum: Quorum) {
  require reads_the_same(plain, disguised) and plain.submissions.all_distinct(it => it.id)
  claim if Analysis(plain) returns before
      and Census(before.papers) returns census_before
      and Rarity(census_before, before.pairs, quorum) returns rarity_before
      and Shares(before, rarity_before) returns shares_before
      and Analysis(disguised) returns after
      and Census(after.papers) returns census_after
      and Rarity(census_after, after.pairs, quorum) returns rarity_after
      and Shares(after, rarity_after) returns shares_after {
    every student in plain.submissions {
      shares_before.of_student(student.id) == shares_after.of_student(student.id)
    }
  }

  disguises_move_no_score(plain, disguised)
  disguises_keep_every_pair(plain, disguised)
  figures_are_as_defined(plain, quorum)
  figures_are_as_defined(disguised, quorum)
  if Analysis(plain) returns before and Analysis(disguised) returns after {
    spec class = works_of(before.papers)
    prove identical(works_of(after.papers), class)
    prove every i, one in before.papers {
      rare_shared(one, before.pairs, class, quorum)
        == rare_shared(after.papers[i], after.pairs, class, quorum)
    } by {
      same_pairs_give_the_same(one, after.papers[i], before.pairs, after.pairs, class, quorum)
    }
  }
}

proof fn same_pairs_give_the_same(
  one: Paper,
  other: Paper,
  before: [Pair],
  after: [Pair],
  class: [[Symbol]],
  quorum: Int,
) {
  require one.id == other.id and identical(one.work, other.work)
  require are_among(before, after) and are_among(after, before)
  claim rare_shared(one, before, class, quorum) == rare_shared(other, after, class, quorum)
}
