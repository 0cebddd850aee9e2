// Compares every two submissions, and puts the pairs in order.
import ../comparing/origins { Given, comes_from }
import ../comparing/starter { are_lines_of }
import ../comparing/tiling { Match, Percent, compare }
import ../reading/pieces { Symbol }
import ../reading/tokens { shapes, shapes_of, symbols_of }
import ./assignment { Assignment, Material, PairId, Verdict }
import ./paper { Paper }

part analysis_proofs

pub type Pair {
  pub readonly left: Frozen<Paper>,
  pub readonly right: Frozen<Paper>,
  pub readonly found: Match,
  pub readonly score: Percent,
}
  claim @found.left_size == @left.work.symbols.size
    and @found.right_size == @right.work.symbols.size

fn Pair.new(left: Frozen<Paper>, right: Frozen<Paper>) -> Pair {
  found = compare(left.work, right.work)
  Pair { left, right, score: found.score(), found }
}

pub fn Pair.id(self) -> PairId { PairId { left: @left.id, right: @right.id } }

pub fn Pair.names(self) -> Text { "{@left.student} & {@right.student}" }

pub fn Pair.shares_code(self) -> Bool { not @found.runs.is_empty() }

pub fn Pair.summary(self) -> Text {
  if not @shares_code() { return "None of their own code is shared." }

  "{@found.shared()} tokens match, out of {@left.own.size} that count for {@left.student} "
    + "and {@right.own.size} for {@right.student}."
}

// `pairs` has every pair, even if it shares nothing, with the most alike first.
pub type Analysis {
  pub readonly papers: List<Frozen<Paper>>,
  pub readonly pairs: List<Pair>,
  // Every version of every lesson.
  pub readonly taught: List<List<Symbol>>,
}

pub fn Analysis.new(material: Material) -> Analysis {
  // Each submission is read against this assignment's own starter and lessons.
  claim result.papers.size == material.submissions.size
  claim every i, submission in material.submissions {
    identical(result.papers[i].value, Paper(submission, material.language, given_in(material)))
  }

  claim every paper in result.papers {
    every at in paper.own {
      not was_given(material, symbols_of(material.language, paper.code.char_list()), at)
    }
  }

  // Every two students make one pair, and nobody is paired with herself.
  claim has_each_pair_once(result.pairs, result.papers)
  claim every pair in result.pairs {
    pair.found == compare(pair.left.work, pair.right.work) and pair.score == pair.found.score()
  }

  claim every i in 1..result.pairs.size { result.pairs[i - 1].score >= result.pairs[i].score }

  given = given_in(material)
  papers = material.submissions.map(it => Frozen.of(Paper(it, material.language, given)))
  prove every paper in papers {
    every at in paper.own {
      not was_given(material, symbols_of(material.language, paper.code.char_list()), at)
    }
  } by {
    accounts_for_what_was_given(
      material,
      given,
      symbols_of(material.language, paper.code.char_list()),
    )
  }

  var pairs = pairs_of(papers)
  pairs.sort_by(pair => -pair.score)
  Analysis { papers, pairs, taught: taught_in(material) }
}

// Whether a token is in a run from the starter, or from any version of any lesson.
pub spec fn was_given(material: Material, symbols: [Symbol], at: Int) -> Bool {
  comes_from(symbols, at, symbols_of(material.language, material.starter.char_list()))
    or any lesson in material.lessons {
      any version in lesson.versions { comes_from(symbols, at, version.symbols) }
    }
}

fn given_in(material: Material) -> Given {
  spec starter = shapes_of(material.language, material.starter.char_list())
  claim result.starter.work.symbols == starter.map(token => token.symbol)
  claim are_lines_of(result.starter.lines, starter, result.starter.slots)
  claim result.lessons.works.map(lesson => lesson.symbols).starts_with(taught_in(material))

  Given(shapes(material.language, material.starter), taught_in(material))
}

fn taught_in(material: Material) -> List<List<Symbol>> {
  material.lessons.flat_map(lesson => lesson.versions.map(it => it.symbols))
}

spec fn is_pair_of(pair: Pair, left: Frozen<Paper>, right: Frozen<Paper>) -> Bool {
  identical(pair.left, left) and identical(pair.right, right)
}

spec fn has_each_pair_once(pairs: [Pair], papers: [Frozen<Paper>]) -> Bool {
  2 * pairs.size == papers.size * (papers.size - 1)
    and (every second in 0..papers.size {
      every first in 0..second {
        any pair in pairs { is_pair_of(pair, papers[first], papers[second]) }
      }
    })
    and every pair in pairs {
      any second in 0..papers.size {
        any first in 0..second { is_pair_of(pair, papers[first], papers[second]) }
      }
    }
}

fn pairs_of(papers: [Frozen<Paper>]) -> List<Pair> {
  claim has_each_pair_once(result, papers)
  claim every pair in result {
    pair.found == compare(pair.left.work, pair.right.work) and pair.score == pair.found.score()
  }

  var pairs = List<Pair>()
  for position, left in papers {
    invariant 2 * pairs.size == position * (2 * papers.size - position - 1)
    invariant every second in 0..papers.size {
      every first in 0..min(second, position) {
        any pair in pairs { is_pair_of(pair, papers[first], papers[second]) }
      }
    }

    for other in position + 1..papers.size { pairs.push(Pair(left, papers[other])) }
  }

  pairs
}

// A pair that has a verdict stays in the queue, even once it has nothing left in common, so that
// the teacher can think again. So does one that has a note, or she couldn't get to it.
pub fn Analysis.queue(self, verdicts: Map<PairId, Verdict>, noted: Set<PairId>) -> List<Pair> {
  claim every pair in @pairs {
    result.has(pair)
      == (pair.found.runs.size > 0
        or verdicts.has(PairId { left: pair.left.id, right: pair.right.id })
        or noted.has(PairId { left: pair.left.id, right: pair.right.id }))
  }

  claim every pair in result {
    any it in @pairs { identical(it, pair) }
  }

  claim if every i in 1..@pairs.size { @pairs[i - 1].score >= @pairs[i].score } {
    every i in 1..result.size { result[i - 1].score >= result[i].score }
  }

  @pairs.filter(pair => pair.shares_code() or verdicts.has(pair.id()) or noted.has(pair.id()))
}

// The next pair that has no verdict, going down the queue and then round from its top.
pub fn next_undecided(queue: [Pair], verdicts: Map<PairId, Verdict>, current: PairId?) -> PairId? {
  ids = queue.map(pair => pair.id())
  position = ids.find_where(id => id == current) else 0
  (ids[position..] + ids[..position]).first_where(id => id != current and not verdicts.has(id))
}
