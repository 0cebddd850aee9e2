// Compares every two submissions, and puts the pairs in order.
import ../comparing/origins { Given }
import ../comparing/tiling { Match, Percent, compare }
import ../reading/tokens { shapes }
import ./assignment { Material, PairId, Verdict }
import ./paper { Paper }

pub type Pair {
  pub readonly left: Frozen<Paper>,
  pub readonly right: Frozen<Paper>,
  pub readonly found: Match,
  pub readonly score: Percent,
}

fn Pair.new(left: Frozen<Paper>, right: Frozen<Paper>) -> Pair {
  found = compare(left.work, right.work)
  Pair { left, right, score: found.score(), found }
}

pub fn Pair.id(self) -> PairId { PairId { left: @left.id, right: @right.id } }

pub fn Pair.names(self) -> Text { "{@left.student} & {@right.student}" }

pub fn Pair.shares_code(self) -> Bool { not @found.runs.is_empty() }

pub fn Pair.summary(self) -> Text {
  if not @shares_code() { return "None of their own code is shared." }

  "{@found.shared()} tokens match, out of {@left.own.size} that count for {@left.student} "
    + "and {@right.own.size} for {@right.student}."
}

// `pairs` has every pair, even if it shares nothing, with the most alike first.
pub type Analysis { pub readonly papers: List<Frozen<Paper>>, pub readonly pairs: List<Pair> }

pub fn Analysis.new(material: Material) -> Analysis {
  claim every pair in result.pairs {
    pair.score == compare(pair.left.work, pair.right.work).score()
  }

  claim every i in 1..result.pairs.size { result.pairs[i - 1].score >= result.pairs[i].score }

  taught = material.lessons.flat_map(lesson => lesson.versions.map(it => it.symbols))
  given = Given(shapes(material.language, material.starter), taught)
  papers = material.submissions.map(it => Frozen.of(Paper(it, material.language, given)))
  var pairs = List<Pair>()
  for position, left in papers {
    for right in papers[position + 1..] { pairs.push(Pair(left, right)) }
  }

  pairs.sort_by(pair => -pair.score)
  Analysis { papers, pairs }
}

// A pair that has a verdict stays in the queue, even once it has nothing left in common, so that
// the teacher can think again.
pub fn Analysis.queue(self, verdicts: Map<PairId, Verdict>) -> List<Pair> {
  @pairs.filter(pair => pair.shares_code() or verdicts.has(pair.id()))
}

// The next pair that has no verdict, going down the queue and then round from its top.
pub fn next_undecided(queue: [Pair], verdicts: Map<PairId, Verdict>, current: PairId?) -> PairId? {
  ids = queue.map(pair => pair.id())
  position = ids.find_where(id => id == current) else 0
  (ids[position..] + ids[..position]).first_where(id => id != current and not verdicts.has(id))
}
