// Splits the queue into the pairs to read first, and the rest.
import ./analysis { Pair }
import ./assignment { PairId, Verdict }
import ./rarity { Rarity }

// This is as many as make a passage.
const enough_rare_tokens = 16

// When most of two students' work is alike, it's worth a look however many others have it.
const high_score = 80

pub type Groups { pub readonly first: List<Pair>, pub readonly rest: List<Pair> }

pub fn Groups.new(
  queue: [Pair],
  rarity: Rarity,
  verdicts: Map<PairId, Verdict>,
  noted: Set<PairId>,
) -> Groups {
  var first = List<Pair>(), rest = List<Pair>()
  for pair in queue {
    comes_first = rarity.in_pair(pair) >= enough_rare_tokens
      or pair.score >= high_score
      or noted.has(pair.id())
      or verdicts.get(pair.id()) is some(:discuss)
    if comes_first { first.push(pair) } else { rest.push(pair) }
  }

  first.sort_by(pair => -rarity.in_pair(pair))
  Groups { first, rest }
}
