// Splits the queue into the pairs to read first, and the rest.
import ./analysis { Analysis, Pair, disguises_move_no_score, reads_the_same }
import ./assignment { Material, PairId, Quorum, Verdict }
import ./census { Census, works_of }
import ./rarity { Rarity, counts_as_defined, grows_with_the_quorum, rare_tokens }

part groups_proofs

// This is as many as make a passage.
const enough_rare_tokens = 16

// When most of two students' work is alike, it's worth a look however many others have it.
const high_score = 80

pub type Groups { pub readonly first: List<Pair>, pub readonly rest: List<Pair> }

spec fn is_read_first(
  pair: Pair,
  rarity: Rarity,
  verdicts: Map<PairId, Verdict>,
  noted: Set<PairId>,
) -> Bool {
  rarity.in_pair(pair) >= 16
    or pair.score >= 80
    or noted.has(pair.id())
    or verdicts.get(pair.id()) == some(Verdict.discuss)
}

pub fn Groups.new(
  queue: [Pair],
  rarity: Rarity,
  verdicts: Map<PairId, Verdict>,
  noted: Set<PairId>,
) -> Groups {
  // Every queued pair is in exactly one group.
  claim is_permutation(result.first + result.rest, queue)
  claim every pair in result.first { is_read_first(pair, rarity, verdicts, noted) }
  claim every pair in result.rest { not is_read_first(pair, rarity, verdicts, noted) }

  // Folding never hides a note, or a pair on the discussion list.
  claim every pair in result.rest {
    not noted.has(pair.id()) and verdicts.get(pair.id()) != some(Verdict.discuss)
  }

  claim every i in 1..result.first.size {
    rarity.in_pair(result.first[i - 1]) >= rarity.in_pair(result.first[i])
  }

  claim if every i in 1..queue.size { queue[i - 1].score >= queue[i].score } {
    every i in 1..result.first.size {
      rarity.in_pair(result.first[i - 1]) > rarity.in_pair(result.first[i])
        or result.first[i - 1].score >= result.first[i].score
    }
  }

  claim result.rest == queue.filter(pair => not is_read_first(pair, rarity, verdicts, noted))

  var first = queue.filter(pair => comes_first(pair, rarity, verdicts, noted))

  // The sort is stable, so ties keep this order.
  prove if every i in 1..queue.size { queue[i - 1].score >= queue[i].score } {
    every later in 0..first.size {
      every earlier in 0..later { first[earlier].score >= first[later].score }
    }
  }

  first.sort_by(pair => -rarity.in_pair(pair))
  Groups { first, rest: queue.filter(pair => not comes_first(pair, rarity, verdicts, noted)) }
}

fn comes_first(
  pair: Pair,
  rarity: Rarity,
  verdicts: Map<PairId, Verdict>,
  noted: Set<PairId>,
) -> Bool {
  rarity.in_pair(pair) >= enough_rare_tokens
    or pair.score >= high_score
    or noted.has(pair.id())
    or verdicts.get(pair.id()) is some(:discuss)
}
