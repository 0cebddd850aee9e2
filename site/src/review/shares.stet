// How much of each student's work is rare code that she shares, over all her pairs.
import ../comparing/tiling { Percent }
import ../reading/pieces { Symbol }
import ./analysis {
  Analysis, Pair, are_among, disguises_keep_every_pair, disguises_move_no_score, reads_the_same,
}
import ./assignment { Material, Quorum }
import ./census { Census, works_of }
import ./paper { Paper }
import ./rarity { Rarity, counts_as_defined, counts_either_side, is_rare_token, rare_tokens }

part shares_proofs

spec fn is_rare_for(id: Int, at: Int, pair: Pair, class: [[Symbol]], quorum: Int) -> Bool {
  (pair.left.id == id and is_rare_token(pair, true, at, class, quorum))
    or (pair.right.id == id and is_rare_token(pair, false, at, class, quorum))
}

// A student's rare shared code is those of her tokens that are rare in any of her pairs.
spec fn rare_shared(paper: Paper, pairs: [Pair], class: [[Symbol]], quorum: Int) -> Int {
  range_list(0, paper.work.symbols.size)
    .count(at => any pair in pairs { is_rare_for(paper.id, at, pair, class, quorum) })
}

// So many of a student's tokens that count are rare in one of her pairs.
pub data Share { rare: Size, own: Size } where rare <= own

// It's rounded down.
pub fn Share.percent(self) -> Percent {
  claim if @own == 0 { result == 0 } else { result * @own <= 100 * @rare < (result + 1) * @own }

  if @own == 0 { 0 } else { @rare * 100 / @own }
}

// As in "18 (48%)".
pub fn Share.brief(self) -> Text { "{@rare} ({@percent()}%)" }

pub fn Share.in_full(self) -> Text {
  "Rare shared code over all pairs: {@rare} of {@own.with_noun("token", "tokens")} ({@percent()}%)"
}

pub type Shares { by_student: Map<Int, Share> }

// The rarity is this analysis's own, and an id stands for one student.
spec fn is_sound(analysis: Analysis, rarity: Rarity) -> Bool {
  analysis.papers.all_distinct(it => it.id) and every pair in analysis.pairs {
    rarity.is_true_of(pair, works_of(analysis.papers))
      and pair.left.id != pair.right.id
      and (any it in analysis.papers { identical(it, pair.left) })
      and any it in analysis.papers { identical(it, pair.right) }
  }
}

// It's given no verdicts and no groups, so every pair goes in.
pub fn Shares.new(analysis: Analysis, rarity: Rarity) -> Shares {
  claim if is_sound(analysis, rarity) {
    every paper in analysis.papers {
      result.by_student.get(paper.id) is some(share)
        and share.own == paper.work.symbols.size
        and share.rare
          == rare_shared(paper, analysis.pairs, works_of(analysis.papers), rarity.quorum)
    }
  }

  Shares { by_student: Map.of(analysis.papers, it => (it.id, share_of(it, analysis, rarity))) }
}

pub fn Shares.of_student(self, id: Int) -> Share { @by_student[id] }

// Her tokens are marked and then counted, so one that's in several pairs counts once.
fn share_of(paper: Paper, analysis: Analysis, rarity: Rarity) -> Share {
  spec class = works_of(analysis.papers)
  claim result.own == paper.work.symbols.size
  claim if is_sound(analysis, rarity) {
    result.rare == rare_shared(paper, analysis.pairs, class, rarity.quorum)
  }

  var marks = List.filled(paper.work.symbols.size, false)
  for done, pair in analysis.pairs {
    invariant if is_sound(analysis, rarity) {
      every at, mark in marks {
        mark == any it in analysis.pairs[..done] {
          is_rare_for(paper.id, at, it, class, rarity.quorum)
        }
      }
    }

    is_left = pair.left.id == paper.id
    proof counts_either_side(pair, is_left, class, rarity.quorum)
    if pair.id().has(paper.id) and rarity.in_pair(pair) > 0 {
      rarity.mark(edit marks, pair, is_left)
    }
  }

  Share { rare: marks.count(it => it), own: marks.size }
}
