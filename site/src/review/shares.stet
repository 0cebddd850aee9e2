// How much of each student's work is rare code that she shares, over all her pairs.
import ../comparing/tiling { Percent }
import ./analysis { Analysis, Pair }
import ./paper { Paper }
import ./rarity { Rarity }

// So many of a student's tokens that count are rare in one of her pairs.
pub data Share { rare: Size, own: Size } where rare <= own

// It's rounded down.
pub fn Share.percent(self) -> Percent {
  if @own == 0 { 0 } else { @rare * 100 / @own }
}

// As in "18 (48%)".
pub fn Share.brief(self) -> Text { "{@rare} ({@percent()}%)" }

pub fn Share.in_full(self) -> Text {
  "Rare shared code over all pairs: {@rare} of {@own.with_noun("token", "tokens")} ({@percent()}%)"
}

pub type Shares { by_student: Map<Int, Share> }

// It's given no verdicts and no groups, so every pair goes in.
pub fn Shares.new(analysis: Analysis, rarity: Rarity) -> Shares {
  Shares {
    by_student: Map.of(analysis.papers, it => (it.id, share_of(it, analysis.pairs, rarity))),
  }
}

pub fn Shares.of_student(self, id: Int) -> Share { @by_student[id] }

// Her tokens are marked and then counted, so one that's in several pairs counts once.
fn share_of(paper: Paper, pairs: [Pair], rarity: Rarity) -> Share {
  var marks = List.filled(paper.work.symbols.size, false)
  for pair in pairs {
    if pair.id().has(paper.id) and rarity.in_pair(pair) > 0 {
      rarity.mark(edit marks, pair, pair.left.id == paper.id)
    }
  }

  Share { rare: marks.count(it => it), own: marks.size }
}
