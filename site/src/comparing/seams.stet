// Finds where a long starter and a submission can both be cut, so that each half is lined up alone.
import ./slots { Slot, SymbolId }

// A slot near the middle, and the same place in her code. If that isn't sure, it errs on the late
// side.
pub data Seam { cut: Int, at: Int, is_sure: Bool }

// One seam is tried for each keyword, mark or number that's near the middle, up to this many.
const kinds_to_try = 32

// This is long enough that her own code is unlikely to have it by chance.
const long_stretch = 32

// Each token that a guess overshoots by makes the search longer.
const max_overshoot = 1_000

// What's looked for on both sides, in the order that they're tried.
type Clue = one_token | one_token_at_its_depth | stretch

// If both sides have something equally often, the starter's nth is taken to be her nth. Failing
// that, the nearest counts give a guess.
pub fn seam_of(slots: [Slot], hers: [SymbolId]) -> Seam? {
  (starter, half) = (slots.map(slot => slot.symbol_id), slots.size / 2)
  if slots.size < long_stretch { return none }
  if hers.starts_with(starter.first_items(half + long_stretch)) {
    return Seam { cut: half, at: half, is_sure: true }
  }

  fixed =
    List.filled_by(half, offset => half / 2 + offset).filter(it => not slots[it].may_be_replaced())
  kinds = fixed.group_by(it => starter[it]).values().first_items(kinds_to_try)
  var best = Seam { cut: half, at: hers.size / 2, is_sure: false }, best_likeness = 0.0
  for clue in Clue.all {
    (left, right) = (seen_by(clue, starter), seen_by(clue, hers))
    for alike in kinds {
      cut = alike[alike.size / 2]
      wanted = left[cut..].first_items(if clue == :stretch { long_stretch } else { 1 })

      // A stand-in that's gone mustn't make up for a token that she added.
      given = positions_of(wanted, left).filter(it => not slots[it].may_be_replaced())
      found = positions_of(wanted, right)
      likeness = F64(min(given.size, found.size)) / F64(max(given.size, found.size))
      if likeness <= best_likeness { continue }

      rank = given.count(it => it < cut)
      latest = found[max(found.size - given.size + rank, 0)]
      at = min(latest, found[rank * found.size / given.size] + max_overshoot)
      (best, best_likeness) = (Seam { cut, at, is_sure: given.size == found.size }, likeness)
      if best.is_sure { return best }
    }
  }

  best
}

// By its depth in brackets, a line's own comma is told from most of those in its blanks.
fn seen_by(clue: Clue, ids: [SymbolId]) -> List<SymbolId> {
  if clue != :one_token_at_its_depth { return ids }

  var depth: SymbolId = 0, deep = List<SymbolId>()
  for id in ids {
    deep.push(id *% 256 +% depth)
    if id is '(' | '[' { depth += 1 }
    if id is ')' | ']' { depth -= 1 }
  }

  deep
}

fn positions_of(stretch: [SymbolId], ids: [SymbolId]) -> List<Int> {
  var positions = List<Int>()
  for at, id in ids {
    if id == stretch[0] and ids[at..].starts_with(stretch) { positions.push(at) }
  }

  positions
}
