// Finds where a long starter and a submission can both be cut, so that each half is lined up alone.
import ./slots { Code, Slot }
import ./work { shortest_run }

// A slot near the middle, and the same place in her code.
pub data Seam { cut: Int, at: Int, is_sure: Bool }

const seams_to_try = 13

// If both sides have some stretch equally often, the starter's nth is taken to be her nth. Failing
// that, the nearest counts give a guess.
pub fn seam_of(slots: [Slot], hers: [Code]) -> Seam? {
  (starter, half) = (slots.map(slot => slot.code), slots.size / 2)
  if half < shortest_run { return none }
  if hers.starts_with(starter[..half + shortest_run]) {
    return Seam { cut: half, at: half, is_sure: true }
  }

  fixed =
    List.filled_by(half, offset => half / 2 + offset).filter(it => not slots[it].may_be_stand_in)
  var best = Seam { cut: half, at: hers.size / 2, is_sure: false }, best_likeness = 0.0
  for size in [1, shortest_run] {
    for tried in 0..min(seams_to_try, fixed.size) {
      cut = fixed[tried * fixed.size / min(seams_to_try, fixed.size)]
      stretch = starter[cut..].first_items(size)
      (given, found) = (positions_of(stretch, starter), positions_of(stretch, hers))
      likeness = F64(min(given.size, found.size)) / F64(max(given.size, found.size))
      if likeness <= best_likeness { continue }

      at = found[given.count(it => it < cut) * found.size / given.size]
      (best, best_likeness) = (Seam { cut, at, is_sure: given.size == found.size }, likeness)
      if best.is_sure { return best }
    }
  }

  best
}

fn positions_of(stretch: [Code], codes: [Code]) -> List<Int> {
  var positions = List<Int>()
  for at, code in codes {
    if code == stretch[0] and codes[at..].starts_with(stretch) { positions.push(at) }
  }

  positions
}
