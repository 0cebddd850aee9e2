// Says which of the lines that a search found to believe. Among all that she wrote, a few will pass
// for some of those that she deleted, so a line is believed only along with its neighbors.
import ./slots { Slot, starts_stub }
import ./spans { Span, stretches }
import ./work { shortest_run }

// Where the lines were looked for. A wide scope is all of her work, or so much that only a search
// that finds nearly every line can be believed.
pub type Scope = wide | in_place | elsewhere

// Each token that she deleted has a chance to pass for each that she wrote.
const few_chances = shortest_run * shortest_run

// A stretch of lines that's all there, but elsewhere, needs this much weight.
pub const lightest_move = 6

// `lines` are among the slots, and `places` among `size` tokens of hers. Returns the places without
// those that may be chance.
pub fn believed(
  slots: [Slot],
  lines: [Span],
  take places: List<Int?>,
  scope: Scope,
  size: Int,
) -> List<Int?> {
  is_there = lines.map(line => {
    every at in line.start..line.end { places[at] is not none or slots[at].may_be_replaced() }
  })

  blocks =
    stretches(is_there).map(it => Span { start: lines[it.start].start, end: lines[it.end - 1].end })
  deleted = slots.size - blocks.sum(block => block.size())
  written = size - places.count(place => place is not none)
  is_little_deleted = deleted < shortest_run or is_there.count(it => not it) == 1
  is_believed = match scope {
    :wide => is_little_deleted
    :in_place => is_little_deleted or 3 * deleted <= slots.size or deleted * written < few_chances
    :elsewhere => deleted == 0 and lines.size > 1 and weight(slots, places) >= lightest_move
  }

  if is_believed { return places }
  if scope == :wide { return [] }

  for Span { start, end } in blocks {
    if weight(slots[start..end], places[start..end]) < shortest_run {
      places[start..end].fill(none)
    }
  }

  places
}

// The tokens that were found, less two for each stretch of her code between them. What she was
// meant to replace counts as one that was found, if it's a stub or a line's only token.
fn weight(slots: [Slot], places: [Int?]) -> Int {
  var total = 0, next: Int? = none
  for index, place in places {
    if place is some(at) {
      total += if next is none or next == at { 1 } else { -1 }
      next = at + 1
    } else if starts_stub(slots, index) or is_alone_on_line(slots, index) {
      (total, next) = (total + 1, none)
    }
  }

  total
}

fn is_alone_on_line(slots: [Slot], at: Int) -> Bool {
  slots[at].starts_line and (slots.get(at + 1)?.starts_line else true)
}
