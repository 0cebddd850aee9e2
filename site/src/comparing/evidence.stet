// Says what to believe. Among all that she wrote, a few lines will pass for some of those that she
// deleted, so a line is believed only along with its neighbors. The rules that are named here are
// README.md's, under "Starter code that a student deleted or moved".
import ./lining_up { Skipping }
import ./slots { Slot, starts_stub }
import ./spans { Span, extent_of, stretches }
import ./starter { Starter }
import ./work { Run }

// With fewer of the starter's tokens missing than this, there's little for her code to pass for.
const many_missing = 16

// Each token that she deleted has a chance to pass for each that she wrote.
const many_chances = 256

// Lines in a row are believed anywhere at the first weight, and at the second if they're all that's
// missing there.
const sure_weight = 16
pub const lightest_move = 6

// Among more of her tokens than this, nearly any short line's keywords and punctuation turn up by
// chance. So it takes some number of slots to show that lines are really there.
const small_room = 64
const fewest_slots_in_a_crowd = 32

// Where some missing lines are looked for, and how readily one of them is left out.
pub table Scope | skipping: Skipping {
  whole_file    | :few_stretches
  in_place      | :few_stretches
  line_by_line  | :few_lines
  elsewhere     | :few_stretches
}

// Whether it has so many of her tokens that only a search that finds nearly every line is believed.
pub fn Scope.is_wide(self, room: Span) -> Bool { self == :whole_file or @is_crowded(room) }

fn Scope.is_crowded(self, room: Span) -> Bool { self == :line_by_line and room.size() > small_room }

// Whether anything that a search finds of these slots could be believed. A stub is looked for only
// by its heading, or her own `throw` in any block could pass for it.
pub fn Scope.could_believe(self, slots: [Slot], room: Span) -> Bool {
  slots.any(slot => slot.role != :stub)
    and (not @is_crowded(room) or slots.size >= fewest_slots_in_a_crowd)
}

// The rules "In place" and "In a row". Returns the places that a search of a room found for some
// slots, without those that may be chance. `lines` are among those slots.
pub fn Scope.believed(
  self,
  slots: [Slot],
  lines: [Span],
  room: Span,
  take places: List<Int?>,
) -> List<Int?> {
  is_there = lines.map(line => {
    every at in line.start..line.end { places[at] is not none or slots[at].may_be_replaced() }
  })

  blocks = stretches(is_there).map(it => extent_of(lines[it.start..it.end]))
  deleted = slots.size - blocks.sum(block => block.size())
  written = room.size() - places.count(place => place is not none)
  is_little_deleted = deleted < many_missing or is_there.count(it => not it) == 1
  if @is_wide(room) {
    return if is_little_deleted { places } else { [] }
  }

  is_all_believed = if self == :elsewhere {
    deleted == 0 and lines.size > 1 and weight(slots, places) >= lightest_move
  } else {
    is_little_deleted or 3 * deleted <= slots.size or deleted * written < many_chances
  }

  if is_all_believed { return places }

  for Span { start, end } in blocks {
    if weight(slots[start..end], places[start..end]) < sure_weight { places[start..end].fill(none) }
  }

  places
}

// The tokens that were found, less two for each stretch of her code between them. What she was
// meant to replace counts as one that was found, if it's a stub or a line's only token.
fn weight(slots: [Slot], places: [Int?]) -> Int {
  var total = 0, next: Int? = none
  for index, place in places {
    if place is some(at) {
      total += if next is none or next == at { 1 } else { -1 }
      next = at + 1
    } else if starts_stub(slots, index) or is_alone_on_line(slots, index) {
      (total, next) = (total + 1, none)
    }
  }

  total
}

fn is_alone_on_line(slots: [Slot], at: Int) -> Bool {
  slots[at].starts_line and (slots.get(at + 1)?.starts_line else true)
}

// A run is only chance if it has a heading that was found somewhere else.
pub fn is_chance(run: Run, slots: [Slot], places: [Int?]) -> Bool {
  any token in run.left..run.left + run.size {
    slots[token].role == :heading
      and places[token] is some(at)
      and at != token - run.left + run.right
  }
}

// The rule "Touching", for a whole line among some missing tokens. Those between it and what it
// touches may be gone, but not so many on both sides that any line would do.
pub fn is_near_an_end(line: Span, missing: Span) -> Bool {
  min(line.start - missing.start, missing.end - line.end) < many_missing
}

// That rule's exception, for a line above one that she may have replaced whole, such as a `pass`.
pub fn heads_a_replaceable_line(starter: Starter, index: Int) -> Bool {
  starter.lines.get(index + 1) is some(next)
    and starter.slots[next.start..next.end].all(slot => slot.may_be_replaced())
}

// Whether so few tokens are missing that a whole line of them is believed anywhere in its place.
pub fn is_little(missing: Span) -> Bool { missing.size() < many_missing }
