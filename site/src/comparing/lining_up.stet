// Lines a student's tokens up with a starter's, whether or not it has blanks for her to fill in.
//
// Names and comments mustn't matter, so nothing says where the blanks are. She may have put code
// anywhere, and may have replaced anything that could be a stand-in. Of all such lineups, this
// finds the one that keeps the most of the starter with the fewest gaps.
import ./seams { Seam, seam_of }
import ./slots { Slot, SymbolId, ends_stub, is_mark, name_id, starts_stub }

// A search takes a step for each slot against each of her tokens. So a long one is cut in two
// wherever there's a sure place for it, and a very long one is cut even at a guess.
const quick_steps = 1 << 17
const max_steps = 1 << 24
const blind_slots = 32

// This matches no token. It holds each half to its seam, where a gap would otherwise be free.
const pin = Slot { symbol_id: 0, starts_line: true, may_be_stand_in: false }

// Where each slot is in her code, or none for one that was replaced or left out. Each line is there
// or left out as a whole. Unless lines may be left out, there may be no answer at all.
pub fn line_up(slots: [Slot], hers: [SymbolId], skipping: Skipping = :no_lines) -> List<Int?>? {
  // What she left just as it was needs no search.
  if slots.size == hers.size and every at in 0..hers.size { slots[at].symbol_id == hers[at] } {
    return List<Int?>.filled_by(hers.size, at => at)
  }

  steps = Int(slots.size) * (hers.size + 1)
  seam = if steps > quick_steps { seam_of(slots, hers) } else { none }
  if seam is some(found) and (found.is_sure or steps > max_steps) {
    (above, from) = try line_up_to(found, slots, hers, skipping)
    return above + try line_up_from(from, slots[above.size..], hers, skipping)
  }

  search(slots, hers, skipping)
}

// The same with no line left out, but cut at seams that are known already, if there are any.
pub fn line_up_at(seams: [Seam], slots: [Slot], hers: [SymbolId]) -> List<Int?>? {
  var (places, start) = try line_up_to(try seams.first(), slots, hers, :no_lines)
  for Seam { cut, at, .. } in seams[1..] {
    (part, room) = (slots[places.size..cut], hers[start..at])
    found = try line_up_from(0, part + [pin], room + [pin.symbol_id], :no_lines)
    places += found[..part.size].map(place => place.map(it => start + it))
    start = at
  }

  places + try line_up_from(start, slots[places.size..], hers, :no_lines)
}

pub fn line_up_from(
  start: Int,
  slots: [Slot],
  hers: [SymbolId],
  skipping: Skipping,
) -> List<Int?>? {
  places = try line_up([pin] + slots, [pin.symbol_id] + hers[start..], skipping)
  places[1..].map(place => place.map(at => start + at - 1))
}

// The places of the slots before a seam, and where her code goes on from them.
fn line_up_to(
  seam: Seam,
  slots: [Slot],
  hers: [SymbolId],
  skipping: Skipping,
) -> (List<Int?>, Int)? {
  Seam { cut, at, is_sure } = seam
  if is_sure {
    end = Slot { ..pin, starts_line: slots[cut].starts_line }
    places = try line_up(slots[..cut] + [end], hers[..at] + [end.symbol_id], skipping)
    return (places[..cut].list(), at)
  }

  // A guess leaves room to spare, which the lines mustn't slide into. And the last places are
  // chosen blind to what follows them, so those are given up.
  places = try line_up_from(0, slots[..cut], hers[..at], skipping)
  for index in cut - blind_slots..cut {
    if places[index] is some(place) { return (places[..index].list(), place) }
  }

  (places, at)
}

// How good a lineup is of all that follows some slot and token. It's one number, since a search
// compares millions, and a float, since a browser has quick lists of those. The whole part is its
// worth. The fraction gives the step at which it first keeps a token, counted back from the last,
// or is 0 if it keeps none. So a tie goes to the earlier.
type Rating = F64

const step_fraction = 0.5 / F64(max_steps)
const impossible = -F64.infinity()

fn first_step(rating: Rating) -> i32 {
  i32(((rating - rating.floor()) / step_fraction).to_int() else panic("the lineup is possible"))
}

// A lineup gains by each token that it keeps, and pays for each gap and for the lines that it
// leaves out. It also pays 1 for each token in a gap, so of two equals the tighter wins.
const token_worth = 4096.0
const gap_cost = 1.75 * token_worth

// Whether lines may be left out. To leave out few stretches, a lineup gives up a short line that
// stands alone, which her own code might have by chance. To leave out few lines, it takes any.
pub table Skipping | stretch_cost: F64  | line_cost: F64 {
  no_lines         | -impossible        | 0.0
  few_stretches    | 12.0 * token_worth | 0.0
  few_lines        | 0.0                | 4.0 * token_worth
}

// Works back from the last slot. For each of her tokens it knows the best lineup of the rest, both
// when the token before was kept and when a gap is open already.
fn search(slots: [Slot], hers: [SymbolId], skipping: Skipping) -> List<Int?>? {
  width = hers.size + 1
  steps = slots.size * width
  (within_line, between_lines) = gap_sizes_in(hers)
  (stretch_cost, line_cost) = (skipping.stretch_cost, skipping.line_cost)
  var next_kept = List.filled(steps + 1, i32(0))

  // Her own code may go on after the starter's, so every lineup ends in a gap, of any length.
  var after_token = List.filled(width, -gap_cost)
  var in_gap = List.filled(width, 0.0), from_later_line = List.filled(width, 0.0)
  var past_stub = List<Rating>()
  for index, slot in reverse slots {
    // A gap may take the place of a whole stub, just as it may of a stand-in.
    if ends_stub(slots, index) { past_stub = in_gap }
    may_skip_stub = starts_stub(slots, index)
    follows_name = slots.get(index - 1)?.symbol_id == name_id

    // A body that replaces a stub pairs up its braces, as any other blank does.
    gap_sizes = if slot.starts_line and slot.role is :heading | :other {
      between_lines[..]
    } else {
      within_line[..]
    }

    var beyond = impossible
    for at in reverse 0..width {
      var kept = impossible
      if at < hers.size and hers[at] == slot.symbol_id and beyond > impossible {
        step = steps - index * width - at
        next_kept[step] = first_step(beyond)
        kept = beyond.floor() + token_worth + F64(step) * step_fraction
      }

      var best = kept
      if slot.may_be_stand_in { best = max(best, in_gap[at]) }
      if may_skip_stub { best = max(best, past_stub[at]) }
      size = gap_sizes[at]
      if size > 0 { best = max(best, in_gap[at + size] - F64(size)) }
      if slot.starts_line and skipping != :no_lines {
        without_line = from_later_line[at] - line_cost
        from_later_line[at] = max(best, without_line)
        best = max(best, without_line - stretch_cost)
      }

      // A name that her code goes on from, as in `x[0]`, may only pass for a stand-in by chance.
      doubt = if follows_name and at < hers.size and is_mark(hers[at]) { token_worth } else { 0.0 }
      beyond = after_token[at]
      after_token[at] = max(kept, best - gap_cost - doubt)
      in_gap[at] = best
    }
  }

  // It also begins in one.
  best = in_gap.max_by(it => it) else impossible
  if best == impossible { return none }

  var places = List<Int?>.filled(slots.size, none), step = first_step(best)
  while step > 0 {
    places[(steps - step) / width] = (steps - step) % width
    step = next_kept[step]
  }

  places
}

// How far a gap goes on from each token, within a line and between two. It takes a bracket whole,
// and in a line it can't close one, which is shown by 0. She may put a block around a line, though.
fn gap_sizes_in(hers: [SymbolId]) -> (List<i32>, List<i32>) {
  var within_line = List.filled(hers.size, i32(1)), between_lines = copy within_line
  var open = List<Int>()
  for at, id in hers {
    if id is '(' | '[' | '{' { open.push(at) }
    if id is not ')' | ']' | '}' { continue }

    within_line[at] = 0
    start = open.pop() else continue
    within_line[start] = i32(at + 1 - start)
    if id != '}' { between_lines[start] = within_line[start] }
  }

  (within_line + [0], between_lines + [0])
}
