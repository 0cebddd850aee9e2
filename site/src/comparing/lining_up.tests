// A few marks and no brackets, so that a plain search can say whether the slots are all there.
type Mark = plus | minus | star

type Drawn { mark: Mark, starts_line: Bool, may_be_stand_in: Bool }

table id_of(mark: Mark) -> SymbolId {
  :plus  => '+'
  :minus => '-'
  :star  => '*'
}

fn slots_of(drawn: [Drawn]) -> List<Slot> {
  List.filled_by(drawn.size, at => Slot {
    symbol_id: id_of(drawn[at].mark),
    starts_line: at == 0 or drawn[at].starts_line,
    may_be_stand_in: drawn[at].may_be_stand_in,
  })
}

fn has_in_order(hers: [SymbolId], wanted: [SymbolId]) -> Bool {
  var found = 0
  for id in hers {
    if wanted.get(found) == id { found += 1 }
  }

  found == wanted.size
}

test "the slots are lined up just when she has all their fixed marks, in order" (
  drawn: List<Drawn>,
  written: List<Mark>,
) {
  (slots, hers) = (slots_of(drawn.first_items(12)), written.first_items(40).map(id_of))
  fixed = slots.filter(slot => not slot.may_be_stand_in).map(slot => slot.symbol_id)
  expect (line_up(slots, hers) is not none) == has_in_order(hers, fixed)
}

test "each line is there in order, or else is left out as a whole" (
  drawn: List<Drawn>,
  written: List<Mark>,
  skipping: Skipping,
) {
  (slots, hers) = (slots_of(drawn.first_items(40)), written.first_items(40).map(id_of))
  places = line_up(slots, hers, skipping: skipping) else {
    expect skipping == :no_lines
    return
  }

  var reached = 0, has_kept = false, has_lost = false
  for index, slot in slots {
    if slot.starts_line { (has_kept, has_lost) = (false, false) }
    if places[index] is some(at) {
      expect at >= reached and hers[at] == slot.symbol_id
      (reached, has_kept) = (at + 1, true)
    } else if not slot.may_be_stand_in {
      has_lost = true
    }

    expect not has_lost or (skipping != :no_lines and not has_kept)
  }
}
