// The starter code, read once for the whole class.
import ../reading/tokens { Shape }
import ./slots { Numbering, Slot, is_inside_stub }
import ./spans { Span, are_cut_at, cut_at, extent_of }
import ./stubs { Stubbed, stubbed_in }
import ./work { Work }

// A search gets just a slice of the slots, so each slot says all that there is to know about its
// token. `lines` and `functions` index the slots, for the passes that go by those.
pub type Starter {
  pub readonly work: Work,
  pub readonly numbering: Numbering,
  pub readonly slots: List<Slot>,
  pub readonly lines: List<Span>,
  pub readonly functions: List<Stubbed>,
}
  claim are_cut_at(@lines, @slots.map(slot => slot.starts_line))

pub fn Starter.new(tokens: [Shape]) -> Starter {
  claim result.work.symbols == tokens.map(token => token.symbol)
  claim are_lines_of(result.lines, tokens, result.slots)

  // Stand-ins and stubs are known by the lines as they were written. Only once a stub is known can
  // its lines be joined, so the lines that are looked for come last.
  numbering = Numbering(tokens)
  var slots = numbering.slots(tokens)
  functions = stubbed_in(tokens, slots)
  for function in functions { function.give_roles(edit slots) }
  for at in 0..slots.size {
    if is_inside_stub(slots, at) { slots[at].starts_line = false }
  }

  lines = cut_at(slots.map(slot => slot.starts_line))
  Starter { work: Work(tokens.map(token => token.symbol)), numbering, slots, lines, functions }
}

// The tokens of some lines in a row.
pub fn Starter.tokens_of(self, lines: Span) -> Span { extent_of(@lines[lines.start..lines.end]) }

// The lines follow one another from the first token to the last, and break just where the code
// does, except inside a stub. Part of one, such as its last `)`, is no sign that she left it.
pub spec fn are_lines_of(lines: [Span], tokens: [Shape], slots: [Slot]) -> Bool {
  (lines.last()?.end else 0) == tokens.size and every index, line in lines {
    line.start == (if index == 0 { 0 } else { lines[index - 1].end })
      and line.start < line.end <= tokens.size
      and every at in max(line.start, 1)..line.end {
        (tokens[at].starts_line and not is_inside_stub(slots, at)) == (at == line.start)
      }
  }
}
