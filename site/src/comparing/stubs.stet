// Finds the starter's functions that have only a stub for a body, and what she kept of those
// bodies. She's meant to replace a stub, so its absence is no sign that she deleted anything.
import ../reading/tokens { Shape }
import ./lining_up { line_up_from }
import ./placing { Placing }
import ./slots { Slot, SymbolId, name_id, spelling_of }
import ./spans { Span }

// A function's ending is its closing brace and any `;` or `,` after that. In Python it's empty.
pub data Stubbed { heading: Span, stub: Span, ending: Span }

pub fn Stubbed.has_braces(self) -> Bool { @ending.size() > 0 }

// Those that have their lines to themselves, in order.
pub fn stubbed_in(starter: [Shape], slots: [Slot]) -> List<Stubbed> {
  words = starter.map(spelling_of)
  outline = Outline { words, slots, partners: partners_in(words) }
  var functions = List<Stubbed>()
  for at, word in words {
    found = match word {
      "def" => outline.after_def(at)
      "\{" => outline.in_braces(at)
      else => none
    }

    if found is some(function)
        and function.heading.start >= (functions.last()?.ending.end else 0)
        and outline.is_line_break(function.heading.start)
        and outline.is_line_break(function.ending.end) {
      functions.push(function)
    }
  }

  functions
}

pub fn Stubbed.give_roles(self, edit slots: List<Slot>) {
  for edit slot in slots[@heading.start..@heading.end] { slot.role = :heading }

  // An empty `{}` would pass for a stand-in, but here it's the function's own.
  slots[@heading.end - 1].may_be_stand_in = false
  for edit slot in slots[@ending.start..@ending.end] {
    (slot.role, slot.may_be_stand_in) = (:ending, false)
  }

  // The `0` of `assert(0);` isn't a blank, or any call of hers would pass for that stub.
  is_call = slots[@stub.start].symbol_id == name_id and slots.get(@stub.start + 1)?.symbol_id == '('
  for edit slot in slots[@stub.start..@stub.end] {
    slot.role = :stub
    if is_call and slot.symbol_id != name_id { slot.may_be_stand_in = false }
  }
}

// After each heading that has been found, places the stub if she left it, and the closing brace.
pub fn place_bodies(edit found: Placing, functions: [Stubbed], slots: [Slot], ids: [SymbolId]) {
  claim found.extends(old found)

  for Stubbed { stub, ending, .. } in functions {
    first = if found.has_any(stub) { stub.end } else { stub.start }
    end = if found.has_any(ending) { stub.end } else { ending.end }
    if first == end { continue }

    room = room_after(found, first - 1) else continue
    places = line_up_from(room.start, slots[first..end], ids[..room.end], :no_lines) else continue
    found.keep_all(first, 0, places)
  }
}

// A stub that she left is believed wherever in its function it's whole, even in a block of hers.
pub fn place_left_stubs(edit found: Placing, functions: [Stubbed]) {
  claim found.extends(old found)

  for Stubbed { heading, stub, .. } in functions {
    room = room_after(found, heading.end - 1) else continue
    found.keep_first(stub, room)
  }
}

// Her free tokens that follow one of the starter's.
fn room_after(found: Placing, token: Int) -> Span? { found.free_from(1 + try found.places[token]) }

// A name or a string is "" among the words.
type Outline { words: [Text], slots: [Slot], partners: List<Int> }

// The other bracket of each pair. Any other token is its own partner.
fn partners_in(words: [Text]) -> List<Int> {
  var partners = List.filled_by(words.size, at => Int(at)), open = List<Int>()
  for at, word in words {
    if word is "(" | "[" | "\{" { open.push(at) }
    if word is ")" | "]" | "}" and open.pop() is some(start) {
      (partners[start], partners[at]) = (at, start)
    }
  }

  partners
}

fn Outline.is_line_break(self, at: Int) -> Bool { @slots.get(at)?.starts_line else true }

// Goes on past whole brackets, to the next line or to just after a certain mark.
fn Outline.end_of(self, start: Int, mark: Str) -> Int {
  var at = start
  while at < @words.size and @partners[at] >= at and (at == start or not @is_line_break(at)) {
    if @words[at] == mark { return at + 1 }
    at = @partners[at] + 1
  }

  at
}

// Indents aren't read, but nothing would run after a `raise` or an `assert False`. An `assert`
// about a name may only be a check at the top of a longer body, unless a definition is next.
fn Outline.after_def(self, def: Int) -> Stubbed? {
  if not @is_line_break(def) and @words[def - 1] != "async" { return none }

  heading = Span { start: if @is_line_break(def) { def } else { def - 1 }, end: @end_of(def, ":") }
  stub = Span { start: heading.end, end: @end_of(heading.end, ";") }
  slots = @slots[stub.start..stub.end]
  is_stub = match @words[stub.start..stub.end] {
    [] => false
    ["raise", ..] | ["assert", "False", ..] => true
    ["assert", ..] => slots.all(slot => slot.symbol_id != name_id)
      or (@words.get(stub.end) else "def") is "def" | "class" | "async" | "@"
    else => slots.all(slot => slot.may_be_stand_in)
  }

  if not is_stub { return none }
  Stubbed { heading, stub, ending: Span { start: stub.end, end: stub.end } }
}

fn Outline.in_braces(self, open: Int) -> Stubbed? {
  close = @partners[open]
  if close == open or @end_of(open + 1, ";") != close { return none }

  stub = Span { start: open + 1, end: close }
  is_stub = match @words[stub.start..stub.end] {
    ["throw" | "assert", ..] => true
    // In C, C++ and JavaScript, `assert` is a name like any other. In C, so is `false`.
    ["", "(", "0" | "false" | "!", ..] => true
    ["", "(", "", ")" | "&", ..] => @slots[stub.start + 2].symbol_id == name_id
    else => @slots[stub.start..stub.end].all(slot => slot.may_be_stand_in)
  }

  if not is_stub { return none }

  end = if @words[close..] is [_, ";" | ",", ..] { close + 2 } else { close + 1 }
  heading = Span { start: try @heading_before(open), end: stub.start }
  Stubbed { heading, stub, ending: Span { start: close, end } }
}

// Where a function's heading begins, or none if the brace opens some other block, or a callback.
fn Outline.heading_before(self, open: Int) -> Int? {
  is_arrow = @words[..open] is [.., "=", ">"]
  if not is_arrow and @words[..open] is not [.., ")" | "" | "const" | "noexcept"] { return none }

  var start = open, has_parameters = is_arrow
  while start > 0 and @words[start - 1] is not ";" | "\{" | "}" {
    word = @words[start - 1]
    if word is "(" | "[" | "if" | "for" | "while" | "switch" | "catch" | "try" { return none }

    has_parameters = has_parameters or word == ")"
    start = @partners[start - 1]
    if has_parameters and @is_line_break(start) { break }
  }

  if has_parameters { start } else { none }
}
