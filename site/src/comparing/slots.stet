// The starter's tokens, made ready to be looked for in a submission.
import ../reading/pieces { Symbol }
import ../reading/tokens { Shape }
import ./spans { cut_at }

// Symbols are numbered, since numbers are much quicker to compare. A mark's id is its byte.
pub type SymbolId = i32

pub const name_id: SymbolId = 1
const text_id: SymbolId = 2
const first_word_id = 256

pub fn is_mark(id: SymbolId) -> Bool { text_id < id < first_word_id }

// The starter's keywords and numbers. Those that it doesn't have all share one more id.
pub type Numbering { words: Map<Text, Int> }

pub fn Numbering.new(starter: [Shape]) -> Numbering {
  var words = Map<Text, Int>()
  for token in starter { _ = words.get_or_insert(spelling_of(token), words.size) }
  Numbering { words }
}

pub fn Numbering.id_of(self, symbol: Symbol) -> SymbolId {
  match symbol {
    :name => name_id
    :text => text_id
    :exact(mark) if mark.size == 1 and not is_number(mark) => mark[0]
    :exact(word) => SymbolId(first_word_id + (@words.get(word) else @words.size))
  }
}

// A stub is the whole body of a function, such as `raise NotImplementedError`, which she's meant to
// replace. This says which part of such a function a token is in, as stubs.stet finds them.
pub type Role = heading | stub | ending | other

// A stand-in, such as `___` or `None`, is a token that she may replace, wherever it is.
pub data Slot { symbol_id: SymbolId, starts_line: Bool, may_be_stand_in: Bool, role: Role = :other }

// Whether she may lack it, though she has deleted nothing.
pub fn Slot.may_be_replaced(self) -> Bool { @may_be_stand_in or @role == :stub }

pub fn starts_stub(slots: [Slot], at: Int) -> Bool {
  slots[at].role == :stub and slots.get(at - 1)?.role != :stub
}

pub fn is_inside_stub(slots: [Slot], at: Int) -> Bool {
  slots.get(at - 1)?.role == :stub and slots.get(at)?.role == :stub
}

pub fn ends_stub(slots: [Slot], at: Int) -> Bool {
  slots[at].role == :stub and slots.get(at + 1)?.role != :stub
}

// A slot for each token, with the lines as they were written, and no roles yet.
pub fn Numbering.slots(self, starter: [Shape]) -> List<Slot> {
  stand_ins = cut_at(starter.map(token => token.starts_line))
    .flat_map(line => stand_ins_in(starter[line.start..line.end]))
  List.filled_by(starter.size, at => Slot {
    symbol_id: @id_of(starter[at].symbol),
    starts_line: at == 0 or starter[at].starts_line,
    may_be_stand_in: stand_ins[at],
  })
}

// A line with more numbers than this is data, and one that has other numbers is a different line.
const max_stand_in_numbers = 3

// Any name may be a stand-in, since the spelling of `___` mustn't matter.
fn stand_ins_in(line: [Shape]) -> List<Bool> {
  words = line.map(spelling_of)
  is_data = words.count(is_number) > max_stand_in_numbers
  is_prompt = prompts_in(words)
  List.filled_by(line.size, at => {
    (before, word, after) = (words.get(at - 1) else "", words[at], words.get(at + 1) else "")
    line[at].symbol is :name | :text
      or word is "None" | "null" | "nullptr" | "True" | "False" | "true" | "false" | "pass" | "?"
      or (not is_data and (is_number(word) or (word == "-" and is_number(after))))
      or is_prompt[at]
      or are_a_stand_in(before, word)
      or are_a_stand_in(word, after)
  })
}

// Which tokens are in a prompt such as `<your code>`. After a value, a `<` is part of the code.
fn prompts_in(words: [Text]) -> List<Bool> {
  var is_prompt = List.filled(words.size, false), opening: Int? = none
  for at, word in words {
    if word == ">" and opening is some(start) { is_prompt[start..at + 1].fill(true) }
    if word == "<" and not (at > 0 and ends_value(words[at - 1])) {
      opening = at
    } else if not is_prose(word) {
      opening = none
    }
  }

  is_prompt
}

fn ends_value(word: Text) -> Bool { word is "" | ")" | "]" or is_number(word) }

fn is_prose(word: Text) -> Bool { word.size != 1 or is_number(word) or word is "." | "," | "?" }

// A name or a string has none.
pub fn spelling_of(token: Shape) -> Text {
  if token.symbol is :exact(spelling) { spelling } else { "" }
}

fn is_number(word: Text) -> Bool { word.bytes.first() is some('0'..='9') }

fn are_a_stand_in(mark: Str, next: Str) -> Bool {
  (mark, next) is (".", ".") | ("[", "]") | ("\{", "}")
}
