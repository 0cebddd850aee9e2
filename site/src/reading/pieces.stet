// Source code is a row of pieces: words, numbers, marks, strings, comments and spaces. These
// functions say how each piece begins, goes on and counts. None of them looks ahead, which is what
// lets disguises.stet prove that names and comments make no difference.
import json { Json }
import ./language { Language }
import ./quoted { Quoted }

// What a token is compared by. All names are alike, and so are all strings, since a string can
// mention a variable. Keywords, numbers and marks have to be the same exactly.
pub type Symbol = name | text | exact(Text)
pub Symbol is Json

// No keyword or sensible number is longer than this, so the rest of a word isn't kept.
pub const max_spelling = 64

pub type Spelling = List<Char> where it.size <= max_spelling

pub type Piece =
  | space
  | line_break
  // A backslash joins the next line to its own.
  | backslash
  | word(Spelling)
  | number(Spelling)
  // Each character of an operator is a mark, so that `>>` and `> >` are the same.
  | mark(Char)
  | quoted(Quoted)
  // The rest of a JavaScript template or an f-string, from the brace that closes one of its holes.
  | resumed(Quoted)
  // In C and C++, a backslash carries it on to the next line.
  | line_comment(carries_on: Bool)
  | block_comment(follows_star: Bool)

// A Python `def` or `class` is a heading as far as its colon. Then it has `ended`, for as long as
// only strings follow.
pub type Heading = outside | inside | ended

// How many brackets were open when a hole began, and how its string goes on after it.
pub data Hole { open_brackets: u32, text: Quoted }

// What the code in an f-string's hole ends in so far.
pub type Tail = operator | value | open_string

// What the earlier pieces mean for the next one.
pub data Context {
  language: Language,
  open_brackets: u32 = 0,
  holes: List<Hole> = [],
  tail: Tail = :operator,
  starts_line: Bool = true,
  starts_statement: Bool = true,
  expects_value: Bool = true,
  heading: Heading = :outside,
}

const max_nested_holes = 100

// Code that has been through a chat or a word processor picks up odd spaces.
fn is_space(c: Char) -> Bool {
  c <= ' '
    or c is '\u{a0}' | '\u{2000}'..='\u{200f}' | '\u{2028}'..='\u{202f}' | '\u{3000}' | '\u{feff}'
}

// Names may be in any alphabet.
pub fn is_word_char(c: Char) -> Bool {
  c is 'a'..='z' | 'A'..='Z' | '0'..='9' | '_' | '$' or (c > '\u{7f}' and not is_space(c))
}

pub fn is_quote(c: Char) -> Bool { c is '"' | '\'' }

// The piece that a character begins.
pub fn Context.begin(self, c: Char) -> Piece {
  if c == '\n' { return :line_break }
  if is_space(c) { return :space }
  if c.is_digit() { return :number([c]) }
  if is_word_char(c) { return :word([c]) }
  if is_quote(c) { return :quoted(:opened(c, false)) }

  match c {
    '\\' => :backslash
    '#' if @language == :python => :line_comment(false)
    '`' if @language == :javascript => :quoted(:template(false, false))
    '}' if @after_hole() is some(text) => :resumed(text)
    ':' if @language == :python and @after_hole() is some(text) =>
      :quoted(:format(text is :long(_, _, _, _) | :format(true)))
    else => :mark(c)
  }
}

// How a string would go on, if the code in its hole could end here.
fn Context.after_hole(self) -> Quoted? {
  hole = try @holes.last()
  if hole.open_brackets == @open_brackets { hole.text } else { none }
}

// The piece with one more character, or none if it ended before that character.
pub fn Context.extend(self, piece: Piece, c: Char) -> Piece? {
  match piece {
    :word(word) if is_word_char(c) => :word(longer(word, c))
    :word(word) if is_quote(c) and @is_string_prefix(word) => :quoted(:opened(c, has_holes(word)))
    :word(word) if c == '"' and @is_raw_prefix(word) => :quoted(:delimiter([]))
    :number(digits) if @continues_number(c) => :number(longer(digits, c))
    :mark('/') if @language != :python => @after_slash(c)
    :mark('#') if @language == :javascript and c == '!' => :line_comment(false)
    :backslash if c == '\n' => :space
    :quoted(quoted) => :quoted(try quoted.continued(@language, c))
    :resumed(quoted) => :resumed(try quoted.continued(@language, c))
    :line_comment(true) if c is ' ' | '\t' => :line_comment(true)
    :line_comment(carries_on) if carries_on or c != '\n' =>
      :line_comment(c == '\\' and @language is :c | :cpp)
    :block_comment(true) if c == '/' => :space
    :block_comment(_) => :block_comment(c == '*')
    else => none
  }
}

fn longer(spelling: Spelling, c: Char) -> Spelling {
  if spelling.size < max_spelling { spelling + [c] } else { spelling }
}

fn Context.is_string_prefix(self, word: Spelling) -> Bool {
  @language == :python and not @language.reserves(Text.from_chars(word))
}

// Python 3.14's t-strings are written as f-strings are.
fn has_holes(prefix: Spelling) -> Bool {
  Text.from_chars(prefix).lower_ascii() is "f" | "fr" | "rf" | "t" | "tr" | "rt"
}

fn Context.is_raw_prefix(self, word: Spelling) -> Bool {
  @language == :cpp and Text.from_chars(word) is "R" | "LR" | "uR" | "UR" | "u8R"
}

fn Context.continues_number(self, c: Char) -> Bool {
  is_word_char(c) or c == '.' or (c == '\'' and @language is :c | :cpp)
}

fn Context.after_slash(self, c: Char) -> Piece? {
  if c == '/' { return :line_comment(false) }
  if c == '*' { return :block_comment(false) }
  if @language != :javascript or not @expects_value { return none }
  :quoted(try Quoted.pattern(false, false).continued(@language, c))
}

// Whether a finished piece is more of an f-string. Its holes may have any expression, with line
// breaks, comments and strings in any quotes. But none has a string that its line cuts short, or
// two values in a row. Those show a slip, which mustn't swallow the rest of the homework.
pub fn Context.is_in_f_string(self, piece: Piece) -> Bool {
  @language == :python and not @holes.is_empty() and match piece {
    :line_break => @tail != :open_string
    :word(_) => not (@starts_line and @tail == :value and @tail_after(piece) == :value)
    else => true
  }
}

pub fn Context.tail_after(self, piece: Piece) -> Tail {
  match piece {
    :word(word) => if is_operator(word_symbol(@language, Text.from_chars(word))) {
      :operator
    } else {
      :value
    }
    :quoted(quoted) | :resumed(quoted) => match quoted {
      :closed | :empty(_, _) => :value
      :brace(_) | :interrupted(_) => :operator
      else => :open_string
    }
    :number(_) | :mark(')' | ']' | '}') => :value
    else => :operator
  }
}

fn is_operator(word: Symbol) -> Bool {
  word is :exact("and" | "or" | "not" | "in" | "is" | "if" | "else" | "for" | "await" | "lambda")
}

// What a finished piece is compared by, or none if it's ignored.
pub fn Context.symbol(self, piece: Piece) -> Symbol? {
  if @is_in_f_string(piece) { return none }

  match piece {
    :word(word) => word_symbol(@language, Text.from_chars(word))
    :number(digits) => :exact(Text.from_chars(digits))
    :mark(c) => :exact("{c}")
    // In Python, a string that begins a statement is a docstring, which is a kind of comment.
    :quoted(_) if @language == :python and @starts_statement => none
    :quoted(_) | :resumed(_) => :text
    :space | :line_break | :backslash | :line_comment(_) | :block_comment(_) => none
  }
}

// A string that follows a heading on its line is a docstring, unless its statement goes on.
pub fn Context.may_be_docstring(self, symbol: Symbol) -> Bool {
  symbol is :text and @heading == :ended and not @starts_line
}

fn word_symbol(language: Language, take word: Text) -> Symbol {
  if language.reserves(word) { :exact(word) } else { :name }
}

// The context that a finished piece leaves.
pub fn Context.after(self, piece: Piece) -> Context {
  if piece is :space | :backslash | :line_comment(_) | :block_comment(_) { return self }

  var next = Context { ..self, open_brackets: @brackets_after(piece), holes: @holes_after(piece) }
  if piece is :line_break {
    return Context { ..next, starts_line: true, starts_statement: next.open_brackets == 0 }
  }

  if not next.holes.is_empty() { next.tail = @tail_after(piece) }
  if @is_in_f_string(piece) {
    return Context { ..next, starts_line: false, starts_statement: false }
  }

  symbol = @symbol(piece) else return next
  Context {
    ..next,
    open_brackets: if @closes_all_brackets(symbol) { 0 } else { next.open_brackets },
    starts_line: false,
    starts_statement: piece is :mark(';'),
    expects_value: symbol is :exact(spelling) and comes_before_value(spelling),
    heading: @heading_after(symbol),
  }
}

fn Context.heading_after(self, symbol: Symbol) -> Heading {
  if @language == :python and symbol is :exact("def" | "class") { return :inside }
  if @may_be_docstring(symbol) { return :ended }
  if @heading != :inside or @starts_statement { return :outside }
  if symbol is :exact(":") and @open_brackets == 0 { :ended } else { :inside }
}

// These words can't stand inside brackets in Python. So any that are open were left so by mistake,
// and mustn't make strings of all the docstrings below.
fn Context.closes_all_brackets(self, symbol: Symbol) -> Bool {
  @language == :python
    and symbol is :exact("def" | "class" | "while" | "with" | "try" | "elif" | "return")
}

fn Context.shows_slip(self, piece: Piece) -> Bool {
  @language == :python and not @holes.is_empty() and not @is_in_f_string(piece)
}

fn Context.brackets_after(self, piece: Piece) -> u32 {
  if @shows_slip(piece) { return @holes[0].open_brackets }

  match piece {
    :mark('(' | '[' | '{') => @open_brackets.saturating_add(1)
    :mark(')' | ']' | '}') => @open_brackets.saturating_sub(1)
    else => @open_brackets
  }
}

fn Context.holes_after(self, piece: Piece) -> List<Hole> {
  if @shows_slip(piece) { return [] }

  var holes = copy @holes
  if piece is :resumed(_) { holes.pop() }
  if piece is :quoted(quoted) | :resumed(quoted)
      and quoted is :brace(text) | :interrupted(text)
      and holes.size < max_nested_holes {
    holes.push(Hole { open_brackets: @open_brackets, text })
  }

  holes
}

// After these, a slash in JavaScript begins a regular expression and doesn't divide.
fn comes_before_value(spelling: Str) -> Bool {
  spelling is "(" | "[" | "\{" | "," | ";" | ":" | "=" | ">" | "!" | "&" | "|" | "?" | "return"
}
