// Source code is a row of pieces: words, numbers, marks, strings, comments and spaces. These
// functions say how each piece begins, goes on and counts. None of them looks ahead, which is what
// lets disguises.stet prove that names and comments make no difference.
import json { Json }
import ./language { Language }
import ./quoted { Quoted }

// What a token is compared by. All names are alike, and so are all strings, since a string can
// mention a variable. Keywords, numbers and marks have to be the same exactly.
pub type Symbol = name | text | exact(Text)
pub Symbol is Json

// No keyword or sensible number is longer than this, so the rest of a word isn't kept.
pub const max_spelling = 64

pub type Spelling = List<Char> where it.size <= max_spelling

pub type Piece =
  | space
  | line_break
  // A backslash joins the next line to its own.
  | backslash
  | word(Spelling)
  | number(Spelling)
  // Each character of an operator is a mark, so that `>>` and `> >` are the same.
  | mark(Char)
  | quoted(Quoted)
  // The rest of a JavaScript template, from the brace that closes one of its holes.
  | resumed(Quoted)
  | line_comment
  | block_comment(follows_star: Bool)

// A Python `def` or `class` is a heading as far as its colon. Then it has `ended`, for as long as
// only strings follow.
pub type Heading = outside | inside | ended

// What the earlier pieces mean for the next one.
pub data Context {
  language: Language,
  open_brackets: u32 = 0,
  // How many brackets were open at each `${` of a JavaScript template that's still open.
  template_holes: List<u32> = [],
  starts_line: Bool = true,
  starts_statement: Bool = true,
  expects_value: Bool = true,
  heading: Heading = :outside,
}

const max_nested_templates = 100

// Code that has been through a chat or a word processor picks up odd spaces.
fn is_space(c: Char) -> Bool {
  c <= ' '
    or c is '\u{a0}' | '\u{2000}'..='\u{200f}' | '\u{2028}'..='\u{202f}' | '\u{3000}' | '\u{feff}'
}

// Names may be in any alphabet.
pub fn is_word_char(c: Char) -> Bool {
  c is 'a'..='z' | 'A'..='Z' | '0'..='9' | '_' | '$' or (c > '\u{7f}' and not is_space(c))
}

pub fn is_quote(c: Char) -> Bool { c is '"' | '\'' }

// The piece that a character begins.
pub fn Context.begin(self, c: Char) -> Piece {
  if c == '\n' { return :line_break }
  if is_space(c) { return :space }
  if c.is_digit() { return :number([c]) }
  if is_word_char(c) { return :word([c]) }
  if is_quote(c) { return :quoted(:opened(c, false)) }

  match c {
    '\\' => :backslash
    '#' if @language == :python => :line_comment
    '`' if @language == :javascript => :quoted(:template(false, false))
    '}' if @template_holes.last() == @open_brackets => :resumed(:template(false, false))
    else => :mark(c)
  }
}

// The piece with one more character, or none if it ended before that character.
pub fn Context.extend(self, piece: Piece, c: Char) -> Piece? {
  match piece {
    :word(word) if is_word_char(c) => :word(longer(word, c))
    :word(word) if is_quote(c) and @is_string_prefix(word) =>
      :quoted(:opened(c, word.has('f') or word.has('F')))
    :word(word) if c == '"' and @is_raw_prefix(word) => :quoted(:delimiter([]))
    :number(digits) if @continues_number(c) => :number(longer(digits, c))
    :mark('/') if @language != :python => @after_slash(c)
    :mark('#') if @language == :javascript and c == '!' => :line_comment
    :backslash if c == '\n' => :space
    :quoted(quoted) => :quoted(try quoted.continued(@language, c))
    :resumed(quoted) => :resumed(try quoted.continued(@language, c))
    :line_comment if c != '\n' => :line_comment
    :block_comment(true) if c == '/' => :space
    :block_comment(_) => :block_comment(c == '*')
    else => none
  }
}

fn longer(spelling: Spelling, c: Char) -> Spelling {
  if spelling.size < max_spelling { spelling + [c] } else { spelling }
}

fn Context.is_string_prefix(self, word: Spelling) -> Bool {
  @language == :python and not @language.reserves(Text.from_chars(word))
}

fn Context.is_raw_prefix(self, word: Spelling) -> Bool {
  @language == :cpp and Text.from_chars(word) is "R" | "LR" | "uR" | "UR" | "u8R"
}

fn Context.continues_number(self, c: Char) -> Bool {
  is_word_char(c) or c == '.' or (c == '\'' and @language == :cpp)
}

fn Context.after_slash(self, c: Char) -> Piece? {
  if c == '/' { return :line_comment }
  if c == '*' { return :block_comment(false) }
  if @language != :javascript or not @expects_value { return none }
  :quoted(try Quoted.pattern(false, false).continued(@language, c))
}

// What a finished piece is compared by, or none if it's ignored.
pub fn Context.symbol(self, piece: Piece) -> Symbol? {
  match piece {
    :word(word) => word_symbol(@language, Text.from_chars(word))
    :number(digits) => :exact(Text.from_chars(digits))
    :mark(c) => :exact("{c}")
    // In Python, a string that begins a statement is a docstring, which is a kind of comment.
    :quoted(_) if @language == :python and @starts_statement => none
    :quoted(_) | :resumed(_) => :text
    :space | :line_break | :backslash | :line_comment | :block_comment(_) => none
  }
}

// A string that follows a heading on its line is a docstring, unless its statement goes on.
pub fn Context.may_be_docstring(self, symbol: Symbol) -> Bool {
  symbol is :text and @heading == :ended and not @starts_line
}

fn word_symbol(language: Language, take word: Text) -> Symbol {
  if language.reserves(word) { :exact(word) } else { :name }
}

// The context that a finished piece leaves.
pub fn Context.after(self, piece: Piece) -> Context {
  if piece is :line_break {
    return Context { ..copy self, starts_line: true, starts_statement: @open_brackets == 0 }
  }

  symbol = @symbol(piece) else return self
  Context {
    ..self,
    open_brackets: if @closes_all_brackets(symbol) { 0 } else { @brackets_after(piece) },
    template_holes: @holes_after(piece),
    starts_line: false,
    starts_statement: piece is :mark(';'),
    expects_value: symbol is :exact(spelling) and comes_before_value(spelling),
    heading: @heading_after(symbol),
  }
}

pub fn Context.heading_after(self, symbol: Symbol) -> Heading {
  if @language == :python and symbol is :exact("def" | "class") { return :inside }
  if @may_be_docstring(symbol) { return :ended }
  if @heading != :inside or @starts_statement { return :outside }
  if symbol is :exact(":") and @open_brackets == 0 { :ended } else { :inside }
}

// These words can't stand inside brackets in Python. So any that are open were left so by mistake,
// and mustn't make strings of all the docstrings below.
fn Context.closes_all_brackets(self, symbol: Symbol) -> Bool {
  @language == :python
    and symbol is :exact("def" | "class" | "while" | "with" | "try" | "elif" | "return")
}

fn Context.brackets_after(self, piece: Piece) -> u32 {
  match piece {
    :mark('(' | '[' | '{') => @open_brackets.saturating_add(1)
    :mark(')' | ']' | '}') => @open_brackets.saturating_sub(1)
    else => @open_brackets
  }
}

fn Context.holes_after(self, piece: Piece) -> List<u32> {
  var holes = copy @template_holes
  if piece is :resumed(_) { holes.pop() }
  if piece is :quoted(:interrupted) | :resumed(:interrupted) and holes.size < max_nested_templates {
    holes.push(@open_brackets)
  }

  holes
}

// After these, a slash in JavaScript begins a regular expression and doesn't divide.
fn comes_before_value(spelling: Str) -> Bool {
  spelling is "(" | "[" | "\{" | "," | ";" | ":" | "=" | ">" | "!" | "&" | "|" | "?" | "return"
}
