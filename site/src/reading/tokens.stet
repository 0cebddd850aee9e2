// Turns source code into the tokens that are compared.
import ./language { Language }
import ./pieces { Context, Piece, Symbol }

// `start` and `end` are offsets in the source's bytes. A line break inside a comment or a string
// doesn't count for `starts_line`.
pub data Token { symbol: Symbol, start: Int, end: Int, starts_line: Bool }

// A token without its spelling or its place. This is all that's read of the starter code.
pub data Shape { symbol: Symbol, starts_line: Bool }

pub fn Token.shape(self) -> Shape { Shape { symbol: @symbol, starts_line: @starts_line } }

fn Shape.follows_statement(self) -> Bool { @starts_line or @symbol is :exact(";") }

// The shapes that are still to come, partway through a piece.
pub spec fn shapes_from(context: Context, piece: Piece, rest: [Char]) -> [Shape] {
  c = rest.first() else return finished(context, piece, [])
  match context.extend(piece, c) {
    some(longer) => shapes_from(context, longer, rest[1..])
    none => finished(
      context,
      piece,
      shapes_from(context.after(piece), context.after(piece).begin(c), rest[1..]),
    )
  }
}

// A finished piece's shape, if it has one, and then the later ones.
spec fn finished(context: Context, piece: Piece, later: [Shape]) -> [Shape] {
  symbol = context.symbol(piece) else return later
  if context.may_be_docstring(symbol) and is_after_statement(later) { return later }
  [Shape { symbol, starts_line: context.starts_line }] + later
}

spec fn is_after_statement(later: [Shape]) -> Bool {
  later.is_empty() or later[0].follows_statement()
}

pub spec fn shapes_of(language: Language, code: [Char]) -> [Shape] {
  shapes_from(Context { language }, :line_break, code)
}

pub spec fn symbols_of(language: Language, code: [Char]) -> [Symbol] {
  shapes_of(language, code).map(shape => shape.symbol)
}

pub fn tokenize(language: Language, code: Str) -> List<Token> {
  claim result.map(token => token.shape()) == shapes_of(language, code.char_list())
  claim result.map(token => token.symbol) == symbols_of(language, code.char_list())

  chars = code.char_list()
  var found = Found {}
  var context = Context { language }, piece = Piece.line_break
  var start = 0, end = 0
  for at, c in chars {
    invariant found.followed_by(shapes_from(context, piece, chars[at..]))
      == shapes_of(language, chars)

    if context.extend(piece, c) is some(longer) {
      piece = longer
    } else {
      found.add(context, piece, start, end)
      context = context.after(piece)
      piece = context.begin(c)
      start = end
    }

    end += c.utf8_size()
  }

  found.add(context, piece, start, end)
  found.tokens
}

// Strings that may be a docstring are held back, until the next token shows whether they are.
type Found { tokens: List<Token> = [], held: List<Token> = [] }

spec fn Found.followed_by(self, later: [Shape]) -> [Shape] {
  held: [Shape] = if is_after_statement(later) { [] } else { @held.map(token => token.shape()) }
  @tokens.map(token => token.shape()) + held + later
}

fn Found.add(edit self, context: Context, piece: Piece, start: Int, end: Int) {
  if context.is_in_f_string(piece) {
    lengthen_last(edit @held, start, end)
    lengthen_last(edit @tokens, start, end)
  }

  symbol = context.symbol(piece) else return
  token = Token { symbol, start, end, starts_line: context.starts_line }
  if context.may_be_docstring(token.symbol) {
    @held.push(token)
  } else {
    if not token.shape().follows_statement() { @tokens.extend(@held) }
    @held.clear()
    @tokens.push(token)
  }
}

fn lengthen_last(edit tokens: List<Token>, from: Int, to: Int) {
  claim tokens.map(token => token.shape()) == (old tokens).map(token => token.shape())

  if edit tokens.last() is some(last) and last.end == from { last.end = to }
}

pub fn shapes(language: Language, code: Str) -> List<Shape> {
  claim result == shapes_of(language, code.char_list())

  tokenize(language, code).map(token => token.shape())
}

pub fn symbols(language: Language, code: Str) -> List<Symbol> {
  claim result == symbols_of(language, code.char_list())

  tokenize(language, code).map(token => token.symbol)
}
