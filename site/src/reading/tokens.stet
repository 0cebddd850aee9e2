// Turns source code into the tokens that are compared.
import ./language { Language }
import ./pieces { Context, Piece, Symbol }

// `start` and `end` are offsets in the source's bytes. A line break inside a comment or a string
// doesn't count for `starts_line`.
pub data Token { symbol: Symbol, start: Int, end: Int, starts_line: Bool }

// A token without its spelling or its place. This is all that's read of the starter code.
pub data Shape { symbol: Symbol, starts_line: Bool }

pub fn Token.shape(self) -> Shape { Shape { symbol: @symbol, starts_line: @starts_line } }

// The shapes that are still to come, partway through a piece.
pub spec fn shapes_from(context: Context, piece: Piece, rest: [Char]) -> [Shape] {
  finished: [Shape] = if context.symbol(piece) is some(symbol) {
    [Shape { symbol, starts_line: context.starts_line }]
  } else {
    []
  }

  c = rest.first() else return finished
  match context.extend(piece, c) {
    some(longer) => shapes_from(context, longer, rest[1..])
    none => finished + shapes_from(context.after(piece), context.after(piece).begin(c), rest[1..])
  }
}

pub spec fn shapes_of(language: Language, code: [Char]) -> [Shape] {
  shapes_from(Context { language }, :line_break, code)
}

pub spec fn symbols_of(language: Language, code: [Char]) -> [Symbol] {
  shapes_of(language, code).map(shape => shape.symbol)
}

pub fn tokenize(language: Language, code: Str) -> List<Token> {
  claim result.map(token => token.shape()) == shapes_of(language, code.char_list())
  claim result.map(token => token.symbol) == symbols_of(language, code.char_list())

  chars = code.char_list()
  var tokens = List<Token>()
  var context = Context { language }, piece = Piece.line_break
  var start = 0, end = 0
  for at, c in chars {
    invariant tokens.map(token => token.shape()) + shapes_from(context, piece, chars[at..])
      == shapes_of(language, chars)

    if context.extend(piece, c) is some(longer) {
      piece = longer
    } else {
      if context.symbol(piece) is some(symbol) {
        tokens.push(Token { symbol, start, end, starts_line: context.starts_line })
      }

      context = context.after(piece)
      piece = context.begin(c)
      start = end
    }

    end += c.utf8_size()
  }

  if context.symbol(piece) is some(symbol) {
    tokens.push(Token { symbol, start, end, starts_line: context.starts_line })
  }

  tokens
}

pub fn shapes(language: Language, code: Str) -> List<Shape> {
  claim result == shapes_of(language, code.char_list())

  tokenize(language, code).map(token => token.shape())
}

pub fn symbols(language: Language, code: Str) -> List<Symbol> {
  claim result == symbols_of(language, code.char_list())

  tokenize(language, code).map(token => token.symbol)
}
