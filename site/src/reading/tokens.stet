// Turns source code into the tokens that are compared.
import ./language { Language }
import ./pieces { Context, Piece, Symbol }

// `start` and `end` are offsets in the source's bytes. A line break inside a comment or a string
// doesn't count for `starts_line`.
pub data Token { symbol: Symbol, start: Int, end: Int, starts_line: Bool }

// The symbols that are still to come, partway through a piece.
pub spec fn symbols_from(context: Context, piece: Piece, rest: [Char]) -> [Symbol] {
  finished: [Symbol] = if context.symbol(piece) is some(symbol) { [symbol] } else { [] }
  c = rest.first() else return finished
  match context.extend(piece, c) {
    some(longer) => symbols_from(context, longer, rest[1..])
    none => finished + symbols_from(context.after(piece), context.after(piece).begin(c), rest[1..])
  }
}

pub spec fn symbols_of(language: Language, code: [Char]) -> [Symbol] {
  symbols_from(Context { language }, :line_break, code)
}

pub fn tokenize(language: Language, code: Str) -> List<Token> {
  claim result.map(token => token.symbol) == symbols_of(language, code.char_list())

  chars = code.char_list()
  var tokens = List<Token>()
  var context = Context { language }, piece = Piece.line_break
  var start = 0, end = 0, starts_line = true
  for at, c in chars {
    invariant tokens.map(token => token.symbol) + symbols_from(context, piece, chars[at..])
      == symbols_of(language, chars)

    if context.extend(piece, c) is some(longer) {
      piece = longer
    } else {
      if context.symbol(piece) is some(symbol) {
        tokens.push(Token { symbol, start, end, starts_line })
        starts_line = false
      }

      if piece is :line_break { starts_line = true }
      context = context.after(piece)
      piece = context.begin(c)
      start = end
    }

    end += c.utf8_size()
  }

  if context.symbol(piece) is some(symbol) {
    tokens.push(Token { symbol, start, end, starts_line })
  }

  tokens
}

pub fn symbols(language: Language, code: Str) -> List<Symbol> {
  claim result == symbols_of(language, code.char_list())

  tokenize(language, code).map(token => token.symbol)
}
