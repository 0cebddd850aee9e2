// Turns source code into the tokens that are compared.
import ./language { Language }
import ./pieces { Context, Piece, Symbol }

// `start` and `end` are offsets in the source's bytes. A line break inside a comment or a string
// doesn't count for `starts_line`.
pub data Token { symbol: Symbol, start: Int, end: Int, starts_line: Bool }

pub fn tokenize(language: Language, code: Str) -> List<Token> {
  var tokens = List<Token>()
  var context = Context { language }, piece = Piece.line_break
  var start = 0, end = 0, starts_line = true
  for c in code.char_list() {
    if context.extend(piece, c) is some(longer) {
      piece = longer
    } else {
      if context.symbol(piece) is some(symbol) {
        tokens.push(Token { symbol, start, end, starts_line })
        starts_line = false
      }

      if piece is :line_break { starts_line = true }
      context = context.after(piece)
      piece = context.begin(c)
      start = end
    }

    end += c.utf8_size()
  }

  if context.symbol(piece) is some(symbol) {
    tokens.push(Token { symbol, start, end, starts_line })
  }

  tokens
}

pub fn symbols(language: Language, code: Str) -> List<Symbol> {
  tokenize(language, code).map(token => token.symbol)
}
