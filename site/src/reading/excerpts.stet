// Reads code that was cut out of a program, as what's taught in class often is.
import ./language { Language }
import ./pieces { Symbol }
import ./tokens { Shape, shapes, symbols, symbols_of }

// Rows of a Python list or dictionary are read as if their bracket were there. Otherwise a string
// that begins one would pass for a docstring.
pub fn excerpt_symbols(language: Language, code: Str) -> List<Symbol> {
  spec bracketed = symbols_of(language, "({code}".char_list())
  claim result == symbols_of(language, code.char_list())
    or (language == :python and bracketed.size > 0 and result == bracketed[1..])

  if language == :python {
    inside = shapes(language, "({code}")[1..]
    if are_rows(inside) { return inside.map(token => token.symbol) }
  }

  symbols(language, code)
}

// A statement doesn't end in a comma, or close a bracket that it didn't open.
fn are_rows(tokens: [Shape]) -> Bool {
  var depth = 0
  for at, token in tokens {
    ends_line = tokens.get(at + 1)?.starts_line else true
    match token.symbol {
      :exact("(" | "[" | "\{") => depth += 1
      :exact(")" | "]" | "}") if depth > 0 => depth -= 1
      :exact(")" | "]" | "}") => return true
      :exact(",") if depth == 0 and ends_line => return true
      else => continue
    }
  }

  false
}
