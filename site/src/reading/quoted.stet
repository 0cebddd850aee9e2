// Follows a string or a regular expression to its end, a character at a time.
import ./language { Language }

pub type Quoted =
  | opened(quote: Char, has_holes: Bool)
  // Two quotes are an empty string, unless a third follows.
  | empty(quote: Char, has_holes: Bool)
  | short(quote: Char, has_holes: Bool, is_escaped: Bool)
  | long(quote: Char, has_holes: Bool, closing_quotes: Int, is_escaped: Bool)
  // An f-string's `{` opens a hole, unless another follows.
  | brace(text: Quoted)
  // What follows the colon in such a hole. It may have holes of its own, as in `{x:{width}}`.
  | format(is_long: Bool)
  // A C++ raw string begins with `R"delimiter(`, and only `)delimiter"` ends it.
  | delimiter(List<Char>)
  | raw(ending: List<Char>, matched: Int)
  | template(is_escaped: Bool, follows_dollar: Bool)
  // A string stops at a hole, which is read as code, and afterwards goes on as this text.
  | interrupted(text: Quoted)
  | pattern(is_in_class: Bool, is_escaped: Bool)
  | closed

const max_delimiter = 16

// Returns none if the string ended before this character. One that's never closed ends with its
// line, so that a stray quote doesn't swallow the rest of the homework.
pub fn Quoted.continued(self, language: Language, c: Char) -> Quoted? {
  match self {
    :opened(quote, has_holes) if c == quote => :empty(quote, has_holes)
    :opened(quote, has_holes) => in_short(quote, has_holes, false, c)
    :empty(quote, has_holes) if c == quote and language is :python | :java =>
      :long(quote, has_holes, 0, false)
    :short(quote, has_holes, is_escaped) => in_short(quote, has_holes, is_escaped, c)
    :long(quote, has_holes, closing_quotes, is_escaped) =>
      in_long(quote, has_holes, closing_quotes, is_escaped, c)
    :brace(text) => if c == '{' { text } else { none }
    :format(is_long) => in_format(is_long, c)
    :delimiter(so_far) => in_delimiter(so_far, c)
    :raw(ending, matched) => in_raw(ending, matched, c)
    :template(is_escaped, follows_dollar) => in_template(is_escaped, follows_dollar, c)
    :pattern(is_in_class, is_escaped) => in_pattern(is_in_class, is_escaped, c)
    :empty(_, _) | :interrupted(_) | :closed => none
  }
}

fn in_short(quote: Char, has_holes: Bool, is_escaped: Bool, c: Char) -> Quoted? {
  if c == '{' and has_holes { return :brace(:short(quote, true, false)) }
  if is_escaped { return :short(quote, has_holes, false) }
  if c == '\n' { return none }
  if c == quote { :closed } else { :short(quote, has_holes, c == '\\') }
}

fn in_long(quote: Char, has_holes: Bool, closing_quotes: Int, is_escaped: Bool, c: Char) -> Quoted {
  if c == '{' and has_holes { return :brace(:long(quote, true, 0, false)) }
  if is_escaped { return :long(quote, has_holes, 0, false) }
  if c != quote { return :long(quote, has_holes, 0, c == '\\') }
  if closing_quotes < 2 { :long(quote, has_holes, closing_quotes + 1, false) } else { :closed }
}

fn in_format(is_long: Bool, c: Char) -> Quoted? {
  if c == '}' or (c == '\n' and not is_long) { return none }
  if c == '{' { :interrupted(:format(is_long)) } else { :format(is_long) }
}

fn in_delimiter(so_far: List<Char>, c: Char) -> Quoted? {
  if c == '(' { return :raw([')'] + so_far + ['"'], 0) }
  if so_far.size < max_delimiter and c > ' ' and c is not ')' | '\\' {
    return :delimiter(so_far + [c])
  }

  // She left out the brackets, so it's a plain string, and may have been closed already.
  if so_far.has('"') { none } else { in_short('"', false, false, c) }
}

// A delimiter has no `)`, so the ending can't begin partway through a match that failed.
fn in_raw(ending: List<Char>, matched: Int, c: Char) -> Quoted {
  if c != ending[matched] {
    return :raw(ending, if c == ')' { 1 } else { 0 })
  }

  if matched + 1 < ending.size { :raw(ending, matched + 1) } else { :closed }
}

fn in_template(is_escaped: Bool, follows_dollar: Bool, c: Char) -> Quoted {
  if is_escaped { return :template(false, false) }
  if c == '`' { return :closed }
  if c == '{' and follows_dollar { return :interrupted(:template(false, false)) }
  :template(c == '\\', c == '$')
}

fn in_pattern(is_in_class: Bool, is_escaped: Bool, c: Char) -> Quoted? {
  if c == '\n' { return none }
  if is_escaped { return :pattern(is_in_class, false) }
  if c == '/' and not is_in_class { return :closed }
  :pattern(c == '[' or (is_in_class and c != ']'), c == '\\')
}
