// What the tests of the starter share: parts to make exercises from, and ways to read the answer.
import ../reading/language { Language }
import ../reading/tokens { shapes, symbols, tokenize }
import ./origins { Given }
import ./starter { Starter }
import ./starter_lines { find_lines }
import ./work { Work }

pub fn in_language(language: Language, python: Str, braced: Str) -> Str {
  if language == :python { python } else { braced }
}

// A plain blank or answer has none of the marks that tell one Line from another.
pub table Blank | python: Str         | java: Str                    | is_plain: Bool {
  empty         | ""                  | ""                           | false
  comment       | ""                  | "/* TODO:\n fill this in */" | true
  underscores   | "___"               | "___"                        | true
  nothing       | "None"              | "null"                       | true
  dots          | "..."               | "???"                        | true
  text          | "f''"               | `""`                         | false
  pair          | "[]"                | "\{}"                        | false
  word          | "<TODO>"            | "<...>"                      | false
  phrase        | "<fill in, step 2>" | "<your code for this line?>" | false
}

// Writes this blank wherever a line has @.
pub fn Blank.put_in(self, line: Str, language: Language) -> Text {
  line.replace("@", in_language(language, @python, @java))
}

// None begins or ends with a name, which could pass for a stand-in.
pub table Answer | is_plain: Bool | code: Str {
  number         | true           | "7"
  sum            | true           | "7 + x * 7"
  nested         | true           | "- g ( x [ 7 ] , ( 8 ) ) * 7"
  quotient       | false          | "7 + x / 7"
  nested_one     | false          | "- g ( x [ 7 ] , ( 1 ) ) * 7"
  long           | false          | "7 * ( x + 1 ) - x [ x > 7 ] / f ( x , 2 ) % ( int ( x ) + 8 ) + 9"
}

pub type PlainBlank = Blank where it.is_plain
pub type PlainAnswer = Answer where it.is_plain

// A line of an exercise, with @ wherever it has a blank. Each has a keyword or a mark that no other
// line or plain answer has, so there's just one right reading.
pub table Line | python: Str                | java: Str {
  looping      | "for i in range(@, @):"    | "for (int i = 0; @; @) \{"
  branching    | "if @ > x[@]:"             | "if (@ > x[@])"
  waiting      | "while x < @:"             | "while (x < @)"
  flipping     | "x ^= @"                   | "x ^= @;"
  calling      | "x.y(@ % y)"               | "x.y(@ % y);"
  raising      | "raise f(@)"               | "throw new E(@);"
  returning    | "return round(x / @, 1)"   | "return (int) x / @ / 2;"
  yielding     | "yield @"                  | "case @:"
  otherwise    | "else:"                    | "} else \{"
  leaving      | "break"                    | "break;"
  opening      | "with open(x, y) as file:" | "synchronized (x & y) \{"
}

pub fn Line.code(self, language: Language) -> Str { in_language(language, @python, @java) }

// The first line of a function, which she leaves whole.
pub table Heading | python: Str      | java: Str {
  first           | "def f(x, y):"   | "void f(char x) \{"
  second          | "class C(x, y):" | "class C extends B, A \{"
  third           | "except (E, F):" | "static long g(long x) \{"
}

pub fn Heading.code(self, language: Language) -> Str { in_language(language, @python, @java) }

// Picks one of the three.
pub type Turn = Int where 0 <= it <= 2

// A line of the starter, and what she does with it.
pub data Step { line: Line, blank: PlainBlank, answer: PlainAnswer, fate: Fate }
pub type Fate = filled | followed | removed | rewritten | moved

pub fn Step.as_given(self, language: Language) -> Text {
  "{@blank.put_in(@line.code(language), language)}\n"
}

// Some of her code, and whether each of its tokens was the starter's.
pub data Written { code: Text = "", is_given: List<Bool> = [] }

pub fn Written.add(edit self, language: Language, code: Str, is_given: Bool) {
  @code += "{code} "
  @is_given += List.filled(symbols(language, code).size, is_given)
}

pub fn Written.fill_in(edit self, language: Language, line: Str, answer: Answer) {
  for index, part in line.split('@').list() {
    if index > 0 { @add(language, answer.code, false) }
    @add(language, part, true)
  }
}

// Adds what she leaves in the place of a step's line.
pub fn Written.take_step(edit self, language: Language, step: Step) {
  if step.fate is :filled | :followed { @fill_in(language, step.line.code(language), step.answer) }
  if step.fate is :followed | :rewritten { @add(language, "assert 7", false) }
}

pub fn joined(parts: [Written]) -> Written {
  Written {
    code: parts.map(part => part.code).join("\n"),
    is_given: parts.flat_map(part => part.is_given),
  }
}

pub const average = """
  def average(marks):
    total = ___
    for i in range(___):
      total = total + marks[___]
    return round(total / ___, 1)

  """

// The same, as she hands it in.
pub const averaged = """
  def average(marks):
    total = 0
    for i in range(9):
      total = total + marks[-i]
    return round(total / 9, 1)

  """

// Whether each of her tokens is taken for one of the starter's lines.
pub fn set_aside(language: Language, starter: Str, code: Str) -> List<Bool> {
  hers = symbols(language, code)
  places = find_lines(Starter(shapes(language, starter)), Work(hers))
  var is_set_aside = List.filled(hers.size, false)
  for at in places.filter_map(place => place) { is_set_aside[at] = true }
  is_set_aside
}

// Her tokens, with those of the starter in ⟦ ⟧.
pub fn shown(language: Language, code: Str, is_given: [Bool]) -> Text {
  var words = List<Text>()
  for at, token in tokenize(language, code) {
    word = code[token.start..token.end]
    words.push(if is_given[at] { "⟦{word}⟧" } else { word })
  }

  words.join(" ").replace("⟧ ⟦", " ")
}

// Just the tokens that she kept of the starter are set aside.
pub fn expect_found(language: Language, starter: Str, hers: Written) {
  expect shown(language, hers.code, set_aside(language, starter, hers.code))
    == shown(language, hers.code, hers.is_given)
}

// What's left as the student's own, with a space between its tokens.
pub fn own(
  code: Str,
  starter: Str = "",
  lessons: [Str] = [],
  language: Language = :python,
) -> Text {
  given = Given(shapes(language, starter), lessons.map(lesson => symbols(language, lesson)))
  found = given.origins(symbols(language, code))
  var kept = List<Text>()
  for at, token in tokenize(language, code) {
    if found[at] == :own { kept.push(code[token.start..token.end]) }
  }

  kept.join(" ")
}
