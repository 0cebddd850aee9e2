// Exercises in which a student removes, rewrites and moves lines, besides filling them in.
import random
import ../reading/language { Language }
import ../reading/tokens { shapes, symbols, tokenize }

// A line of an exercise, with @ wherever it has a blank. Each has a keyword or a mark that no other
// line or answer has, so there's just one right reading.
table Line  | python: Str                | java: Str {
  looping   | "for i in range(@, @):"    | "for (int i = 0; @; @) \{"
  branching | "if @ > x[@]:"             | "if (@ > x[@])"
  waiting   | "while x < @:"             | "while (x < @)"
  flipping  | "x ^= @"                   | "x ^= @;"
  calling   | "x.y(@ % y)"               | "x.y(@ % y);"
  raising   | "raise f(@)"               | "throw new E(@);"
  returning | "return round(x / @, 1)"   | "return (int) x / @ / 2;"
  yielding  | "yield @"                  | "case @:"
  otherwise | "else:"                    | "} else \{"
  leaving   | "break"                    | "break;"
  opening   | "with open(x, y) as file:" | "synchronized (x & y) \{"
}

// The first line of a function, which she leaves whole.
table Heading | python: Str      | java: Str {
  first       | "def f(x, y):"   | "void f(char x) \{"
  second      | "class C(x, y):" | "class C extends B, A \{"
  third       | "except (E, F):" | "static long g(long x) \{"
}

table Blank   | python: Str | java: Str {
  empty       | ""          | "/* TODO */"
  underscores | "___"       | "___"
  nothing     | "None"      | "null"
  dots        | "..."       | "???"
}

table Answer | code: Str {
  number     | "7"
  sum        | "7 + x * 7"
  nested     | "- g(x[7], (8)) * 7"
}

type Fate = filled | followed | removed | rewritten | moved
type Step { line: Line, under: Heading, blank: Blank, answer: Answer, fate: Fate }

// Some of her code, and whether each of its tokens was the starter's.
type Written { code: Text = "", is_given: List<Bool> = [] }

fn Written.add(edit self, language: Language, code: Str, is_given: Bool) {
  @code += "{code} "
  @is_given += List.filled(symbols(language, code).size, is_given)
}

fn Written.fill_in(edit self, language: Language, line: Str, answer: Answer) {
  for index, part in line.split('@').list() {
    if index > 0 { @add(language, answer.code, false) }
    @add(language, part, true)
  }
}

fn joined(parts: [Written]) -> Written {
  Written {
    code: parts.map(part => part.code).join("\n"),
    is_given: parts.flat_map(part => part.is_given),
  }
}

// The starter, and her version of each function. A line that she moves goes to the next function.
fn exercise(language: Language, steps: [Step]) -> (Text, List<Written>) {
  is_python = language == :python
  var starter = "", functions = List.filled(3, Written {}), strays = List.filled(3, Written {})
  for at, heading in Heading.all {
    first_line = if is_python { heading.python } else { heading.java }
    starter += "{first_line}\n"
    functions[at].add(language, first_line, true)
    for index, step in steps {
      if step.under != heading or steps[..index].any(it => it.line == step.line) { continue }

      line = if is_python { step.line.python } else { step.line.java }
      starter += line.replace("@", if is_python { step.blank.python } else { step.blank.java })
        + "\n"
      if step.fate is :filled | :followed { functions[at].fill_in(language, line, step.answer) }
      if step.fate is :followed | :rewritten { functions[at].add(language, "assert 7", false) }
      if step.fate is :moved { strays[(at + 1) % 3].fill_in(language, line, step.answer) }
    }
  }

  (starter, List.filled_by(3, at => joined([functions[at], strays[at]])))
}

fn set_aside(language: Language, starter: Str, code: Str) -> List<Bool> {
  hers = symbols(language, code)
  places = StarterLines(shapes(language, starter)).find(Work(hers))
  var is_set_aside = List.filled(hers.size, false)
  for at in places.filter_map(place => place) { is_set_aside[at] = true }
  is_set_aside
}

// Her tokens, with those of the starter in ⟦ ⟧.
fn shown(language: Language, code: Str, is_given: [Bool]) -> Text {
  var words = List<Text>()
  for at, token in tokenize(language, code) {
    word = code[token.start..token.end]
    words.push(if is_given[at] { "⟦{word}⟧" } else { word })
  }

  words.join(" ").replace("⟧ ⟦", " ")
}

type Turn = Int where 0 <= it <= 2

test "whichever lines she removes or rewrites, those that are still in their places are found" (
  steps: List<Step>,
  turn: Turn,
  is_reversed: Bool,
) {
  language = each(Language.python, Language.java)
  (starter, functions) = exercise(language, steps.filter(step => step.fate != :moved))
  turned = functions[turn..] + functions[..turn]
  Written { code, is_given } = joined(if is_reversed { turned.reversed() } else { turned })
  found = set_aside(language, starter, code)
  for at, is_set_aside in found { expect is_given[at] or not is_set_aside }

  // Otherwise README.md lets a short line count as hers, if it's moved or its neighbors are gone.
  gone = symbols(language, starter).size - is_given.count(it => it)
  if turn == 0
      and not is_reversed
      and functions.all(it => it.is_given.size <= 64)
      and (gone < 16 or gone * is_given.count(it => not it) < 256) {
    expect shown(language, code, found) == shown(language, code, is_given)
  }
}

test "moving single lines never costs her a token of her own" (steps: List<Step>) {
  language = each(Language.python, Language.java)
  (starter, functions) = exercise(language, steps)
  Written { code, is_given } = joined(functions)
  found = set_aside(language, starter, code)
  expect shown(language, code, found)
    == shown(language, code, List.filled_by(found.size, at => found[at] and is_given[at]))
}

test "lines that she leaves whole are found in order, whichever others she removes" (
  steps: List<(Line, Bool)>,
) {
  language = each(Language.python, Language.java)
  var starter = "", hers = Written {}
  for index, (line, is_kept) in steps {
    if steps[..index].any(it => it.0 == line) { continue }

    whole = (if language == :python { line.python } else { line.java }).replace("@", "9")
    starter += "{whole}\n"
    if is_kept { hers.add(language, "{whole}\n", true) }
  }

  expect not set_aside(language, starter, hers.code).has(false)
}

test "functions that she has filled in are found in any order, if they're long enough" {
  (blank, turn) = (each(Blank.all), each(0..3))
  steps = List.filled_by(Line.all.size, at => Step {
    line: Line.all[at],
    under: Heading.all[at % 3],
    blank,
    answer: :sum,
    fate: :filled,
  })

  (starter, functions) = exercise(:java, steps)
  turned = functions[turn..] + functions[..turn]
  Written { code, is_given } = joined(each(turned, turned.reversed()))
  expect shown(:java, code, set_aside(:java, starter, code)) == shown(:java, code, is_given)
}

// Placing panics at a place that's taken or has another symbol, so this tries it on long starters,
// which are cut at seams, with the same few lines over and over.
test "a long exercise that she has hacked about never loses her a token that it lacks" (seed: u64) {
  set_time_limit(120s)
  var rng = random.new(seed), starter = "", code = ""
  (kinds, calm) = (1 + rng.below(Line.all.size), 2 + rng.below(60))
  for _ in 0..40 + rng.below(80) {
    line = Line.all[rng.below(kinds)].java
    starter += line.replace("@", Blank.all[rng.below(Blank.all.size)].java) + "\n"
    filled = line.replace("@", Answer.all[rng.below(Answer.all.size)].code)
    match rng.below(4 * calm) {
      0 => code = filled + code
      1 => code += "assert 7 ) " + filled.first_bytes(rng.below(filled.size))
      2 => code += filled + filled
      3 => continue
      else => code += filled
    }
  }

  hers = symbols(:java, code)
  for at, is_set_aside in set_aside(:java, starter, code) {
    expect not (is_set_aside and hers[at] is :exact("7" | "assert"))
  }
}

// Her lines have the very shapes of those that she deleted, but not their order. She lacks the
// first and the last, which would be in order with the starter's lines beside them.
test "an example that she deleted takes nothing from her own lines, wherever it was" (
  ranks: [u8; 11],
  answer: Answer,
  turn: Turn,
) {
  language = each(Language.python, Language.java)
  is_python = language == :python
  example = Line.all
    .sorted_by(line => ranks[Int(line)])
    .map(line => (if is_python { line.python } else { line.java }).replace("@", "9"))
  var starter = List<Text>(), parts = List<Written>()
  for at, heading in Heading.all {
    if at == turn {
      starter += example
      var mine = Written {}
      for line in example[1..10].reversed() {
        mine.add(language, "assert 7\n{line}\n{answer.code}", false)
      }

      parts.push(mine)
    }

    var kept = Written {}
    kept.add(language, if is_python { heading.python } else { heading.java }, true)
    starter.push(kept.code)
    parts.push(kept)
  }

  Written { code, is_given } = joined(parts)
  expect shown(language, code, set_aside(language, starter.join("\n"), code))
    == shown(language, code, is_given)
}

// Lines that are as alike as a real skeleton's, with the same few brackets and semicolons.
table Plain | code: Str {
  declaring | "int n;"
  reading   | `scanf("%d", @);`
  counting  | "for (int i = @; i <= @; i++) \{"
  printing  | `if (@) printf("%d", i);`
  closing   | "}"
  finishing | "return 0;"
}

test "whichever line of a skeleton she leaves out, only her answers count" (
  lines: List<Plain>,
  left_out: u8,
  blank: Blank,
) {
  skeleton: List<Str> = ["void main() \{"] + lines.first_items(20).map(line => line.code)
  var starter = "", hers = Written {}
  for index, line in skeleton {
    starter += line.replace("@", blank.java) + "\n"
    if index != left_out % skeleton.size { hers.fill_in(:c, line, :sum) }
  }

  expect shown(:c, hers.code, set_aside(:c, starter, hers.code))
    == shown(:c, hers.code, hers.is_given)
}
