// Exercises in which a student removes, rewrites and moves lines, besides filling them in.
import random
import ../reading/language { Language }
import ../reading/tokens { symbols }
import ./exercises {
  Answer, Blank, Line, PlainAnswer, PlainBlank, Step, Written, expect_found, in_language, joined,
  set_aside, shown,
}

// The first line of a function, which she leaves whole.
table Heading | python: Str      | java: Str {
  first       | "def f(x, y):"   | "void f(char x) \{"
  second      | "class C(x, y):" | "class C extends B, A \{"
  third       | "except (E, F):" | "static long g(long x) \{"
}

fn Heading.code(self, language: Language) -> Str { in_language(language, @python, @java) }

// The starter, and her version of each function. A line that she moves goes to the next function.
fn exercise(language: Language, steps: [(Heading, Step)]) -> (Text, List<Written>) {
  var starter = "", functions = List.filled(3, Written {}), strays = List.filled(3, Written {})
  for at, heading in Heading.all {
    starter += "{heading.code(language)}\n"
    functions[at].add(language, heading.code(language), true)
    for index, (under, step) in steps {
      if under != heading or steps[..index].any(it => it.1.line == step.line) { continue }

      starter += step.as_given(language)
      functions[at].take_step(language, step)
      if step.fate is :moved {
        strays[(at + 1) % 3].fill_in(language, step.line.code(language), step.answer)
      }
    }
  }

  (starter, List.filled_by(3, at => joined([functions[at], strays[at]])))
}

type Turn = Int where 0 <= it <= 2

test "whichever lines she removes or rewrites, those that are still in their places are found" (
  steps: List<(Heading, Step)>,
  turn: Turn,
  is_reversed: Bool,
) {
  language = each(Language.python, Language.java)
  (starter, functions) = exercise(language, steps.filter(it => it.1.fate != :moved))
  turned = functions[turn..] + functions[..turn]
  Written { code, is_given } = joined(if is_reversed { turned.reversed() } else { turned })
  found = set_aside(language, starter, code)
  for at, is_set_aside in found { expect is_given[at] or not is_set_aside }

  // Otherwise README.md lets a short line count as hers, if it's moved or its neighbors are gone.
  gone = symbols(language, starter).size - is_given.count(it => it)
  if turn == 0
      and not is_reversed
      and functions.all(it => it.is_given.size <= 64)
      and (gone < 16 or gone * is_given.count(it => not it) < 256) {
    expect shown(language, code, found) == shown(language, code, is_given)
  }
}

test "moving single lines never costs her a token of her own" (steps: List<(Heading, Step)>) {
  language = each(Language.python, Language.java)
  (starter, functions) = exercise(language, steps)
  Written { code, is_given } = joined(functions)
  found = set_aside(language, starter, code)
  expect shown(language, code, found)
    == shown(language, code, List.filled_by(found.size, at => found[at] and is_given[at]))
}

test "lines that she leaves whole are found in order, whichever others she removes" (
  steps: List<(Line, Bool)>,
) {
  language = each(Language.python, Language.java)
  var starter = "", hers = Written {}
  for index, (line, is_kept) in steps {
    if steps[..index].any(it => it.0 == line) { continue }

    whole = line.code(language).replace("@", "9")
    starter += "{whole}\n"
    if is_kept { hers.add(language, "{whole}\n", true) }
  }

  expect not set_aside(language, starter, hers.code).has(false)
}

test "functions that she has filled in are found in any order, if they're long enough" {
  (blank, turn) = (each(Blank.all.filter(it => it.is_plain)), each(0..3))
  steps = Line.all.map(
    line => (Heading.all[Int(line) % 3], Step { line, blank, answer: :sum, fate: :filled })
  )

  (starter, functions) = exercise(:java, steps)
  turned = functions[turn..] + functions[..turn]
  expect_found(:java, starter, joined(each(turned, turned.reversed())))
}

// Placing panics at a place that's taken or has another symbol, so this tries it on long starters,
// which are cut at seams, with the same few lines over and over.
test "a long exercise that she has hacked about never loses her a token that it lacks" (seed: u64) {
  set_time_limit(120s)
  var rng = random.new(seed), starter = "", code = ""
  (blanks, answers) = (Blank.all.filter(it => it.is_plain), Answer.all.filter(it => it.is_plain))
  (kinds, calm) = (1 + rng.below(Line.all.size), 2 + rng.below(60))
  for _ in 0..40 + rng.below(80) {
    line = Line.all[rng.below(kinds)].java
    starter += blanks[rng.below(blanks.size)].put_in(line, :java) + "\n"
    filled = line.replace("@", answers[rng.below(answers.size)].code)
    match rng.below(4 * calm) {
      0 => code = filled + code
      1 => code += "assert 7 ) " + filled.first_bytes(rng.below(filled.size))
      2 => code += filled + filled
      3 => continue
      else => code += filled
    }
  }

  hers = symbols(:java, code)
  for at, is_set_aside in set_aside(:java, starter, code) {
    expect not (is_set_aside and hers[at] is :exact("7" | "assert"))
  }
}

// Her lines have the very shapes of those that she deleted, but not their order. She lacks the
// first and the last, which would be in order with the starter's lines beside them.
test "an example that she deleted takes nothing from her own lines, wherever it was" (
  ranks: [u8; 11],
  answer: PlainAnswer,
  turn: Turn,
) {
  language = each(Language.python, Language.java)
  example =
    Line.all.sorted_by(line => ranks[Int(line)]).map(line => line.code(language).replace("@", "9"))
  var starter = List<Text>(), parts = List<Written>()
  for at, heading in Heading.all {
    if at == turn {
      starter += example
      var mine = Written {}
      for line in example[1..10].reversed() {
        mine.add(language, "assert 7\n{line}\n{answer.code}", false)
      }

      parts.push(mine)
    }

    var kept = Written {}
    kept.add(language, heading.code(language), true)
    starter.push(kept.code)
    parts.push(kept)
  }

  expect_found(language, starter.join("\n"), joined(parts))
}

// Lines that are as alike as a real skeleton's, with the same few brackets and semicolons.
table Plain | code: Str {
  declaring | "int n;"
  reading   | `scanf("%d", @);`
  counting  | "for (int i = @; i <= @; i++) \{"
  printing  | `if (@) printf("%d", i);`
  closing   | "}"
  finishing | "return 0;"
}

test "whichever line of a skeleton she leaves out, only her answers count" (
  lines: List<Plain>,
  left_out: u8,
  blank: PlainBlank,
) {
  skeleton: List<Str> = ["void main() \{"] + lines.first_items(20).map(line => line.code)
  var starter = "", hers = Written {}
  for index, line in skeleton {
    starter += blank.put_in(line, :c) + "\n"
    if index != left_out % skeleton.size { hers.fill_in(:c, line, :sum) }
  }

  expect_found(:c, starter, hers)
}

// Functions as a teacher writes them, whose headings differ at most in their parameters.
table Style | language: Language | heading: Str                  | parameter: Str | ending: Str {
  defs      | :python            | "def f(@):"                   | "x"            | ""
  typed     | :python            | "async def f(@) -> int:"      | "\n  x: int"   | ""
  functions | :javascript        | "function f(@) \{"            | "x"            | "}"
  arrows    | :javascript        | "const f = (@) => \{"         | "x"            | "};"
  methods   | :javascript        | "f(@) \{"                     | "x"            | "}"
  statics   | :java              | "static int f(@) throws E \{" | "int[] x"      | "}"
  allman    | :cpp               | "int f(@)\n\{"                | "int x"        | "}"
}

table Stub  | python: Str                         | braced: Str {
  bare      | "raise NotImplementedError"         | "throw new E();"
  telling   | `raise NotImplementedError("todo")` | `throw new Error("Not implemented");`
  wrapped   | "raise E(\n'todo'\n)"               | "throw new E(\n\"todo\"\n);"
  asserting | "assert False"                      | "assert(false);"
  passing   | "pass"                              | "/* TODO */"
}

// None has the shape of a heading or of a stub.
table Body  | python: Str                                | braced: Str {
  returning | "return sum(x) / len(x)"                   | "return sum(x) / x.length;"
  summing   | "t = 0\nfor m in x:\n  t += m\nreturn t"   | "t = 0;\nfor (i = 0; i < n; i++) \{\n t += x[i];\n}\nreturn t;"
  branching | "if x > y:\n  return \{x: y}\nreturn None" | "if (x > y) \{\n return x;\n} else \{\n return y;\n}"
  looping   | "while x:\n  y[x.pop()] += 1"              | "while (x) \{ if (y) \{ y--; } }"
}

type Progress = replaced | untouched | left_below | left_above
type Few = Int where 0 <= it <= 3

type Task {
  parameters: Few,
  stub: Stub,
  is_one_line: Bool,
  body: Body,
  extra: Few,
  progress: Progress,
}

fn Style.heading_of(self, task: Task) -> Text {
  @heading.replace("@", List.filled(task.parameters, @parameter).join(", "))
}

// A function as the starter has it, and as she hands it in.
fn stubbed(style: Style, task: Task) -> (Text, Written) {
  language = style.language
  heading = style.heading_of(task)
  stub = in_language(language, task.stub.python, task.stub.braced)
  body = in_language(language, task.body.python, task.body.braced)
  var hers = Written {}
  hers.add(language, "{heading}\n", true)
  if task.progress is :untouched | :left_above { hers.add(language, "{stub}\n", true) }
  if task.progress != :untouched {
    hers.add(language, "{body}\n".repeat(1 + task.extra * 2), false)
  }

  if task.progress == :left_below { hers.add(language, "{stub}\n", true) }
  hers.add(language, "{style.ending}\n", true)
  gap = if task.is_one_line { " " } else { "\n" }
  ("{heading}{gap}{stub}{gap}{style.ending}\n", hers)
}

test "whichever stubs she replaces, just her answers count" (style: Style, tasks: List<Task>) {
  functions = tasks.map(task => stubbed(style, task))
  expect_found(
    style.language,
    functions.map(it => it.0).join(""),
    joined(functions.map(it => it.1)),
  )
}

// README.md lets her lines pass for deleted ones of their shape, so only a heading is like hers.
table Extra | python: Str | braced: Str {
  nothing   | ""          | ""
  script    | "with open('a') as f:\n  text = f.read()\nfor word in text.split():\n  print(word.upper(), end=', ')\n" | "text = read(\"a\");\ndo \{\n show(text.next(), 1);\n} while (text);\n"
  function  | "def f(x):\n  try:\n    yield int(x)\n  except E:\n    yield -1\n" | "@\n try \{\n return parse(x);\n} finally \{\n close(x);\n}\n}\n"
  calls     | "if __name__ == '__main__':\n  data = [4, 5, 3, 5]\n  print(f(data))\n" | "data = [4, 5, 3, 5];\nconsole.log(f(data));\nconsole.log(g(data, 4));\n"
}

fn Extra.code(self, style: Style) -> Text {
  in_language(style.language, @python, @braced)
    .replace("@", style.heading.replace("@", style.parameter))
}

fn expect_only_answers_count(style: Style, tasks: [Task], above: Extra, below: Extra) {
  functions = tasks.map(task => stubbed(style, task))
  starter = above.code(style) + functions.map(it => it.0).join("") + below.code(style)
  Written { code, is_given } = joined(functions.map(it => it.1))

  // A run of the starter's is set aside in any case, even if it takes in a token of hers.
  (given, hers) = (Work(symbols(style.language, starter)), Work(symbols(style.language, code)))
  var found = set_aside(style.language, starter, code), wanted = copy is_given
  for at in 0..hers.fingerprints.size {
    if not given.has_run_of(hers, at) { continue }
    found[at..at + 16].fill(true)
    wanted[at..at + 16].fill(true)
  }

  expect shown(style.language, code, found) == shown(style.language, code, wanted)
}

test "her headings are found, whatever she deletes above and below them" (
  style: Style,
  tasks: List<Task>,
  above: Extra,
  below: Extra,
) {
  expect_only_answers_count(style, tasks, above, below)
}

fn task_of(
  stub: Stub,
  body: Body,
  progress: Progress,
  is_one_line: Bool = false,
  parameters: Few = 0,
) -> Task {
  Task { parameters, stub, is_one_line, body, extra: 0, progress }
}

test "a function on one line keeps its braces and its stub, and no call of hers is an assert" {
  (style, task) = each(
    (Style.methods, task_of(:passing, :branching, :replaced, is_one_line: true)),
    (Style.defs, task_of(:passing, :returning, :left_below, is_one_line: true)),
    (Style.defs, task_of(:wrapped, :returning, :untouched, is_one_line: true)),
    (Style.defs, task_of(:wrapped, :returning, :replaced)),
    (Style.methods, task_of(:asserting, :returning, :replaced)),
  )

  expect_only_answers_count(
    style,
    [task],
    each(Extra.nothing, Extra.script),
    each(Extra.nothing, Extra.function),
  )
}

test "a run that has the wrong heading in it doesn't lead the search astray" {
  (left, replaced) =
    (task_of(:asserting, :summing, :untouched), task_of(:wrapped, :branching, :replaced))
  tasks = [left, replaced, left, task_of(:wrapped, :summing, :left_above)]
  expect_only_answers_count(:allman, tasks, :function, :script)

  (long, short) = (
    task_of(:passing, :looping, :replaced, parameters: 3),
    task_of(:passing, :returning, :replaced),
  )
  others = [
    task_of(:telling, :returning, :left_above),
    long,
    short,
    Task { ..long, progress: :untouched },
  ]
  expect_only_answers_count(:allman, others, :calls, :calls)
}

test "her headings are found, whichever lines between them she fills in, removes or rewrites" (
  steps: List<(Step, Task)>,
) {
  style = each(Style.defs, Style.statics)
  language = style.language
  var starter = "", parts = List<Written>(), headings = List<Int>(), size = 0
  for (step, task) in steps {
    (given, function) = stubbed(style, task)
    starter += step.as_given(language) + given
    var above = Written {}
    above.take_step(language, step)
    start = size + above.is_given.size
    headings += List.filled_by(symbols(language, style.heading_of(task)).size, at => start + at)
    size = start + function.is_given.size
    parts += [above, function]
  }

  found = set_aside(language, starter, joined(parts).code)
  expect headings.filter(at => not found[at]) == []
}

// Placing panics at a place that's taken, or that has another symbol.
test "a garbled starter with stubs takes none of her tokens that it lacks" (
  given: List<u8>,
  written: List<u8>,
) {
  (language, words) = each(
    (Language.python, "def f():|def|raise E|assert|pass|(|)|:|;|\n|\n"),
    (Language.javascript, "f() \{|x => \{|throw x|f(0)|}|}|\{|(|)|;|\n|\n"),
  )

  pieces = words.split('|').list()
  starter = given.map(it => pieces[it % pieces.size]).join(" ")
  code = written.map(it => pieces.get(it % (pieces.size + 1)) else "7").join(" ")
  hers = symbols(language, code)
  for at, is_set_aside in set_aside(language, starter, code) {
    expect not (is_set_aside and hers[at] is :exact("7"))
  }
}
