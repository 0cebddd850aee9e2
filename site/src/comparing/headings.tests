// Exercises whose functions have stubs, which a student replaces or leaves.
import ../reading/language { Language }
import ../reading/tokens { symbols }
import ./exercises { Step, Written, expect_found, in_language, joined, set_aside, shown }

// Functions as a teacher writes them, whose headings differ at most in their parameters.
table Style | language: Language | heading: Str                  | parameter: Str | ending: Str {
  defs      | :python            | "def f(@):"                   | "x"            | ""
  typed     | :python            | "async def f(@) -> int:"      | "\n  x: int"   | ""
  functions | :javascript        | "function f(@) \{"            | "x"            | "}"
  arrows    | :javascript        | "const f = (@) => \{"         | "x"            | "};"
  methods   | :javascript        | "f(@) \{"                     | "x"            | "}"
  statics   | :java              | "static int f(@) throws E \{" | "int[] x"      | "}"
  allman    | :cpp               | "int f(@)\n\{"                | "int x"        | "}"
}

table Stub  | python: Str                         | braced: Str {
  bare      | "raise NotImplementedError"         | "throw new E();"
  telling   | `raise NotImplementedError("todo")` | `throw new Error("Not implemented");`
  wrapped   | "raise E(\n'todo'\n)"               | "throw new E(\n\"todo\"\n);"
  asserting | "assert False"                      | "assert(false);"
  passing   | "pass"                              | "/* TODO */"
}

// None has the shape of a heading or of a stub.
table Body  | python: Str                                | braced: Str {
  returning | "return sum(x) / len(x)"                   | "return sum(x) / x.length;"
  summing   | "t = 0\nfor m in x:\n  t += m\nreturn t"   | "t = 0;\nfor (i = 0; i < n; i++) \{\n t += x[i];\n}\nreturn t;"
  branching | "if x > y:\n  return \{x: y}\nreturn None" | "if (x > y) \{\n return x;\n} else \{\n return y;\n}"
  looping   | "while x:\n  y[x.pop()] += 1"              | "while (x) \{ if (y) \{ y--; } }"
}

type Progress = replaced | untouched | left_below | left_above
type Few = Int where 0 <= it <= 3

type Task {
  parameters: Few,
  stub: Stub,
  is_one_line: Bool,
  body: Body,
  extra: Few,
  progress: Progress,
}

fn Style.heading_of(self, task: Task) -> Text {
  @heading.replace("@", List.filled(task.parameters, @parameter).join(", "))
}

// A function as the starter has it, and as she hands it in.
fn stubbed(style: Style, task: Task) -> (Text, Written) {
  language = style.language
  heading = style.heading_of(task)
  stub = in_language(language, task.stub.python, task.stub.braced)
  body = in_language(language, task.body.python, task.body.braced)
  var hers = Written {}
  hers.add(language, "{heading}\n", true)
  if task.progress is :untouched | :left_above { hers.add(language, "{stub}\n", true) }
  if task.progress != :untouched {
    hers.add(language, "{body}\n".repeat(1 + task.extra * 2), false)
  }

  if task.progress == :left_below { hers.add(language, "{stub}\n", true) }
  hers.add(language, "{style.ending}\n", true)
  gap = if task.is_one_line { " " } else { "\n" }
  ("{heading}{gap}{stub}{gap}{style.ending}\n", hers)
}

test "whichever stubs she replaces, just her answers count" (style: Style, tasks: List<Task>) {
  functions = tasks.map(task => stubbed(style, task))
  expect_found(
    style.language,
    functions.map(it => it.0).join(""),
    joined(functions.map(it => it.1)),
  )
}

// README.md lets her lines pass for deleted ones of their shape, so only a heading is like hers.
table Extra | python: Str | braced: Str {
  nothing   | ""          | ""
  script    | "with open('a') as f:\n  text = f.read()\nfor word in text.split():\n  print(word.upper(), end=', ')\n" | "text = read(\"a\");\ndo \{\n show(text.next(), 1);\n} while (text);\n"
  function  | "def f(x):\n  try:\n    yield int(x)\n  except E:\n    yield -1\n" | "@\n try \{\n return parse(x);\n} finally \{\n close(x);\n}\n}\n"
  calls     | "if __name__ == '__main__':\n  data = [4, 5, 3, 5]\n  print(f(data))\n" | "data = [4, 5, 3, 5];\nconsole.log(f(data));\nconsole.log(g(data, 4));\n"
}

fn Extra.code(self, style: Style) -> Text {
  in_language(style.language, @python, @braced)
    .replace("@", style.heading.replace("@", style.parameter))
}

fn expect_only_answers_count(style: Style, tasks: [Task], above: Extra, below: Extra) {
  functions = tasks.map(task => stubbed(style, task))
  starter = above.code(style) + functions.map(it => it.0).join("") + below.code(style)
  Written { code, is_given } = joined(functions.map(it => it.1))

  // A run of the starter's is set aside in any case, even if it takes in a token of hers.
  (given, hers) = (Work(symbols(style.language, starter)), Work(symbols(style.language, code)))
  var found = set_aside(style.language, starter, code), wanted = copy is_given
  for at in 0..hers.fingerprints.size {
    if not given.has_run_of(hers, at) { continue }
    found[at..at + 16].fill(true)
    wanted[at..at + 16].fill(true)
  }

  expect shown(style.language, code, found) == shown(style.language, code, wanted)
}

test "her headings are found, whatever she deletes above and below them" (
  style: Style,
  tasks: List<Task>,
  above: Extra,
  below: Extra,
) {
  expect_only_answers_count(style, tasks, above, below)
}

fn task_of(
  stub: Stub,
  body: Body,
  progress: Progress,
  is_one_line: Bool = false,
  parameters: Few = 0,
) -> Task {
  Task { parameters, stub, is_one_line, body, extra: 0, progress }
}

test "a function on one line keeps its braces and its stub, and no call of hers is an assert" {
  (style, task) = each(
    (Style.methods, task_of(:passing, :branching, :replaced, is_one_line: true)),
    (Style.defs, task_of(:passing, :returning, :left_below, is_one_line: true)),
    (Style.defs, task_of(:wrapped, :returning, :untouched, is_one_line: true)),
    (Style.defs, task_of(:wrapped, :returning, :replaced)),
    (Style.methods, task_of(:asserting, :returning, :replaced)),
  )

  expect_only_answers_count(
    style,
    [task],
    each(Extra.nothing, Extra.script),
    each(Extra.nothing, Extra.function),
  )
}

test "a run that has the wrong heading in it doesn't lead the search astray" {
  (left, replaced) =
    (task_of(:asserting, :summing, :untouched), task_of(:wrapped, :branching, :replaced))
  tasks = [left, replaced, left, task_of(:wrapped, :summing, :left_above)]
  expect_only_answers_count(:allman, tasks, :function, :script)

  (long, short) = (
    task_of(:passing, :looping, :replaced, parameters: 3),
    task_of(:passing, :returning, :replaced),
  )
  others = [
    task_of(:telling, :returning, :left_above),
    long,
    short,
    Task { ..long, progress: :untouched },
  ]
  expect_only_answers_count(:allman, others, :calls, :calls)
}

test "her headings are found, whichever lines between them she fills in, removes or rewrites" (
  steps: List<(Step, Task)>,
) {
  style = each(Style.defs, Style.statics)
  language = style.language
  var starter = "", parts = List<Written>(), headings = List<Int>(), size = 0
  for (step, task) in steps {
    (given, function) = stubbed(style, task)
    starter += step.as_given(language) + given
    var above = Written {}
    above.take_step(language, step)
    start = size + above.is_given.size
    headings += List.filled_by(symbols(language, style.heading_of(task)).size, at => start + at)
    size = start + function.is_given.size
    parts += [above, function]
  }

  found = set_aside(language, starter, joined(parts).code)
  expect headings.filter(at => not found[at]) == []
}
