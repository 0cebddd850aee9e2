// Exercises whose functions have stubs for bodies, from the code to the queue.
import ./helpers { example, filled, outcome }

table Stub  | code: Str {
  raising   | "raise NotImplementedError"
  telling   | `raise NotImplementedError("todo")`
  asserting | "assert False"
  passing   | "pass"
}

const headings = """
  def mean(marks):
      @
  def count_between(marks, low, high):
      @
  def best(names, marks, limit=3):
      @

  """

const bodies_of_a: List<Text> = [
  "total = 0\n    for m in marks:\n        total += m\n    return total / len(marks)",
  "count = 0\n    for m in marks:\n        if low <= m <= high:\n            count += 1\n    return count",
  "pairs = sorted(zip(marks, names))\n    return [n for m, n in pairs[-limit:]]",
]

const bodies_of_b: List<Text> = [
  "return sum(marks) / len(marks)",
  "n = 0\n    while marks:\n        n += low <= marks.pop() <= high\n    return n",
  "order = sorted(range(len(marks)), key=lambda i: -marks[i])\n    return [names[i] for i in order][:limit]",
]

const calls = """
  if __name__ == "__main__":
      data = [4, 5, 3, 5]
      print(mean(data))
      print(count_between(data, 4, 5))

  """

fn starter(stub: Stub) -> Text { headings.replace("@", stub.code) }

fn work(bodies: [Text], times: Int = 1) -> Text {
  repeated = bodies.map(body => "{body}\n    ".repeat(times))
  filled(headings, "@", repeated.map(body => body[..]))
}

test "the headings that two students kept don't make a pair" {
  expect outcome(:python, starter(each(Stub.all)), work(bodies_of_a), work(bodies_of_b))
    == "68 and 70, no pair"
}

test "nor do they if the answers are long" {
  (a, b) = (work(bodies_of_a, times: 5), work(bodies_of_b, times: 5))
  expect outcome(:python, starter(each(Stub.all)), a, b) == "340 and 350, no pair"
}

test "nor if both deleted the calls below" {
  expect outcome(:python, starter(each(Stub.all)) + calls, work(bodies_of_a), work(bodies_of_b))
    == "68 and 70, no pair"
}

test "a copy scores in full, though the copier deleted the example above the stubs" {
  code = work(bodies_of_a)
  expect outcome(:python, example + starter(each(Stub.all)), example + code, code)
    == "68 and 68, 68 match, 100%"
}

test "a stub that she left is still starter code" {
  stub = each(Stub.all)
  code = work([bodies_of_a[0], stub.code, bodies_of_a[2]])

  // Her first answer ends in a `)`, as one of the stubs does, and so it begins a run of the
  // starter's.
  own = if stub == :telling { 44 } else { 45 }
  expect outcome(:python, starter(stub), code, code) == "{own} and {own}, {own} match, 100%"
}

const js_headings = """
  function mean(marks) \{
    @
  }
  function countBetween(marks, low, high) \{
    @
  }
  function best(marks) \{
    @
  }

  """

test "headings are set aside where the stubs throw in JavaScript" {
  a = filled(js_headings, "@", [
    "let t = 0;\n  for (const m of marks) t += m;\n  return t / marks.length;",
    "let c = 0;\n  for (const m of marks) if (m >= low && m <= high) c++;\n  return c;",
    "let b = marks[0];\n  for (const m of marks) b = Math.max(b, m);\n  return b;",
  ])

  b = filled(js_headings, "@", [
    "return marks.reduce((a, b) => a + b) / marks.length;",
    "return marks.filter(m => m >= low).filter(m => m <= high).length;",
    "return Math.max(...marks);",
  ])

  given = js_headings.replace("@", `throw new Error("Not implemented");`)
  expect outcome(:javascript, given, a, b) == "85 and 59, no pair"
}

const java_headings = """
  public class Marks \{
    public static double mean(int[] marks) \{
      @
    }
    public static int countBetween(int[] marks, int low, int high) \{
      @
    }
    public static int best(int[] marks) \{
      @
    }
  }

  """

test "and where they throw in Java" {
  a = filled(java_headings, "@", [
    "double t = 0;\n    for (int m : marks) t += m;\n    return t / marks.length;",
    "int c = 0;\n    for (int m : marks) if (m >= low && m <= high) c++;\n    return c;",
    "int b = marks[0];\n    for (int m : marks) b = Math.max(b, m);\n    return b;",
  ])

  given = java_headings.replace("@", "throw new UnsupportedOperationException();")

  // She typed 85. The `;` above the longest heading begins a run of the starter's, as a stub's
  // would.
  expect outcome(:java, given, a, given) == "84 and 0, no pair"
}

test "two short headings are set aside, though she deleted what was above and below them" {
  skeleton = "def mean(marks):\n    @\ndef spread(marks):\n    @\n"
  given = each("", example) + skeleton.replace("@", each(Stub.all).code) + calls
  a = filled(skeleton, "@", ["return sum(marks) / len(marks)", "return max(marks) - min(marks)"])
  b = filled(skeleton, "@", [
    "return fmean(marks)",
    "marks.sort()\n    return marks[-1] - marks[0]",
  ])
  expect outcome(:python, given, a, b) == "20 and 21, no pair"
}

test "a heading is set aside though her answer ends as the example that she deleted does" {
  skeleton = "def low(marks, cut):\n    @\ndef high(marks, cut):\n    @\n"
  shown = "def spread(marks):\n    marks.sort()\n    return max(marks) - min(marks)\n"
  code = filled(skeleton, "@", ["return sum(marks) - len(marks)", "return 7"])

  // Her first answer and the next heading are a run of the starter's, so they're set aside too.
  expect outcome(:python, shown + skeleton.replace("@", each(Stub.all).code), code, code)
    == "2 and 2, no pair"
}

const methods = """
  class Marks:
      def __init__(self, marks):
          @
      @property
      def mean(self):
          @
      def best(self, limit=3):
          @

  """

test "the headings of methods are set aside, and so are their class and a decorator" {
  given = methods.replace("@\n", "raise NotImplementedError\n")
  code = filled(methods, "@\n", [
    "self.marks = list(marks)\n",
    "return sum(self.marks) / len(self.marks)\n",
    "return sorted(self.marks)[-limit:]\n",
  ])

  expect outcome(:python, given, code, code) == "34 and 34, 34 match, 100%"
}

// `"TODO")` has the same fingerprint as `mean(`, after the same 14 tokens.
test "fingerprints that collide at the end of a run of the starter's don't hang the search" {
  script = "marks = [4, 5, 3, 5]\nbest = max(marks)\n"
  given = "def mean(marks):\n    pass\n{script}print(\"TODO\")\n"
  code = "def mean(marks):\n    return sum(marks) / len(marks)\n{script}print(mean(marks))\n"
  expect outcome(:python, given, code, code) == "14 and 14, no pair"
}
