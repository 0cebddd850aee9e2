// Exercises whose starter has blanks in its lines, from the code to the queue.
import ./helpers { c_answer, c_starter, example, filled, long_index, outcome }

const python_starter = """
  def average(marks):
      total = ___
      for i in range(___):
          total = total + marks[___]
      return round(total / ___, 1)

  """

const python_answer = filled(python_starter, "___", ["0", "len(marks)", "i", "len(marks)"])

const c_top = """
  int top(int a[], int n) \{
      int m = a[0];
      for (int i = 1; i < n; i++)
          if (a[i] > m) m = a[i];
      return m;
  }

  """

test "the obvious answers to a few blanks don't make a pair" {
  expect outcome(:c, c_starter, c_answer(), c_answer()) == "6 and 6, no pair"
  expect outcome(:c, c_starter, c_answer(), c_answer(condition: "i != n")) == "6 and 7, no pair"
}

test "nor do the answers that replace a stand-in" {
  // Each typed 10 tokens, and three of those are names that pass for the `___`.
  expect outcome(:python, python_starter, python_answer, python_answer) == "7 and 7, no pair"

  starter = python_starter.replace("___", each("None", "..."))
  expect outcome(:python, starter, python_answer, python_answer) == "10 and 10, no pair"
}

test "nor do the answers to blanks that are written in angle brackets" {
  starter = python_starter.replace("___", "<your code>")
  expect outcome(:python, starter, python_answer, python_answer) == "10 and 10, no pair"
}

// This is a limit that README.md gives.
test "a line with a blank in a style that the page doesn't know counts as the student's" {
  starter = python_starter.replace("___", each("***", "[your code]", "<o'z kodingiz>"))
  expect outcome(:python, starter, python_answer, python_answer).ends_with(" match, 100%")
}

test "code that was copied into a blank is found" {
  code = c_answer(index: long_index)
  expect outcome(:c, c_starter, code, code.replace("total", "jami")) == "24 and 24, 24 match, 100%"
}

test "a copied function counts in full, though its lines resemble the starter's" {
  code = each(c_answer() + c_top, c_top + c_answer())
  expect outcome(:c, c_starter, code, code) == "61 and 61, 61 match, 100%"
}

test "names, comments and a student's line breaks make no difference to a blank" {
  squeezed = c_answer().replace("total", "jami").replace("\n", " ") + "// meniki"
  expect outcome(:c, c_starter.replace("TODO", "toʻldiring"), c_answer(), squeezed)
    == "6 and 6, no pair"
}

test "a blank's comment can be anything, or nothing, and a stand-in can have any name" {
  (one, other) = (c_answer(index: long_index), c_answer(index: long_index) + c_top)
  starter = c_starter.replace("/* TODO */", each("/* TODO */", "", "/* a\nb */", "// TODO\n"))
  expect outcome(:c, starter, one, other) == "24 and 79, 24 match, 46%"

  renamed = python_starter.replace("___", each("marks", "TODO")).replace("total", "___")
  expect outcome(:python, renamed, python_answer, python_answer) == "7 and 7, no pair"
}

const mean_mark = """
  def mean_mark(rows):
      total = 0
      seen = []
      for row in rows:
          if row not in seen:
              cells = row.split()
              total += int(cells[1])
              seen.append(row)
      return total / len(seen)

  """

test "a copy is found though the copier deleted an example that the author kept" {
  expect outcome(:python, example, example + mean_mark, mean_mark) == "54 and 54, 54 match, 100%"
}

const divisors = """
  #include <stdio.h>
  int main() \{
      int n;
      scanf("%d", ___);
      for (int i = ___; i <= ___; i++) \{
          if (___) printf("%d\\n", i);
      }
      return 0;
  }

  """

test "the obvious answers don't make a pair, whichever line both leave out" {
  code = filled(divisors, "___", ["&n", "1", "n", "n % i == 0"])
    .replace(each("return 0;", "#include <stdio.h>", "int n;"), "")

  // Each typed 10 tokens, and three of those are names that pass for the `___`.
  expect outcome(:c, divisors, code, code) == "7 and 7, no pair"
}

test "stubs are set aside though the import above them was deleted" {
  starter = "import math\ndef mean(marks):\n  pass\ndef spread(marks):\n  pass\n"
  code = "def mean(marks):\n  return sum(marks) / 5\ndef spread(marks):\n  return max(marks) - 2\n"
  expect outcome(:python, starter, code, code) == "14 and 14, no pair"
}

const two_blocks = """
  def f(x, y):
      for i in range(___, ___):
          return round(x / ___, 1)
  class C(x, y):
      x ^= ___

  """

// This is a limit that README.md gives. Each typed 4 tokens.
test "a few tokens beside a line that she removed can count as hers" {
  code = "def f(x, y):\n    for i in range(7, 7):\nclass C(x, y):\n    assert 7\n"
  expect outcome(:python, two_blocks, code, code) == "10 and 10, no pair"
}
