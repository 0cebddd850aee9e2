// Her own code isn't taken for lines that she deleted, and the lines beside those are still found.
import ../reading/language { Language }
import ../reading/tokens { symbols }
import ./exercises {
  Heading, Line, PlainAnswer, PlainBlank, Turn, Written, average, expect_found, joined, own,
}

test "a short line that she removed isn't pieced together from over 64 tokens of her own" {
  starter = "def f(x, y):\n  x = ___\n  if ___ > ___:\n  y += ___\ndef g(x, y):"
  mine = "if 7: del a\nwhile 8 > 9: del b\n" + "del c\n".repeat(26)
  expect symbols(:python, mine).size == 64
  expect own("def f(x, y):\n{mine}break\ndef g(x, y):", starter: starter) == own("{mine}break")
}

test "nor is a loop in a long function of her own taken for one of the lines that she removed" {
  mine = "assert 7\n".repeat(20) + "for i in range(7): del a\n" + "assert 7\n".repeat(20)
  expect own("def average(marks):\n{mine}", starter: "import os\n" + average) == own(mine)
}

// Her lines have the very shapes of those that she deleted, but not their order. She lacks the
// first and the last, which would be in order with the starter's lines beside them.
test "an example that she deleted takes nothing from her own lines, wherever it was" (
  ranks: [u8; 11],
  answer: PlainAnswer,
  turn: Turn,
) {
  language = each(Language.python, Language.java)
  example =
    Line.all.sorted_by(line => ranks[Int(line)]).map(line => line.code(language).replace("@", "9"))
  var starter = List<Text>(), parts = List<Written>()
  for at, heading in Heading.all {
    if at == turn {
      starter += example
      var mine = Written {}
      for line in example[1..10].reversed() {
        mine.add(language, "assert 7\n{line}\n{answer.code}", false)
      }

      parts.push(mine)
    }

    var kept = Written {}
    kept.add(language, heading.code(language), true)
    starter.push(kept.code)
    parts.push(kept)
  }

  expect_found(language, starter.join("\n"), joined(parts))
}

// Lines that are as alike as a real skeleton's, with the same few brackets and semicolons.
table Plain | code: Str {
  declaring | "int n;"
  reading   | `scanf("%d", @);`
  counting  | "for (int i = @; i <= @; i++) \{"
  printing  | `if (@) printf("%d", i);`
  closing   | "}"
  finishing | "return 0;"
}

test "whichever line of a skeleton she leaves out, only her answers count" (
  lines: List<Plain>,
  left_out: u8,
  blank: PlainBlank,
) {
  skeleton: List<Str> = ["void main() \{"] + lines.first_items(20).map(line => line.code)
  var starter = "", hers = Written {}
  for index, line in skeleton {
    starter += blank.put_in(line, :c) + "\n"
    if index != left_out % skeleton.size { hers.fill_in(:c, line, :sum) }
  }

  expect_found(:c, starter, hers)
}
