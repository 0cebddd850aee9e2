import ./analysis { Analysis }
import ./assignment { Material }
import ./helpers { class_of, line, rarity_of }
import ./listing { Stroke }

fn top_pair(class: Material) -> (Pair, Rarity) {
  analysis = Analysis(class)
  (analysis.pairs[0], rarity_of(analysis))
}

fn passages_of(left: Str, right: Str) -> List<Passage> {
  (pair, rarity) = top_pair(class_of([left, right]))
  passages(pair, rarity)
}

fn numbers(passage: Passage) -> List<(Int, Int)> {
  passage.rows.map(row => (row.left?.number else 0, row.right?.number else 0))
}

const plain = "total = 0\nfor n in marks:\n  total += f(n, 2)\nreturn total"

const padded =
  "del a[1]\njami = 0\n# Mine\nfor n in ball:\n  jami += f(\n    n, 2)\nreturn jami  # ok"

test "matching lines are level, whatever was put between them" {
  [passage] = passages_of(plain, padded) else panic("there's one passage")
  expect numbers(passage) == [(1, 2), (0, 3), (2, 4), (3, 5), (0, 6), (4, 7)]
  expect passage.left_lines.label() == "lines 1–4" and passage.right_lines.label() == "lines 2–7"
  expect passage.renames == [("total", "jami")]
}

test "each part of a line says how it counts" {
  (pair, rarity) = top_pair(class_of([plain, padded], starter: "del x"))
  lines = listings(pair, pair.found.runs, rarity).1.lines()
  expect lines[0].strokes.map(it => "{it.tone.name}:{it.text}")
    == ["starter:del a", "unmatched:[1]"]
  expect lines[6].strokes.map(it => "{it.tone.name}:{it.text}")
    == ["shared:return ", "renamed:jami", "ignored:  # ok"]
}

test "a long stretch that doesn't count is folded into one row" {
  found = passages_of(line(1) + line(2), line(1) + "# Mine\n".repeat(5) + line(2))
  expect numbers(found[0]) == [(1, 1), (0, 0), (2, 7)]
}

test "a passage runs to the end of a string of several lines" {
  found = passages_of(line(1) + "x = '''a\nb'''", line(1) + "x = 'c'")
  expect numbers(found[0]) == [(1, 1), (2, 2), (3, 0)]
  expect found[0].renames == []
}

test "a listing shows all of the code and nothing else" (parts: List<Text>) {
  code = line(1) + parts.join("\n")
  (pair, rarity) = top_pair(class_of([code, code]))
  shown = listings(pair, pair.found.runs, rarity).0.lines().map(it => it.text()).join("\n")
  expect shown.trim_end() == code.trim_end()
  expect passages(pair, rarity)[0].rows.all(row => row.left == row.right)
}

test "a line is cut where common code turns rare, and a renamed name is marked in both" {
  (start, end) = (line(1).trim(), "x = f(2, 3)")
  (pair, rarity) =
    top_pair(class_of(["{start} {end}", "{start} {end}".replace("x", "y"), start, start]))
  [passage] = passages(pair, rarity) else panic("there's one passage")
  expect pair.names() == "A & B" and passage.rare_tokens == 8
  expect passage.rows[0].right?.strokes == [
    Stroke { text: "y", tone: :renamed, is_rare: false },
    Stroke { text: "{start[1..]} ", tone: :shared, is_rare: false },
    Stroke { text: "y", tone: :renamed, is_rare: true },
    Stroke { text: " = f(2, 3)", tone: :shared, is_rare: true },
  ]
}
