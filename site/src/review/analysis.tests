import ../reading/language { Language }
import ../reading/tokens { symbols }
import ../sample/sample { sample_class }
import ./assignment { Excerpt, Lesson }
import ./helpers { class_of, disguised, line }

fn scores(material: Material) -> List<Text> {
  Analysis(material).pairs.map(it => "{it.names()}: {it.score}")
}

test "a score is the share of both students' tokens that are matched" {
  material = class_of([line(1), line(1) + line(2) + line(3), line(3) + line(2), line(4)])
  expect scores(material)[..3] == ["B & C: 80", "A & B: 50", "A & C: 0"]
  expect scores(material).size == 6
  expect Analysis(material).queue(Map(), Set()).size == 2
}

test "a pair that shares a passage is in the queue, even if its score rounds down to 0" {
  analysis = Analysis(class_of([line(1), List.filled_by(200, i => line(i + 1)).join("")]))
  expect analysis.queue(Map(), Set()).map(pair => pair.score) == [0]
}

test "a class of nobody or of one has no pairs" {
  expect scores(class_of([])) == [] and scores(class_of([line(1)])) == []
}

test "two students who hand the starter back share nothing" {
  starter = sample_class().material.starter
  expect scores(class_of([starter, starter], starter: starter)) == ["A & B: 0"]
}

type Digit = Int where 0 <= it <= 7

test "scores are the same as if the given code weren't there" (
  one: List<Digit>,
  other: List<Digit>,
) {
  lesson = Lesson {
    id: 9,
    title: "",
    versions: [Excerpt { code: line(2), symbols: symbols(:python, line(2)) }],
  }

  whole = [one, other].map(it => it.map(line).join(""))
  own = [one, other].map(it => it.filter(digit => digit is not 0 | 2).map(line).join(""))
  expect scores(Material { ..class_of(whole), starter: line(0), lessons: [lesson] })
    == scores(class_of(own))
}

test "a disguise moves none of the sample's scores" (who: Digit, shift: u8, comment: Text) {
  var material = sample_class().material
  before = scores(material)
  material.submissions[who].code = disguised(material.submissions[who].code, shift, comment)
  material.starter = disguised(material.starter, shift, comment)
  expect scores(material) == before
}

test "a JavaScript variable can be renamed to yield" {
  plain = "let total = 0;\nfor (const p of plots) \{ total += p.area * p.rate; }\nshow(total);"
  class = class_of([plain, plain.replace("total", "yield")], language: :javascript)
  expect scores(class) == ["A & B: 100"]
}

test "a docstring makes no difference to a copy of homework that has a bracket left open" {
  plain = "print('so'm')\ndef f(x):\n  {line(1)}"
  expect scores(class_of([plain, plain.replace("):\n", "):\n  '''Mine'''\n")])) == ["A & B: 100"]
}

test "nor does a #! line in JavaScript" {
  class = class_of([line(1), "#!/usr/bin/env node\n{line(1)}"], language: :javascript)
  expect scores(class) == ["A & B: 100"]
}

test "a docstring can be moved to the line of its class" {
  rest = `"""Over 100."""` + "\ntotal = 0\nfor m in marks:\n    total += m * 2\nprint(total)"
  analysis =
    Analysis(class_of(["class BadMark(Exception): {rest}", "class BadMark(Exception):\n  {rest}"]))
  expect analysis.papers.map(it => it.tokens.size) == [24, 24] and analysis.pairs[0].score == 100
}

test "a C++ raw string is one token, and a comment after it makes no difference" {
  beginnings: List<Text> = [
    `auto s = "hello";`,
    `auto s = R"(say "/*" first)";`,
    `auto s = R"(say "/*" first)"; /* a note */`,
    "auto s = R\"x(a )\" b\n// c)x\";",
  ]

  rest = "\nint total = 0;\nfor (int i = 0; i < n; i++) total += m[i] * 2;"
  codes = beginnings.map(it => it + rest)
  analysis = Analysis(class_of(codes, language: :cpp))
  expect analysis.papers.map(it => it.tokens.size) == [35, 35, 35, 35]
  expect analysis.pairs.map(it => it.score) == [100, 100, 100, 100, 100, 100]
}

test "a disguised copy scores 100 in each language that has braces" {
  language = each(Language.javascript, Language.java, Language.c, Language.cpp)
  plain = `for (i = 0; i < n; i++) { total += marks[i] / 2; } show("Total", total);`
  copied =
    "for(k=0;k<son;k++)\n\{ // it's \"mine\"\n jami+=ball[k]/2; /* } */ }\nyoz(\"Jami\",jami);"
  expect scores(class_of([plain, copied], language: language)) == ["A & B: 100"]
}

test "tables of the largest size don't hide the code that follows them" {
  set_time_limit(120s)
  row = "0,0,0,0,0,0,0,0,0,0,\n"
  material = class_of([row.repeat(2_800) + line(1), row.repeat(2_000) + line(1)])
  expect Analysis(material).pairs[0].found.shared() == 2_000 * 20 + 20
  expect scores(Material { ..material, starter: row.repeat(2_000) }) == ["A & B: 100"]
}

test "a comment with an apostrophe makes no difference after a nested f-string" {
  plain = """
    def show(marks):
        best = max(marks)
        print(f'Marks: \{', '.join(f'\{m:.1f}' for m in marks)}')
        return best - min(marks)
    """

  commented = plain.replace("}')\n", "}')  # o'rtacha baho\n")
  expect scores(class_of([plain, commented])) == ["A & B: 100"]
}

const squares = """
  int main(void) \{
    long limit = 10'000, sum = 0;
    for (int i = 0; i < limit; i++) \{ sum += i * i; }
    return 0;
  }
  """

test "nor after a number that has a separator" {
  language = each(Language.c, Language.cpp)
  commented = squares.replace("sum = 0;", "sum = 0; // o'n ming, yoki ko'proq")
  expect scores(class_of([squares, commented], language: language)) == ["A & B: 100"]
}

test "nor does a comment that a backslash carries on to the next line" {
  language = each(Language.c, Language.cpp)
  plain = squares.replace("10'000", "10000")
  commented = plain.replace("sum = 0;", "sum = 0; // the limit \\\nis ten thousand")
  expect scores(class_of([plain, commented], language: language)) == ["A & B: 100"]
}
