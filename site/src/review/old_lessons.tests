import ../reading/tokens { symbols }
import ./analysis { Analysis }
import ./helpers { class_of }

// A line of a lesson, and code that has the tokens which the page used to find in that line.
table OldLine | language: Language | code: Str                 | as_read: Str {
  statement   | :python            | "d = \{1: 'a'}"           | "d = \{1: 'a'}"
  one_liner   | :python            | "def g(x): 'a'.join(x)"   | "def g(x): 'a'.join(x)"
  below       | :python            | "def f():\n  'Mine'"      | "def f():"
  on_def      | :python            | "def f(x: 'int'): 'Mine'" | "def f(x: 'int'): ''"
  on_class    | :python            | "class C: 'Mine' 'too'"   | "class C: '' ''"
  nested      | :python            | "g(f'\{f'\{x}'}', y)"     | "g('' } ''"
  plain       | :cpp               | `f("a");`                 | `f("a");`
  separated   | :c                 | "n = 10'000, m;"          | `n = 10 ""`
  carried_on  | :c                 | "n++; // one \\\nmore"    | "n++; more"
  raw         | :cpp               | `f(u8R"x(a)x");`          | `f(u8R "");`
  quoting     | :cpp               | `s = R"(a "b" c)";`       | `s = R "" b "";`
  tall        | :cpp               | "s = R\"(\nint a;\n)\";"  | `s = R "" int a; ) ""`
}

// The `+` keeps a last string from being read as a docstring.
fn OldLine.old_symbols(self) -> List<Symbol> {
  var found = symbols(@language, "{@as_read} +")
  found.pop()
  found
}

test "a lesson covers its code, whenever it was saved" (chosen: List<OldLine>) {
  language = each(Language.python, Language.c, Language.cpp)
  lines = chosen.filter(it => it.language == language)
  code = lines.map(it => it.code).join("\n")
  is_old = each(false, true)
  as_saved = if is_old { lines.flat_map(it => it.old_symbols()) } else { symbols(language, code) }
  lesson = Lesson { id: 9, title: "", versions: [Excerpt { code, symbols: as_saved }] }
  saved = Material { ..class_of([code]), language, lessons: [lesson] }
  material = saved.up_to_date()
  expect Analysis(material).papers[0].own.is_empty()
  expect material.up_to_date() == material
  if not is_old { expect material == saved }
}
