// The symbols, with N for a name and T for a string.
fn outline(language: Language, code: Str) -> Text {
  symbols(language, code)
    .map(symbol => match symbol {
      :name => "N"
      :text => "T"
      :exact(spelling) => spelling
    })
    .join(" ")
}

test "names and strings are alike, and keywords, numbers and marks are exact" {
  expect outline(:python, `if jami >= 4.5e3: print("a # b", '')`) == "if N > = 4.5e3 : N ( T , T )"
  expect outline(:cpp, "long n=1'000;char c='\\'';") == "long N = 1'000 ; char N = T ;"
  expect outline(:python, "") == ""
}

test "a built-in name, a soft keyword or another alphabet is still just a name" {
  expect outline(:python, "sum = match + сумма + oʻrtacha") == "N = N + N + N"
  expect outline(:java, "int record = var;") == "int N = N ;"
  expect outline(:c, "int new = class;") == "int N = N ;"
}

// A name that was taken for a keyword would let a renaming move a score.
test "a word that can name a variable is a name, and a reserved word is itself" {
  (language, names, reserved) = each(
    (
      Language.python,
      "list dict int str len max print type case self this new do",
      "None True and class def elif else for if in is lambda not or pass return while yield",
    ),
    (
      Language.javascript,
      "of async get set from as static int name length undefined def",
      "break case catch class const do else for function if in let new null return this var while",
    ),
    (
      Language.java,
      "String string value record var yield sealed permits in def function let",
      "boolean char class double final for if int new null public return static this void while",
    ),
    (
      Language.c,
      "main printf size_t string new class this try delete template in let",
      "char const do double else for if int long return sizeof struct switch unsigned void while",
    ),
    (
      Language.cpp,
      "std cout string vector final override import module in let",
      "auto bool class delete for int namespace new nullptr template this true using while",
    ),
  )

  expect symbols(language, names).all(symbol => symbol == :name)
  expect outline(language, reserved) == reserved
}

// These are the words that each language's standard makes special only in some places. JavaScript's
// `let` is left out, as README.md says.
table special_words(language: Language) -> Str {
  :python     => "_ case match type"
  :javascript => "arguments as async await eval from get implements interface meta of package private protected public set static target yield"
  :java       => "exports module open opens permits provides record requires sealed to transitive uses var when with yield"
  :c          => "define defined endif ifdef ifndef include line pragma undef"
  :cpp        => "final import module override"
}

test "any variable can be renamed to a word that's only sometimes a keyword" {
  language = each(Language.all)
  for word in special_words(language).words() {
    expect outline(language, "{word} = f({word})") == "N = N ( N )"
  }
}

test "comments and spacing leave no token" {
  expect outline(:python, "\u{feff}a\u{a0}=  b // 2 # it's \"half\nc = \\\n 'd'")
    == "N = N / / 2 N = T"
  expect outline(:java, "a /* it's\n**/ = b / 2; // \"\n/***/c") == "N = N / 2 ; N"
  expect outline(:c, "a /*/ never closed") == "N"
}

test "a docstring is a comment, but a string in an expression isn't" {
  expect outline(:python, "def f():\n  '''It's\n  ''fine.'''\n  pass") == "def N ( ) : pass"
  expect outline(:python, "a = [\n  'x',\n  '''y'''\n]\nr'note'") == "N = [ T , T ]"
}

table Slip   | code: Str {
  apostrophe | "print('so'm')"
  unclosed   | "x = [f(1, \{2"
  extra      | "x = f(1))]"
  unfinished | "x = f'\{y"
  correct    | "x = f(\n  1)"
}

const python_blocks = ["def f(x):", "async def f():", "class C:", "while x:", "try:", "with f():"]

test "a docstring is a comment in any new block, whatever slips the lines above have" (
  slips: List<Slip>,
) {
  above = slips.map(slip => "{slip.code}\n").join("") + each(python_blocks)
  expect shapes(:python, "{above}\n  '''Mine'''\n  y = 1") == shapes(:python, "{above}\n  y = 1")
}

// Some have colons and strings of their own.
table Opening | code: Str {
  plain       | "def f():"
  waiting     | "async def f(x) :"
  annotated   | "def f(x: 'int' = \{1: 'a'}, y=lambda: 'b') -> 'str':"
  wrapped     | "def f(\n  x: 'int',  # why\n) -> t[1:'a']:"
  continued   | "def f() \\\n  -> int:"
  bare_class  | "class C:"
  subclass    | "class C[T: 'int'](B, key='a'):"
}

table Docstring | code: Str {
  short         | " 'Mine'"
  long          | `"""Mine: "all" # of it"""`
  tall          | " '''Mine,\n  all of it\n'''"
  empty         | " ''"
  prefixed      | " r'Mine'"
  joined        | " 'Mine' \"too\" \\\n  'and this'"
  commented     | " 'Mine'  # too"
}

test "a docstring on the line of any def or class leaves no token" (
  blocks: List<(Slip, Opening, Docstring)>,
) {
  ending = each("", "\n", "\n(y) = 1")
  documented = blocks.map(((slip, opening, doc)) => "{slip.code}\n{opening.code}{doc.code}")
  bare = blocks.map(((slip, opening, _)) => "{slip.code}\n{opening.code}")
  expect shapes(:python, documented.join("\n") + ending)
    == shapes(:python, bare.join("\n") + ending)
}

test "nor does one that a semicolon follows" {
  opening = each(Opening.all).code
  expect shapes(:python, "{opening} 'Mine'; y = 1") == shapes(:python, "{opening}; y = 1")
}

// A name is always a token, so it shows where a string that counts should be.
test "any other string after a colon counts" {
  above = each("", "def f(): 'Mine'\n", "class C:\n  ", "def f()\n  ")
  statements: List<Text> = [
    "if a: S",
    "else: S",
    "while a: S",
    "a: S",
    "f = lambda: S",
    "d = \{1: S\n}",
    "a[1:S]",
  ]
  bodies = [
    "S.join(a)", "S S % a", "S \\\n  + a", "S if a else S", "S, S", "a: S", "return lambda: S",
  ]
  one_liners = Opening.all.flat_map(opening => bodies.map(body => "{opening.code} {body}"))
  for code in (statements + one_liners).map(it => "{above}{it}\ny = 1") {
    expect outline(:python, code.replace("S", "'s'")).replace("T", "N")
      == outline(:python, code).replace("T", "N")
  }

  expect symbols(:python, """
    d = \{1: "a"}
    f = lambda x: "a"
    def g(x: "int") -> "str": "a".join(x)
    """).size
    == 30
  expect outline(:javascript, "x = \{ class: 'a'\n}; class C: 'a'")
    == "N = \{ class : T } ; class N : T"
}

test "a #! line is a comment in JavaScript, whatever it says" (comment: Text, code: Text) {
  expect shapes(:javascript, "#!{comment.replace("\n", " ")}\n{code}") == shapes(:javascript, code)
  expect outline(:javascript, "this.#a != b") == "this . # N ! = N"
}

test "a string that follows a semicolon is a docstring too" {
  expect outline(:python, "a = 1; 'mine'") == "N = 1 ;"
}

test "an escaped quote doesn't end a long string or a template" {
  expect outline(:python, "a = '''x\\''' # y\nz''' + b") == "N = T + N"
  expect outline(:java, "a = \"\"\"\n x\\\"\"\" // y\n z\"\"\" + b") == "N = T + N"
  expect outline(:javascript, "a = `x\\` // y \\$\{z}` + b") == "N = T + N"
}

// What might be taken for the end of a raw string, or for the start of something else.
table Trap       | code: Str {
  quote          | `"`
  apostrophe     | "'"
  opening        | "("
  closing        | ")"
  delimiter      | "DELIMITER"
  nearly_closed  | ")DELIMITER"
  plainly_closed | `)"`
  block_comment  | "/*"
  line_comment   | "//"
  backslash      | `\`
  line_break     | "\n"
  letter         | "ё"
}

type Mark = Char where it is 'x' | '"' | '\'' | '/' | '*' | '{' | '#'
type Delimiter = List<Mark> where it.size <= 16

test "any raw string reads as a plain one does" (marks: Delimiter, traps: List<Trap>, rest: Text) {
  prefix = each("R", "LR", "uR", "UR", "u8R")
  delimiter = marks.map(mark => "{mark}").join("")
  ending = "){delimiter}\""
  contents = traps.map(trap => trap.code.replace("DELIMITER", delimiter)).join("")
  raw = "{prefix}\"{delimiter}({contents.cut_text(ending).0}{ending}"
  expect shapes(:cpp, "s = {raw}{rest}") == shapes(:cpp, "s = \"plain\"{rest}")
}

test "a delimiter can have 16 of any character that C++ allows there" {
  for byte in 33..=126 {
    if Char(u8(byte)) is '(' | ')' | '\\' { continue }
    delimiter = "{Char(u8(byte))}".repeat(16)
    expect outline(:cpp, "f(R\"{delimiter}(\"/*\n){delimiter}\");") == "N ( T ) ;"
  }
}

test "no other name begins a raw string, and no other language has one" {
  for name in ["r", "L", "u8", "RR", "xR", "Ru8"] {
    expect outline(:cpp, name + `"(" + 1 // )"`) == "N T + 1"
  }

  expect outline(:cpp, `R "(" + R'(' + R`) == "N T + N T + N"
  expect outline(each(Language.c, Language.java, Language.javascript), `R"(" + 1`) == "N T + 1"
}

test "a raw string that lacks its brackets doesn't swallow the lines below" {
  expect outline(:cpp, "f(R\"a\"); // (\nf(R\"a b\"); // (\nR\"a\nreturn")
    == "N ( T ) ; N ( T ) ; T return"
}

test "an f-string is one string, whatever it mentions" {
  expect outline(:python, `print(f"{total:.1f} {"#" * n} {{", x)`) == "N ( T , N )"
  expect outline(:python, `x = F"{row["jami"]}"`) == "N = T"
  expect outline(:python, `a if b else"{"`) == "N if N else T"
}

// What Python allows around an expression, which is at the @, in an f-string's braces.
table Wrapping | code: Str {
  joined       | "', '.join(@)"
  keyed        | `d["}", '{'][@]`
  commented    | "@  # it's \"}\n"
  tall         | "\n  @\n"
  continued    | "(@) \\\n  + x"
  conditional  | "(@)\n  if not\n  x\n  else y"
  dictionary   | " \{1: @, 2: \{3}}[1:2]"
  function     | "(lambda x: @)"
  compared     | "(@) != x"
  escaped      | `('\'}' "\\" '#', @)`
  long_string  | "'''}'\n#''' + (@)"
  run_together | "((@)\n  if'\{'else''\n  r'\{'\n  f'')"
}

table Quote   | code: Str {
  single      | "'"
  double      | `"`
  long_single | "'''"
  long_double | `"""`
}

// What's between an f-string's quotes. Q is the other kind of quote.
table Layout | code: Str {
  bare       | "\{@}"
  worded     | "# itQs \{@} so\\'m\\\""
  doubled    | "\{\{\{@}}}\{\{"
  slashed    | `\{@}\\`
  converted  | "\{@!r}\{x=}"
  formatted  | "\{@:Q>#9x}"
  bracketed  | "\{@:(<9}\{x:]>9}"
  sized      | "\{x:\{@}.\{y:Q<2}f}"
}

table Prefix | code: Str {
  plain      | "f"
  capital    | "F"
  raw        | "rf"
  raw_last   | "fR"
  template   | "t"
}

type Nesting { inside: List<Wrapping>, layout: Layout, quote: Quote, prefix: Prefix }

fn f_string(nestings: [Nesting]) -> Text {
  var code = "x"
  for Nesting { inside, layout, quote, prefix } in nestings {
    for wrapping in inside.first_items(4) { code = wrapping.code.replace("@", code) }
    text = layout.code.replace("Q", if quote is :single | :long_single { `"` } else { "'" })
    code = "{prefix.code}{quote.code}{text.replace("@", code)}{quote.code}"
  }

  code
}

test "any f-string reads as a plain one does" (first: Nesting, others: List<Nesting>, rest: Text) {
  code = f_string([first] + others.first_items(20))
  expect shapes(:python, "s = {code}{rest}") == shapes(:python, "s = 'plain'{rest}")

  token = tokenize(:python, "s = {code}{rest}")[2]
  expect (token.start, token.end) == (4, 4 + code.size)
}

test "any number that has separators is one token" (groups: List<u16>, rest: Text) {
  (language, separator) = each(
    (Language.c, "'"),
    (Language.cpp, "'"),
    (Language.java, "_"),
    (Language.javascript, "_"),
    (Language.python, "_"),
  )

  digits = groups.first_items(8).map(it => "{separator}{it}").join("")
  number = each("1{digits}", "0xF{digits}{separator}F", "1.5{digits}")
  expect symbols(language, "{number};{rest}") == [:exact(number)] + symbols(language, ";{rest}")
}

// Compilers allow spaces between the backslash and the line's end.
test "a backslash carries a comment on to the next line in C and C++, and nowhere else" (
  language: Language,
  lines: List<List<Trap>>,
) {
  (mark, ending) = (if language == :python { "#" } else { "//" }, each("\\\n", "\\ \t\n"))
  texts = lines.map(line => line.filter(it => it != :line_break).map(it => it.code).join(""))
  between = if language is :c | :cpp { ending } else { "{ending}{mark}" }
  expect outline(language, "a {mark}{texts.join(between)}{ending}b\nif")
    == if language is :c | :cpp { "N if" } else { "N N if" }
}

test "a JavaScript template's holes are code" {
  expect outline(:javascript, "f(`a $\{g(\{}, `it's $\{x /* c */}`)} // b`); }")
    == "N ( T N ( \{ } , T N T ) T ) ; }"
}

test "a regular expression is told from a division" {
  expect outline(:javascript, `s.split(/['/]\//) // it's`) == "N . N ( T )"
  expect outline(:javascript, "return /'/ // it's") == "return T"
  expect outline(:javascript, "a = i++ / b / (c) / 2") == "N = N + + / N / ( N ) / 2"
}

test "a string that isn't closed ends with its line" {
  expect outline(:python, "print('yo'q')\nreturn") == "N ( T T return"
  expect outline(:c, "puts(\"oops);\nreturn") == "N ( T return"
}

test "an f-string that's left open doesn't swallow the lines below" {
  for slip in [`f"{y"`, `f"{y)")`, `f"{y:.1f"`, `f"{g(y}"`, `f"{y:>9`] {
    expect outline(:python, "x = {slip}\ndel a") == "N = T del N"
  }

  expect outline(:python, "x = f'\{g(y  # it's\nprint(a)\n'Mine'") == "N = T N ( N )"

  // This is a limit that README.md gives.
  expect outline(:python, "x = f'\{y\nif a:\n  del a") == "N = T del N"
}

test "a token knows where it is" {
  code = "ёш = 'é' # x\n  b"
  tokens = tokenize(:python, code)
  expect tokens.map(token => "{code[token.start..token.end]}") == ["ёш", "=", "'é'", "b"]
  expect tokens.map(token => token.starts_line) == [true, false, false, true]
}

test "any text gives tokens that are in order and inside it" (language: Language, code: Text) {
  var reached = 0
  for token in tokenize(language, code) {
    expect reached <= token.start < token.end and code.slice(token.start, token.end) is not none
    reached = token.end
  }
}
