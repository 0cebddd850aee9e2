// The symbols, with N for a name and T for a string.
fn outline(language: Language, code: Str) -> Text {
  symbols(language, code)
    .map(symbol => match symbol {
      :name => "N"
      :text => "T"
      :exact(spelling) => spelling
    })
    .join(" ")
}

test "names and strings are alike, and keywords, numbers and marks are exact" {
  expect outline(:python, `if jami >= 4.5e3: print("a # b", '')`) == "if N > = 4.5e3 : N ( T , T )"
  expect outline(:cpp, "long n=1'000;char c='\\'';") == "long N = 1'000 ; char N = T ;"
  expect outline(:python, "") == ""
}

test "a built-in name, a soft keyword or another alphabet is still just a name" {
  expect outline(:python, "sum = match + сумма + oʻrtacha") == "N = N + N + N"
  expect outline(:java, "int record = var;") == "int N = N ;"
  expect outline(:c, "int new = class;") == "int N = N ;"
}

test "comments and spacing leave no token" {
  expect outline(:python, "\u{feff}a\u{a0}=  b // 2 # it's \"half\nc = \\\n 'd'")
    == "N = N / / 2 N = T"
  expect outline(:java, "a /* it's\n**/ = b / 2; // \"\n/***/c") == "N = N / 2 ; N"
  expect outline(:c, "a /*/ never closed") == "N"
}

test "a docstring is a comment, but a string in an expression isn't" {
  expect outline(:python, "def f():\n  '''It's\n  ''fine.'''\n  pass") == "def N ( ) : pass"
  expect outline(:python, "a = [\n  'x',\n  '''y'''\n]\nr'note'") == "N = [ T , T ]"
}

test "an f-string is one string, whatever it mentions" {
  expect outline(:python, `print(f"{total:.1f} {"#" * n} {{", x)`) == "N ( T , N )"
  expect outline(:python, `a if b else"{"`) == "N if N else T"
}

test "a JavaScript template's holes are code" {
  expect outline(:javascript, "f(`a $\{g(\{}, `it's $\{x /* c */}`)} // b`); }")
    == "N ( T N ( \{ } , T N T ) T ) ; }"
}

test "a regular expression is told from a division" {
  expect outline(:javascript, `s.split(/['/]\//) // it's`) == "N . N ( T )"
  expect outline(:javascript, "a = i++ / b / (c) / 2") == "N = N + + / N / ( N ) / 2"
}

test "a string that isn't closed ends with its line" {
  expect outline(:python, "print('yo'q')\nreturn") == "N ( T T return"
  expect outline(:c, "puts(\"oops);\nreturn") == "N ( T return"
}

test "a token knows where it is" {
  code = "ёш = 'é' # x\n  b"
  tokens = tokenize(:python, code)
  expect tokens.map(token => "{code[token.start..token.end]}") == ["ёш", "=", "'é'", "b"]
  expect tokens.map(token => token.starts_line) == [true, false, false, true]
}

test "any text gives tokens that are in order and inside it" (language: Language, code: Text) {
  var reached = 0
  for token in tokenize(language, code) {
    expect reached <= token.start < token.end and code.slice(token.start, token.end) is not none
    reached = token.end
  }
}
