import ../reading/language { Language }
import ../reading/tokens { shapes, symbols, tokenize }
import ./exercises { own, set_aside }
import ./starter { Starter }

// The stubs that are found in a starter.
fn stubs(language: Language, code: Str) -> List<Text> {
  tokens = tokenize(language, code)
  Starter(shapes(language, code)).functions.map(
    it => tokens[it.stub.start..it.stub.end].map(token => code[token.start..token.end]).join(" ")
  )
}

test "a raise or an assert is a stub if it's a function's whole body" {
  expect stubs(:python, "def f(x):\n  'Doc.'\n  raise E\nf(1)") == ["raise E"]
  expect stubs(:python, "async def f(x: int = 1) -> T[int]: assert (False)\nf(1)")
    == ["assert ( False )"]
  expect stubs(:python, "def f(x):\n  assert x\ndef g(x):\n  assert False, why\nf(1)")
    == ["assert x", "assert False , why"]
}

test "one that's part of a longer body, or of no function, isn't" {
  expect stubs(:python, "def f(x):\n  assert 0 < x\n  return x") == []
  expect stubs(:python, "def f(x):\n  if x:\n    raise E\n  return \{}") == []
  expect stubs(:java, "int f(int x) \{\n assert x > 0;\n return x;\n}") == []
  expect stubs(
    :javascript,
    "{each("if (x)", "while (f(x))", "else", "catch (e)", "f(x =>")} \{\n throw x;\n}",
  ) == []
}

test "a throw needs no semicolon, and its function may have any kind of heading" {
  expect stubs(:javascript, "f = x => \{ throw x }\nfunction g(a = \{}) \{\n throw 1\n}")
    == ["throw x", "throw 1"]
  expect stubs(:cpp, "int A::f(int x) const\n\{\n throw 1;\n}") == ["throw 1 ;"]
  expect stubs(:java, "@Override\nint f() throws E, F \{\n assert false;\n}") == ["assert false ;"]
}

test "where assert is only a name, it's known by what it's given" {
  given = each("0", "false", `! "todo"`, `false & & "todo"`)
  expect stubs(:c, "int f() \{\n assert({given});\n}") == ["assert ( {given} ) ;"]
  expect stubs(:c, "int f() \{\n {each(`puts("hi");`, "run();", "add(x, 1);")}\n}") == []
}

test "an answer that begins like the line below its stub is all hers" {
  (stub, calls) = (each("pass", "raise E", "assert False"), "if x == 'a':\n  f(x)")
  expect own("def f(x):\n  if not x: del x\n{calls}", starter: "def f(x):\n  {stub}\n{calls}")
    == "if not x : del x"
}

// Placing panics at a place that's taken, or that has another symbol.
test "a garbled starter with stubs takes none of her tokens that it lacks" (
  given: List<u8>,
  written: List<u8>,
) {
  (language, words) = each(
    (Language.python, "def f():|def|raise E|assert|pass|(|)|:|;|\n|\n"),
    (Language.javascript, "f() \{|x => \{|throw x|f(0)|}|}|\{|(|)|;|\n|\n"),
  )

  pieces = words.split('|').list()
  starter = given.map(it => pieces[it % pieces.size]).join(" ")
  code = written.map(it => pieces.get(it % (pieces.size + 1)) else "7").join(" ")
  hers = symbols(language, code)
  for at, is_set_aside in set_aside(language, starter, code) {
    expect not (is_set_aside and hers[at] is :exact("7"))
  }
}
