import ../reading/language { Language }
import ../reading/tokens { shapes, tokenize }
import ./starter { Starter }

// The stubs that are found in a starter.
fn stubs(language: Language, code: Str) -> List<Text> {
  tokens = tokenize(language, code)
  Starter(shapes(language, code)).functions.map(
    it => tokens[it.stub.start..it.stub.end].map(token => code[token.start..token.end]).join(" ")
  )
}

test "a raise or an assert is a stub if it's a function's whole body" {
  expect stubs(:python, "def f(x):\n  'Doc.'\n  raise E\nf(1)") == ["raise E"]
  expect stubs(:python, "async def f(x: int = 1) -> T[int]: assert (False)\nf(1)")
    == ["assert ( False )"]
  expect stubs(:python, "def f(x):\n  assert x\ndef g(x):\n  assert False, why\nf(1)")
    == ["assert x", "assert False , why"]
}

test "one that's part of a longer body, or of no function, isn't" {
  expect stubs(:python, "def f(x):\n  assert 0 < x\n  return x") == []
  expect stubs(:python, "def f(x):\n  if x:\n    raise E\n  return \{}") == []
  expect stubs(:java, "int f(int x) \{\n assert x > 0;\n return x;\n}") == []
  expect stubs(
    :javascript,
    "{each("if (x)", "while (f(x))", "else", "catch (e)", "f(x =>")} \{\n throw x;\n}",
  ) == []
}

test "a throw needs no semicolon, and its function may have any kind of heading" {
  expect stubs(:javascript, "f = x => \{ throw x }\nfunction g(a = \{}) \{\n throw 1\n}")
    == ["throw x", "throw 1"]
  expect stubs(:cpp, "int A::f(int x) const\n\{\n throw 1;\n}") == ["throw 1 ;"]
  expect stubs(:java, "@Override\nint f() throws E, F \{\n assert false;\n}") == ["assert false ;"]
}

test "where assert is only a name, it's known by what it's given" {
  given = each("0", "false", `! "todo"`, `false & & "todo"`)
  expect stubs(:c, "int f() \{\n assert({given});\n}") == ["assert ( {given} ) ;"]
  expect stubs(:c, "int f() \{\n {each(`puts("hi");`, "run();", "add(x, 1);")}\n}") == []
}
