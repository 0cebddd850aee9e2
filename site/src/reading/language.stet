// The languages that homework can be written in.
import json { Json }

pub table Language | label: Str   | endings: Str {
  python           | "Python"     | "py"
  javascript       | "JavaScript" | "js mjs"
  java             | "Java"       | "java"
  c                | "C"          | "c"
  cpp              | "C++"        | "cpp cc cxx"
}

pub Language is Json

pub fn Language.of_file(file_name: Str) -> Language? {
  ending = (try file_name.cut_last('.').1).lower_ascii()
  Language.all.first_where(language => language.endings.words().any(word => word == ending))
}

// Whether a word can never be a variable's name. Built-in names such as `sum`, and keywords that
// are only special in some places, such as Python's `match`, are left out on purpose: a student
// can rename a variable to one of those, and the score mustn't move.
pub fn Language.reserves(self, word: Str) -> Bool {
  match self {
    :python => python_keywords.has(word)
    :javascript => javascript_keywords.has(word)
    :java => java_keywords.has(word)
    :c => c_keywords.has(word)
    :cpp => c_keywords.has(word) or cpp_keywords.has(word)
  }
}

fn word_set(words: Str) -> Set<Text> { Set.of(words.words().map(word => "{word}")) }

const python_keywords = word_set("""
  False None True and as assert async await break class continue def del elif else except finally
  for from global if import in is lambda nonlocal not or pass raise return try while with yield
  """)

const javascript_keywords = word_set("""
  break case catch class const continue debugger default delete do else export extends false
  finally for function if import in instanceof let new null return super switch this throw true
  try typeof var void while with
  """)

const java_keywords = word_set("""
  abstract assert boolean break byte case catch char class const continue default do double else
  enum extends false final finally float for goto if implements import instanceof int interface
  long native new null package private protected public return short static strictfp super switch
  synchronized this throw throws transient true try void volatile while
  """)

const c_keywords = word_set("""
  auto break case char const continue default do double else enum extern float for goto if inline
  int long register return short signed sizeof static struct switch typedef union unsigned void
  volatile while
  """)

const cpp_keywords = word_set("""
  and bool catch class const_cast constexpr decltype delete dynamic_cast explicit false friend
  mutable namespace new noexcept not nullptr operator or private protected public reinterpret_cast
  static_assert static_cast template this throw true try typeid typename using virtual xor
  """)

expect Language.of_file("Aziz.Karimov.PY") == some(:python)
expect Language.of_file("main.c") == some(:c) and Language.of_file("main.cc") == some(:cpp)
expect Language.of_file("notes.txt") is none and Language.of_file("py") is none
