import json
import test_tabs { css, open_tab, wait }
import ../reading/language { Language }
import ../reading/tokens { symbols }
import ../review/assignment { Assignment, Excerpt }
import ../review/helpers { assignment_of, checked_mean, line, mark_check, plain_mean }
import ./steps {
  choose_pair, open_saved, go_to, open_new, open_sample, paste_lesson, paste_submission, queue_of,
  teach_the_sort,
}

with test_tabs

test "a lesson is listed with who used it, and can be counted again" {
  tab = open_sample()
  teach_the_sort(tab)
  tab.reload()
  go_to(tab, "Taught")
  expect tab.texts(css(".lesson h2")) == ["Bubble sort"]
  expect tab.is_visible("Used by Aziz, Bekzod, Dilnoza, Jasur, Kamola, Malika, and Timur.")
  expect tab.has_text(css(".lesson"), "for j in range(n - i - 1):")

  tab.click("Count it again: Bubble sort")
  expect queue_of(tab).size == 22
  tab.click("Undo")
  expect queue_of(tab).size == 3
}

test "code from class can be pasted, and covers submissions that come later" {
  set_time_limit(120s)
  tab = open_new()
  go_to(tab, "Taught")
  tab.click("Paste code from class")
  tab.type("Code", "x = 0  # A comment doesn't make it longer.")
  tab.click("Save")
  expect tab.is_visible("That's too little code to recognize.")

  tab.type("Code", line(1))
  tab.click("Save")
  expect tab.is_visible("Used by nobody.")
  go_to(tab, "Homework")
  paste_submission(tab, "Aziz", line(1) + line(2))
  paste_submission(tab, "Lola", line(1) + line(2) + line(3))
  expect queue_of(tab) == ["Aziz & Lola 66%"]
}

test "a passage isn't said to count again while another lesson has it" {
  set_time_limit(120s)
  tab = open_new()
  for name in ["Aziz", "Lola"] { paste_submission(tab, name, line(1) + line(2) + line(3)) }
  go_to(tab, "Taught")
  paste_lesson(tab, "Middle", line(2))

  // What's left is one passage, which goes straight past that lesson.
  go_to(tab, "Pairs")
  tab.click("Taught in class: lines 1–3")
  tab.click("Mark as taught")
  go_to(tab, "Taught")
  tab.click("Count it again: Middle")
  expect not tab.is_visible("That passage counts again.")
  expect tab.is_visible("Some of that passage still doesn't count, since another one has it too.")
}

test "she's told that a passage counts again just when all of it does" {
  set_time_limit(120s)
  (other, counted) =
    each((line(3), 40), (line(1) + line(2), 0), (line(2), 20), (line(1) + line(2) + line(3), 0))
  tab = open_new()
  paste_submission(tab, "Aziz", line(1) + line(2))
  go_to(tab, "Taught")
  paste_lesson(tab, "One", line(1) + line(2))
  paste_lesson(tab, "Other", other)
  tab.click("Count it again: One")
  expect tab.is_visible("That passage counts again.") == (counted == 40)
  go_to(tab, "Homework")
  expect tab.texts(css("tbody td"))[1] == "{counted}"
}

test "a lesson is found with another inside it, whichever was taught first" {
  set_time_limit(120s)
  lessons: List<(Str, Str)> = [("Function", plain_mean), ("Check", mark_check)]
  tab = open_saved(assignment_of([checked_mean, checked_mean]))
  go_to(tab, "Taught")
  for (title, code) in each(lessons, lessons.reversed()) { paste_lesson(tab, title, code) }
  expect tab.texts(css(".lesson hgroup p")) == ["Used by A and B.", "Used by A and B."]
  expect queue_of(tab) == []
  go_to(tab, "Homework")
  expect tab.texts(css("tbody td"))[..4] == ["A", "0", "0", "39"]

  go_to(tab, "Taught")
  tab.click("Count it again: Function")
  expect queue_of(tab) == ["A & B 100%"]
  go_to(tab, "Homework")
  expect tab.texts(css("tbody td"))[..4] == ["A", "25", "0", "14"]
}

test "a passage that's marked around a lesson covers those who lack that lesson" {
  set_time_limit(120s)
  tab = open_saved(assignment_of([checked_mean, checked_mean, plain_mean, plain_mean]))
  go_to(tab, "Taught")
  paste_lesson(tab, "Check", mark_check)
  expect queue_of(tab).map(row => row.ends_with(" 100%")) == List.filled(6, true)

  choose_pair(tab, "A & B")
  tab.click("Taught in class: lines 1–7")
  expect tab.is_visible("This is in the work of A, B, C, and D.")
  tab.click("Mark as taught")
  expect queue_of(tab) == []
  go_to(tab, "Taught")
  expect tab.texts(css(".lesson hgroup p")) == ["Used by A and B.", "Used by A, B, C, and D."]
}

test "Undo brings a lesson back though the language has been changed meanwhile" {
  set_time_limit(120s)
  tab = open_new()
  paste_submission(tab, "Aziz", "int a = 1; int b = 2;")
  go_to(tab, "Taught")
  paste_lesson(tab, "Two numbers", "int a = 1; int b = 2;")
  tab.click("Count it again: Two numbers")
  go_to(tab, "Homework")
  tab.type("Language", "C")
  tab.click("Undo")
  expect tab.texts(css("tbody td"))[..4] == ["Aziz", "0", "0", "10"]
}

test "a lesson that was saved when await was a keyword is still taught" {
  code = "const r = await f(x);"
  var saved = Assignment("Week 9"), old_symbols = symbols(:javascript, code)
  old_symbols[3] = :exact("await")
  saved.set_language(:javascript)
  saved.add_submission("Aziz", code)
  saved.teach("", [Excerpt { code, symbols: old_symbols }])

  tab = open_tab("/")
  tab.store_file("assignments/1", json.encode(saved).bytes)
  tab.reload()
  tab.click("Open Week 9")
  expect tab.texts(css("tbody td"))[..4] == ["Aziz", "0", "0", "9"]
  go_to(tab, "Taught")
  expect tab.is_visible("Used by Aziz.")
}

test "so is one that was saved when its docstring or its raw string was misread" {
  set_time_limit(120s)

  // `as_read` has the tokens that the page used to find in the code.
  (language, code, as_read, size) = each(
    (Language.python, "class Bad(E): 'Over 100.'\nx = 0", "class Bad(E): '' x = 0", 9),
    (Language.cpp, `s = R"(say "/*" first)"; f(s); /* a */ g(1);`, `s = R "" g(1);`, 14),
  )

  var saved = Assignment("Week 9")
  saved.set_language(language)
  saved.add_submission("Aziz", code)
  saved.teach("", [Excerpt { code, symbols: symbols(language, as_read) }])

  tab = open_tab("/")
  tab.store_file("assignments/1", json.encode(saved).bytes)
  tab.reload()
  tab.click("Open Week 9")
  expect tab.texts(css("tbody td"))[..4] == ["Aziz", "0", "0", "{size}"]
  go_to(tab, "Taught")
  expect tab.is_visible("Used by Aziz.")
}
