import test_tabs { css, role }
import ../reading/language { Language }
import ../review/helpers { c_answer, c_starter, line }
import ./steps { go_to, open_new, paste_submission, queue_of }

with test_tabs

test "pasted submissions are compared, and starter code is taken out of the score" {
  set_time_limit(120s)
  tab = open_new()
  paste_submission(tab, "Aziz", line(1) + line(2))
  paste_submission(tab, "Lola", line(1) + line(2).replace("x", "jami") + line(3))
  expect queue_of(tab) == ["Aziz & Lola 80%"]

  go_to(tab, "Homework")
  tab.click("Add starter code")
  tab.type("Code", line(1))
  tab.click("Save")
  expect tab.is_visible("Starter code: 1 line, which won't count.")
  expect queue_of(tab) == ["Aziz & Lola 66%"]
}

test "an empty queue says why it's empty" {
  tab = open_new()
  paste_submission(tab, "Aziz", line(1))
  go_to(tab, "Pairs")
  expect tab.is_visible("It takes two to make a pair")
  tab.click("Add submissions")
  paste_submission(tab, "Lola", line(2))
  go_to(tab, "Pairs")
  expect tab.is_visible("No lookalikes")
}

test "a refused submission says why, and what was typed stays" {
  tab = open_new()
  paste_submission(tab, "Aziz", line(1))
  expect tab.is_focused("Student's name") and tab.value("Their code") == ""
  paste_submission(tab, "aziz", line(2))
  expect tab.texts(css("form [role=alert]")) == ["There's already a submission under that name."]
  go_to(tab, "Pairs")
  go_to(tab, "Homework")
  expect tab.value("Student's name") == "aziz" and tab.value("Their code") == line(2)
}

test "a submission may have 60,000 bytes and no more, however few letters that is" {
  tab = open_new()
  for (student, ending) in [("Aziz", "\n"), ("Lola", "x\n")] {
    tab.type("Student's name", student)
    tab.paste("Their code", "#{"я".repeat(29_999)}{ending}")
    tab.click("Add submission")
  }

  expect tab.texts(css("form [role=alert]"))
    == ["That's too long to be homework. The limit is 60 kB."]
  expect tab.count(css("tbody tr")) == 1 and tab.texts(css("tbody td"))[..2] == ["Aziz", "0"]
}

test "the language decides what a comment is" {
  tab = open_new()
  paste_submission(tab, "Aziz", line(1))
  paste_submission(tab, "Lola", "{line(1)}// one two three four five six seven eight")
  expect queue_of(tab) == ["Aziz & Lola 80%"]
  go_to(tab, "Homework")
  tab.type("Language", "C++")
  expect queue_of(tab) == ["Aziz & Lola 100%"]
}

test "Escape asks before it throws pasted code away" {
  tab = open_new()
  tab.click("Add starter code")
  tab.type("Code", line(1))
  tab.press_in("Save", "escape")
  tab.click("Keep editing")
  expect tab.value("Code") == line(1)
  tab.click("Cancel")
  tab.click("Discard")
  expect tab.count(role(:dialog)) == 0 and tab.is_visible("Add starter code")
}

test "the starter's dialog says how to write a blank" {
  tab = open_new()
  tab.click("Add starter code")
  expect tab.has_text(role(:dialog), "Write each blank as ___.")
  expect tab.has_text(
    role(:dialog),
    "A line with a blank that the page doesn't recognize counts as the student's.",
  )
}

test "blanks that are written as the dialog says don't pair two right answers, in any language" {
  set_time_limit(120s)
  tab = open_new()
  tab.type("Language", each(Language.all).label)
  for student in ["Aziz", "Lola"] { paste_submission(tab, student, c_answer()) }
  expect queue_of(tab) == ["Aziz & Lola 100%"]

  go_to(tab, "Homework")
  tab.click("Add starter code")
  advised = tab.texts(css("dialog .advice code"))
  expect advised.size == 1
  tab.type("Code", c_starter.replace("/* TODO */", advised[0]))
  tab.click("Save")
  expect queue_of(tab) == []
}
