import test_tabs { css, wait }
import ../reading/language { Language }
import ../review/helpers { line }
import ./steps { go_to, open_new, paste_submission, queue_of }

test "dropped files are added once each, and those that can't be are named" with test_tabs {
  tab = open_new()
  tab.add_file("Aziz_K.java", "text/plain", line(1).bytes)
  tab.add_file("Lola.java", "text/plain", "\u{feff}// Mine\r\n{line(1)}".bytes)
  tab.add_file("photo.jpg", "image/jpeg", [255, 216, 255])
  tab.add_file("data.csv", "text/csv", "1,".repeat(30_001).bytes)
  tab.drop_files(css(".target"), ["photo.jpg", "Aziz_K.java", "data.csv", "Lola.java", "Lola.java"])
  expect tab.is_visible("Added 2 submissions.") and tab.value("Language") == "java"
  expect tab.texts(css(".alert li")) == [
    "photo.jpg: This isn't a UTF-8 text file.",
    "data.csv: That's too long to be homework. The limit is 60 kB.",
    "Lola.java: There's already a submission under that name.",
  ]

  expect queue_of(tab) == ["Aziz K & Lola 100%"]
}

test "she is told if Java files are being read as Python, until she changes that" with test_tabs {
  tab = open_new()
  paste_submission(tab, "Aziz", line(1))
  tab.add_file("Lola.java", "text/plain", "{line(1)}// one two three four five six".bytes)
  tab.drop_files(css(".target"), ["Lola.java"])
  expect tab.texts(css(".alert li")) == ["Lola.java is named as Java, but is being read as Python."]

  tab.type("Language", "Java")
  expect tab.count(css(".alert")) == 0 and queue_of(tab) == ["Aziz & Lola 100%"]
}

test "every file that isn't read in its own language is named, whichever came first"
    with test_tabs {
  set_time_limit(120s)
  first = each("Aziz.txt", "Aziz.c", "Aziz.java")
  names: List<Text> = [first, "Bek.py", "Lola.mjs", "Madina.JAVA", "Olim.c", "Timur.cc"]
  tab = open_new()
  for name in names { tab.add_file(name, "text/plain", line(1).bytes) }
  tab.drop_files(css(".target"), names)
  for language in [Language.from_name(tab.value("Language")) else panic("one is chosen"), :cpp] {
    tab.type("Language", language.label)
    expect tab.texts(css(".alert li")).map(it => "{it.cut(' ').0}")
      == names.filter(name => Language.of_file(name) is some(named) and named != language)
  }
}

test "a file that was left out is still named after a look at the pairs" with test_tabs {
  tab = open_new()
  tab.add_file("Aziz.py", "text/plain", [200, 236, 255])
  tab.drop_files(css(".target"), ["Aziz.py"])
  go_to(tab, "Pairs")
  go_to(tab, "Homework")
  expect tab.texts(css(".alert li")) == ["Aziz.py: This isn't a UTF-8 text file."]
}

test "warnings show in every section of their own assignment, until she dismisses them"
    with test_tabs {
  set_time_limit(120s)
  tab = open_new()
  tab.type("Title", "Week 7")
  paste_submission(tab, "Aziz", line(1))
  for name in ["Aziz.py", "Lola.c", "Timur.py"] {
    tab.add_file(name, "text/plain", line(1).bytes)
    tab.drop_files(css(".target"), [name])
  }

  warnings = tab.texts(css(".alert li"))
  expect warnings.size == 2
  for section in ["Pairs", "Taught", "Notes"] {
    go_to(tab, section)
    expect tab.texts(css(".alert li")) == warnings
  }

  // The toasts would cover the older assignment's row.
  wait(6s)
  tab.click("All assignments")
  tab.click("Start an assignment")
  expect tab.count(css(".alert")) == 0
  tab.click("All assignments")
  tab.click("Open Week 7")
  go_to(tab, "Homework")
  expect tab.texts(css(".alert li")) == warnings

  tab.click("Got it: Some files were left out")
  tab.click("Got it: Check the language, or the scores may be wrong")
  expect tab.count(css(".alert")) == 0
}

test "a file that's dropped on the starter's dialog doesn't become a student" with test_tabs {
  tab = open_new()
  tab.add_file("starter.py", "text/plain", line(1).bytes)
  tab.click("Add starter code")
  tab.drop_files("Code", ["starter.py"])
  tab.click("Cancel")
  expect tab.is_visible("Nobody's homework is here yet.")
}

test "no dialog hands a file to what's behind it, and each says what to do" with test_tabs {
  set_time_limit(120s)
  (section, button) = each(
    ("Homework", "Add starter code"),
    ("Homework", "Edit Aziz"),
    ("Taught", "Paste code from class"),
  )

  tab = open_new()
  paste_submission(tab, "Aziz", line(1))
  tab.add_file("Lola.py", "text/plain", line(2).bytes)
  go_to(tab, section)
  tab.click(button)
  tab.type("Code", "mine = 1")
  for target in [css("dialog textarea"), css("dialog h2")] { tab.drop_files(target, ["Lola.py"]) }
  expect tab.texts(css("[role=tab] .badge"))[0] == "1" and tab.value("Code") == "mine = 1"
  expect tab.is_visible("Open the file, and paste its code here.")
  expect tab.count(css(".dropping")) == 0
}
