import test_tabs { BrowserTab, css }
import ../review/helpers { line }
import ./steps {
  choose_pair, go_to, open_new, open_pair, open_sample, paste_starter, paste_submission, queue_of,
  teach_the_sort,
}

with test_tabs

const after_the_sort: List<Text> = [
  "Aziz & Bekzod 74%",
  "Dilnoza & Kamola 44%",
  "Nodira & Timur 34%",
]

// The sort is all that Jasur and Malika share.
fn open_with_a_note_and_no_passage() -> BrowserTab {
  tab = open_sample()
  choose_pair(tab, "Jasur & Malika")
  tab.type("Private note", "Ask about Tuesday")
  choose_pair(tab, "Aziz & Bekzod")
  teach_the_sort(tab)
  tab
}

test "a note keeps its pair in the queue, still to be reviewed" {
  set_time_limit(120s)
  tab = open_with_a_note_and_no_passage()
  if each(false, true) { tab.reload() }
  expect queue_of(tab) == after_the_sort + ["Jasur & Malika 0%"]
  expect tab.is_visible("0 of 4 pairs reviewed")
  expect tab.texts(css(".queue li:has(.noted) .names")) == ["Jasur & Malika"]
  choose_pair(tab, "Jasur & Malika")
  expect tab.value("Private note") == "Ask about Tuesday"
  go_to(tab, "Notes")
  expect tab.is_visible("Nobody to talk to")
}

test "a pair whose note is emptied leaves the queue, but stays open" {
  set_time_limit(120s)
  tab = open_with_a_note_and_no_passage()
  choose_pair(tab, "Jasur & Malika")
  tab.type("Private note", " ")
  expect tab.count(css(".queue li")) == 3 and open_pair(tab) == "Jasur & Malika"
  tab.press("a")
  expect tab.count(css(".queue li")) == 4 and tab.value("Private note") == " a"
}

test "it stays open too if it's the only one, and she never chose it" {
  set_time_limit(120s)
  tab = open_new()
  for student in ["Aziz", "Lola"] { paste_submission(tab, student, line(1)) }
  go_to(tab, "Pairs")
  tab.type("Private note", "Why 1?")
  go_to(tab, "Homework")
  paste_starter(tab, line(1))
  tab.reload()
  expect queue_of(tab) == ["Aziz & Lola 0%"]
  tab.type("Private note", "\u{a0}")
  expect tab.count(css(".queue li")) == 0 and tab.is_focused("Private note")
  tab.press("a")
  expect queue_of(tab) == ["Aziz & Lola 0%"]
}

test "every row with a note shows it, whether or not it has a passage or a verdict" {
  set_time_limit(120s)
  tab = open_sample()
  tab.click("Coincidence")
  for (names, note) in [("Aziz & Bekzod", "Да"), ("Aziz & Jasur", " "), ("Nodira & Timur", "?")] {
    choose_pair(tab, names)
    tab.type("Private note", note)
  }

  expect tab.texts(css(".queue li:has(.noted) .names")) == ["Aziz & Bekzod", "Nodira & Timur"]
  expect tab.texts(css(".noted")) == ["Has a note", "Has a note"]
  expect tab.is_visible("1 of 22 pairs reviewed")
}
