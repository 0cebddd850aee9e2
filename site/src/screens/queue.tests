import test_tabs { BrowserTab, css, open_tab, wait }
import ../review/helpers { four_students, idiom, line, odd, own }
import ./steps {
  choose_pair, go_to, open_new, open_pair, open_sample, paste_starter, paste_submission, queue_of,
  teach_the_sort, fold, is_folded, open_class, paste_lesson, rows_in, unfold,
}

with test_tabs

const after_the_sort: List<Text> = [
  "Aziz & Bekzod 74%",
  "Dilnoza & Kamola 44%",
  "Nodira & Timur 34%",
]

// The sort is all that Jasur and Malika share.
fn open_with_a_note_and_no_passage() -> BrowserTab {
  tab = open_sample()
  choose_pair(tab, "Jasur & Malika")
  tab.type("Private note", "Ask about Tuesday")
  choose_pair(tab, "Aziz & Bekzod")
  teach_the_sort(tab)
  tab
}

test "a note keeps its pair in the queue, still to be reviewed" {
  set_time_limit(120s)
  tab = open_with_a_note_and_no_passage()
  if each(false, true) { tab.reload() }
  expect queue_of(tab) == after_the_sort + ["Jasur & Malika 0%"]
  expect tab.is_visible("0 of 4 pairs reviewed")
  expect tab.texts(css(".queue li:has(.noted) .names")) == ["Jasur & Malika"]
  choose_pair(tab, "Jasur & Malika")
  expect tab.value("Private note") == "Ask about Tuesday"
  go_to(tab, "Notes")
  expect tab.is_visible("Nobody to talk to")
}

test "a pair whose note is emptied leaves the queue, but stays open" {
  set_time_limit(120s)
  tab = open_with_a_note_and_no_passage()
  choose_pair(tab, "Jasur & Malika")
  tab.type("Private note", " ")
  expect tab.count(css(".queue li")) == 3 and open_pair(tab) == "Jasur & Malika"
  tab.press("a")
  expect tab.count(css(".queue li")) == 4 and tab.value("Private note") == " a"
}

test "it stays open too if it's the only one, and she never chose it" {
  set_time_limit(120s)
  tab = open_new()
  for student in ["Aziz", "Lola"] { paste_submission(tab, student, line(1)) }
  go_to(tab, "Pairs")
  tab.type("Private note", "Why 1?")
  go_to(tab, "Homework")
  paste_starter(tab, line(1))
  tab.reload()
  expect queue_of(tab) == ["Aziz & Lola 0%"]
  tab.type("Private note", "\u{a0}")
  expect tab.count(css(".queue li")) == 0 and tab.is_focused("Private note")
  tab.press("a")
  expect queue_of(tab) == ["Aziz & Lola 0%"]
}

test "every row with a note shows it, whether or not it has a passage or a verdict" {
  set_time_limit(120s)
  tab = open_sample()
  tab.click("Coincidence")
  for (names, note) in [("Aziz & Bekzod", "Да"), ("Aziz & Jasur", " "), ("Nodira & Timur", "?")] {
    choose_pair(tab, names)
    tab.type("Private note", note)
  }

  expect tab.texts(css(".queue li:has(.noted) .names")) == ["Aziz & Bekzod", "Nodira & Timur"]
  expect tab.texts(css(".noted")) == ["Has a note", "Has a note"]
  expect tab.is_visible("1 of 22 pairs reviewed")
}

const copied: List<Text> = [
  "Aziz & Bekzod 81% 131 rare",
  "Dilnoza & Kamola 63% 61 rare",
  "Nodira & Timur 28% 57 rare",
]

fn heading_of_the_rest(tab: BrowserTab) -> Text { tab.texts(css(".the-rest span")).join(", ") }

test "the review goes through Read first, and says what it left folded" {
  set_time_limit(120s)
  tab = open_sample()
  expect rows_in(tab, "Read first") == copied and rows_in(tab, "The rest") == []
  expect heading_of_the_rest(tab) == "19 pairs" and tab.texts(css("[role=tab] .badge"))[1] == "22"
  expect tab.texts(css(".progress p"))
    == ["0 of 3 pairs reviewed", "19 folded pairs have no verdict."]
  for names in ["Dilnoza & Kamola", "Nodira & Timur", "Nodira & Timur"] {
    for key in ["1", "n"] { tab.press(key) }
    expect open_pair(tab) == names
  }

  expect tab.texts(css("article .folded")) == ["19 folded pairs have no verdict."]
  tab.click("Done. See your notes")
  expect tab.texts(css(".empty .folded")) == ["19 folded pairs have no verdict."]

  go_to(tab, "Pairs")
  unfold(tab)
  expect rows_in(tab, "The rest")[0] == "Jasur & Malika 68% 0 rare"
  expect tab.texts(css(".progress p")) == ["3 of 22 pairs reviewed"]
  expect not tab.is_visible("Done. See your notes")
  tab.press("n")
  expect open_pair(tab) == "Jasur & Malika"
}

test "the rest is folded whenever an assignment is opened" {
  set_time_limit(120s)
  tab = open_sample()
  unfold(tab)
  expect not is_folded(tab)
  tab.click("All assignments")
  tab.click("Open Chorsu bazaar (a sample)")
  expect is_folded(tab)
  unfold(tab)
  tab.reload()
  expect is_folded(tab)
}

test "Worth discussing or a note moves a pair up, and it stays open as it moves" {
  set_time_limit(120s)
  with_jasur = copied + ["Jasur & Malika 68% 0 rare"]
  tab = open_sample()
  choose_pair(tab, "Jasur & Malika")
  for (key, expected) in [("1", copied), ("3", with_jasur), ("2", copied), ("3", with_jasur)] {
    tab.press(key)
    expect rows_in(tab, "Read first") == expected
  }

  tab.click("Take it back")
  fold(tab)
  expect heading_of_the_rest(tab) == "19 pairs, The open pair is in here"
  tab.press_in("Private note", "a")
  tab.press("b")
  expect rows_in(tab, "Read first") == with_jasur and heading_of_the_rest(tab) == "18 pairs"
  expect tab.value("Private note") == "ab"
  tab.type("Private note", "")
  expect rows_in(tab, "Read first") == copied and open_pair(tab) == "Jasur & Malika"
  expect heading_of_the_rest(tab) == "19 pairs, The open pair is in here"
  expect tab.is_focused("Private note")
}

fn revise(tab: BrowserTab, student: Str, code: Str) {
  go_to(tab, "Homework")
  tab.click("Edit {student}")
  tab.type("Code", code)
  tab.click("Save")
  go_to(tab, "Pairs")
}

test "the groups follow a submission and what's taught, and the rest unfolds if it's all there is" {
  set_time_limit(120s)
  tab = open_class(four_students())
  expect rows_in(tab, "Read first") == ["A & B 64% 16 rare"] and is_folded(tab)
  revise(tab, "B", idiom + odd.replace("7", "8") + own(2))
  expect rows_in(tab, "Read first") == [] and rows_in(tab, "The rest")[0] == "A & B 62% 15 rare"
  expect tab.texts(css(".progress p")) == ["0 of 6 pairs reviewed"]
  revise(tab, "B", idiom + odd + own(2))
  expect is_folded(tab)

  go_to(tab, "Taught")
  paste_lesson(tab, "", odd)
  go_to(tab, "Pairs")
  expect rows_in(tab, "The rest").map(row => row["A & B ".size..]) == List.filled(6, "48% 0 rare")
}

test "the rest doesn't fold up while she's working through it" {
  set_time_limit(120s)
  tab = open_class([1, 2, 3, 4].map(number => idiom + own(number)))
  if each(false, true) { tab.press("3") } else { tab.type("Private note", "?") }
  expect rows_in(tab, "Read first").size == 1 and rows_in(tab, "The rest").size == 5

  for _ in 0..5 {
    for button in ["Next to review", "Coincidence"] { tab.click(button) }
  }

  fold(tab)
  expect tab.texts(css(".progress .folded")) == ["Every folded pair has a verdict."]
}

test "a pair that she never chose stays open when a new student's pairs overtake it" {
  set_time_limit(120s)
  tab = open_class([idiom + own(1), idiom + own(2), idiom + odd + own(3)])
  expect open_pair(tab) == "A & B" and tab.count(css(".the-rest")) == 0
  go_to(tab, "Homework")
  paste_submission(tab, "D", idiom + odd + own(4))
  go_to(tab, "Pairs")
  expect open_pair(tab) == "A & B" and rows_in(tab, "Read first") == ["C & D 64% 16 rare"]
  expect heading_of_the_rest(tab) == "5 pairs, The open pair is in here"
  tab.press("n")
  expect open_pair(tab) == "C & D"
}

test "folding changes no score, verdict, note or discussion list" {
  set_time_limit(120s)
  tab = open_sample()
  tab.click("Worth discussing")
  tab.type("Private note", "Ask about line 24")
  choose_pair(tab, "Jasur & Malika")
  tab.click("Coincidence")
  unfolded = tab.screen()
  fold(tab)
  expect tab.texts(css("[role=tab] .badge")) == ["8", "22", "0", "2"]
  expect tab.texts(css(".progress p"))
    == ["1 of 3 pairs reviewed", "18 folded pairs have no verdict."]
  unfold(tab)
  expect tab.screen() == unfolded
}

test "a phone shows three whole rows and both headings, and unfolding shows another row" {
  set_time_limit(120s)
  tab = open_sample()
  tab.resize(320, 740)
  expect is_in_sight(tab, ".queue h2, .queue li")
  expect tab.bounding_boxes(css(".queue li")).all(row => row.height < 52.0)
  unfold(tab)
  expect is_in_sight(tab, ".the-rest, [aria-label='The rest'] li:first-child")
}

fn is_in_sight(tab: BrowserTab, selector: Str) -> Bool {
  list = tab.bounding_box(css(".queue"))
  tab.bounding_boxes(css(selector)).all(box => {
    list.y - 1.0 <= box.y and box.y + box.height <= list.y + list.height + 1.0
  })
}

test "another tab's change to the class regroups the queue, around the note that she's typing" {
  set_time_limit(120s)
  tab = open_class(four_students())
  choose_pair(tab, "A & C")
  tab.type("Private note", "Ak")
  tab.press("left")
  other = open_tab("/")
  go_to(other, "Homework")
  other.click("Remove D")
  other.click(css("dialog button", text: "Remove"))
  wait(1s)
  expect rows_in(tab, "Read first")
    == ["A & B 64% 34 rare", "A & C 40% 18 rare", "B & C 40% 18 rare"]
  tab.press("s")
  expect open_pair(tab) == "A & C" and tab.value("Private note") == "Ask"
}
