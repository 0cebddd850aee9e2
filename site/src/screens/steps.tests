// Steps that the page tests share.
import json
import test_tabs { BrowserTab, css, open_tab }
import ../review/assignment { Assignment }

pub fn open_sample() -> BrowserTab {
  tab = open_tab("/")
  tab.click("Try a sample class")
  tab
}

pub fn is_folded(tab: BrowserTab) -> Bool { tab.count(css(".queue [aria-expanded=false]")) == 1 }

pub fn fold(tab: BrowserTab) { tab.click(css(".queue [aria-expanded=true]")) }

pub fn unfold(tab: BrowserTab) { tab.click(css(".queue [aria-expanded=false]")) }

// Unfolds the rest if that's where the pair is.
pub fn choose_pair(tab: BrowserTab, names: Str) {
  if not tab.texts(css(".queue .names")).has(names) { unfold(tab) }
  tab.click(css(".queue .names", text: names))
}

pub fn open_pair(tab: BrowserTab) -> Text { tab.texts(css("article h2")).join("") }

pub fn teach_the_sort(tab: BrowserTab) {
  tab.click("Taught in class: lines 13–29")
  tab.type("Name it, if you like", "Bubble sort")
  tab.click("Mark as taught")
}

pub fn open_new() -> BrowserTab {
  tab = open_tab("/")
  tab.click("Start an assignment")
  tab
}

pub fn go_to(tab: BrowserTab, section: Str) { tab.click(css(".tab-name", text: section)) }

pub fn paste_submission(tab: BrowserTab, student: Str, code: Str) {
  tab.type("Student's name", student)
  tab.type("Their code", code)
  tab.click("Add submission")
}

pub fn paste_starter(tab: BrowserTab, code: Str) {
  tab.click("Add starter code")
  tab.type("Code", code)
  tab.click("Save")
}

pub fn paste_lesson(tab: BrowserTab, title: Str, code: Str) {
  tab.click("Paste code from class")
  tab.type("Name it, if you like", title)
  tab.type("Code", code)
  tab.click("Save")
}

// Both groups.
pub fn queue_of(tab: BrowserTab) -> List<Text> {
  go_to(tab, "Pairs")
  if is_folded(tab) { unfold(tab) }
  (names, scores) = (tab.texts(css(".queue .names")), tab.texts(css(".queue .percent")))
  List.filled_by(names.size, row => "{names[row]} {scores[row]}")
}

// The rows that are drawn under a heading, as in "Aziz & Bekzod 81% 131 rare".
pub fn rows_in(tab: BrowserTab, group: Str) -> List<Text> {
  parts = ["names", "percent", "rare-count"].map(
    part => tab.texts(css("ol[aria-label='{group}'] .{part}"))
  )

  List.filled_by(parts[0].size, row => parts.map(it => it[row]).join(" "))
}

// The students are A, B, C and so on.
pub fn open_class(codes: [Text]) -> BrowserTab {
  tab = open_new()
  for i, code in codes { paste_submission(tab, "ABCDE"[i..i + 1], code) }
  go_to(tab, "Pairs")
  tab
}

// This is far quicker than typing a class in.
pub fn open_saved(assignment: Assignment) -> BrowserTab {
  tab = open_tab("/")
  tab.store_file("assignments/1", json.encode(assignment).bytes)
  tab.reload()
  tab.click("Open {assignment.shown_title()}")
  tab
}

// She types a key at a time, so the field passes through each beginning of the number.
pub fn set_quorum(tab: BrowserTab, typed: Str) {
  tab.type(css(".quorum input"), "")
  for key in typed.chars { tab.press("{key}") }
  tab.press("enter")
}
