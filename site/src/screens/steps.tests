// Steps that the page tests share.
import test_tabs { BrowserTab, css, open_tab }

pub fn open_sample() -> BrowserTab {
  tab = open_tab("/")
  tab.click("Try a sample class")
  tab
}

pub fn choose_pair(tab: BrowserTab, names: Str) { tab.click(css(".queue .names", text: names)) }

pub fn open_pair(tab: BrowserTab) -> Text { tab.texts(css("article h2")).join("") }

pub fn teach_the_sort(tab: BrowserTab) {
  tab.click("Taught in class: lines 13–29")
  tab.type("Name it, if you like", "Bubble sort")
  tab.click("Mark as taught")
}

pub fn open_new() -> BrowserTab {
  tab = open_tab("/")
  tab.click("Start an assignment")
  tab
}

pub fn go_to(tab: BrowserTab, section: Str) { tab.click(css(".tab-name", text: section)) }

pub fn paste_submission(tab: BrowserTab, student: Str, code: Str) {
  tab.type("Student's name", student)
  tab.type("Their code", code)
  tab.click("Add submission")
}

pub fn paste_starter(tab: BrowserTab, code: Str) {
  tab.click("Add starter code")
  tab.type("Code", code)
  tab.click("Save")
}

pub fn paste_lesson(tab: BrowserTab, title: Str, code: Str) {
  tab.click("Paste code from class")
  tab.type("Name it, if you like", title)
  tab.type("Code", code)
  tab.click("Save")
}

pub fn queue_of(tab: BrowserTab) -> List<Text> {
  go_to(tab, "Pairs")
  (names, scores) = (tab.texts(css(".queue .names")), tab.texts(css(".queue .percent")))
  List.filled_by(names.size, row => "{names[row]} {scores[row]}")
}
