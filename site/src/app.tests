import test_tabs { BrowserTab, becomes_true, css, open_tab, wait }
import ./screens/steps {
  go_to, open_new, open_sample, paste_lesson, paste_starter, paste_submission, queue_of,
  teach_the_sort, unfold,
}

with test_tabs

test "the first screen shows a disguise being seen through" {
  tab = open_tab("/")
  expect tab.is_visible("100% alike")
  expect tab.texts(css(".renames code")) == ["marks ↔ baholar", "total ↔ jami", "mark ↔ b"]
  expect tab.texts(css(".gutter")).join(" ") == "1 1 2 2 3 3 4 4 5 5 6"
}

const by_aziz = """
  def mean(marks):
      total = 0
      for m in marks:
          total += m
      return total / len(marks)
  """

const by_bekzod = """
  def ortacha(baholar):
      jami = 0  # hammasi
      for b in baholar:
          jami += b
      return jami / len(baholar)
  """

// The rows of the Submissions table, as in "Aziz, 19, 6, 0, 19 (100%)".
fn roster_of(tab: BrowserTab) -> List<Text> {
  go_to(tab, "Homework")
  tab.texts(css("tbody td")).chunks(6).map(cells => cells[..5].join(", "))
}

// This is the example in README.md.
test "a renamed copy is the only pair, until its code is pasted as taught" {
  set_time_limit(120s)
  tab = open_new()
  paste_starter(tab, "def mean(marks):\n    raise NotImplementedError")
  paste_submission(tab, "Aziz", by_aziz)
  paste_submission(tab, "Bekzod", by_bekzod)
  paste_submission(tab, "Dilnoza", "def mean(marks):\n    return sum(marks) / len(marks)")
  expect roster_of(tab)
    == ["Aziz, 19, 6, 0, 19 (100%)", "Bekzod, 19, 6, 0, 19 (100%)", "Dilnoza, 10, 6, 0, 0 (0%)"]
  expect queue_of(tab) == ["Aziz & Bekzod 100%"]

  go_to(tab, "Taught")
  paste_lesson(tab, "", by_aziz.lines()[1..].join("\n"))
  expect roster_of(tab)
    == ["Aziz, 0, 6, 19, 0 (0%)", "Bekzod, 0, 6, 19, 0 (0%)", "Dilnoza, 10, 6, 0, 0 (0%)"]
  expect queue_of(tab) == [] and tab.is_visible("0 of 0 pairs reviewed")

  go_to(tab, "Taught")
  tab.click("Count it again: A passage from class")
  expect queue_of(tab) == ["Aziz & Bekzod 100%"]
  tab.click("Worth discussing")
  go_to(tab, "Notes")
  expect tab.texts(css(".to-discuss b")) == ["Aziz", "Bekzod"]
}

test "the sample opens at its most alike pair, and is still there after a reload" {
  tab = open_tab("/")
  tab.click("Try a sample class")
  tab.reload()
  expect tab.texts(css("article h2")) == ["Aziz & Bekzod"]

  // Seven students used the same sort, which makes 21 pairs, and Nodira and Timur are one more.
  unfold(tab)
  expect tab.count(css(".queue li")) == 22
  tab.click(css(".names", text: "Jasur & Malika"))
  expect tab.texts(css("article .heads p")) == ["Jasur lines 13–18", "Malika lines 13–18"]
}

test "assignments are kept apart, listed newest first, and deleted only after a yes" {
  set_time_limit(120s)
  tab = open_sample()
  tab.click("Worth discussing")
  teach_the_sort(tab)
  tab.click("All assignments")
  wait(1s)
  tab.click("Start an assignment")
  tab.type("Title", "Week 7")

  // This Undo belongs to the sample, though that's no longer open.
  tab.click("Undo")
  tab.click("All assignments")
  expect tab.texts(css(".shelf b")) == ["Week 7", "Chorsu bazaar (a sample)"]
  expect tab.texts(css(".shelf small"))
    == ["Python · 0 submissions · 0 to talk to", "Python · 8 submissions · 2 to talk to"]

  tab.click("Delete Week 7")
  tab.click("Cancel")
  tab.click("Delete Week 7")
  tab.click(css("dialog button", text: "Delete"))
  tab.reload()
  expect tab.texts(css(".shelf b")) == ["Chorsu bazaar (a sample)"]
  tab.click("Open Chorsu bazaar (a sample)")
  expect queue_of(tab).size == 22
}

test "every screen fits a phone" {
  set_time_limit(120s)
  tab = open_sample()
  tab.resize(360, 740)
  tab.click("Worth discussing")
  expect not tab.overflows_horizontally(css("html"))
  teach_the_sort(tab)
  for section in ["Homework", "Pairs", "Taught", "Notes"] {
    go_to(tab, section)
    expect not tab.overflows_horizontally(css("html"))
  }

  tab.click("All assignments")
  expect not tab.overflows_horizontally(css("html"))
}

// Every line of code is inside the window and wide enough to read, and nothing around it scrolls
// sideways or cuts it off.
fn shows_all_its_code(tab: BrowserTab, width: Int) -> Bool {
  tab.bounding_boxes(css(".line:has(.source)")).all(box => {
    0.0 <= box.x and box.x + box.width <= F64(width) and box.width >= 240.0
  }) and not tab.overflows_horizontally(css(":has(.source):not(.sides, .code), .source"))
}

test "wherever two students' code is shown, it can be read without scrolling sideways" {
  set_time_limit(120s)
  width = each(320, 390, 640, 641)
  tab = open_tab("/")
  tab.resize(width, 800)
  expect shows_all_its_code(tab, width)
  for button in ["Try a sample class", "Worth discussing", "Whole files", "Shared passages"] {
    tab.click(button)
    expect shows_all_its_code(tab, width)
  }

  tab.click("Taught in class: lines 13–29")
  expect shows_all_its_code(tab, width)
  tab.click("Cancel")
  go_to(tab, "Notes")
  expect shows_all_its_code(tab, width)
}

test "a tab goes back to the start when another deletes its assignment" {
  first = open_sample()
  first.click("Taught in class: lines 13–29")
  second = open_tab("/")
  second.click("All assignments")
  second.click("Delete Chorsu bazaar (a sample)")
  second.click(css("dialog button", text: "Delete"))
  expect becomes_true(5s, () => first.is_visible("Paste the homework"))
}

test "a tab says so when another has removed the submission that it's editing" {
  set_time_limit(120s)
  first = open_sample()
  go_to(first, "Homework")
  first.click("Edit Jasur")
  first.type("Code", "x = 1")
  second = open_tab("/")
  go_to(second, "Homework")
  second.click("Remove Jasur")
  second.click(css("dialog button", text: "Remove"))
  expect becomes_true(5s, () => first.count(css("tbody tr")) == 7)
  first.click("Save")
  expect first.is_visible("This can't be saved, since the submission was removed in another tab.")
  expect first.value("Code") == "x = 1"
}

test "or has deleted the assignment that an Undo belongs to" {
  set_time_limit(120s)
  first = open_sample()
  teach_the_sort(first)
  second = open_tab("/")
  second.click("All assignments")
  second.click("Delete Chorsu bazaar (a sample)")
  second.click(css("dialog button", text: "Delete"))
  expect becomes_true(5s, () => first.is_visible("Paste the homework"))
  first.click("Undo")
  expect first.is_visible("That wasn't saved, since its assignment was deleted.")
}

test "a save that fails is reported, and the work stays on the screen" {
  tab = open_sample()
  expect not tab.screen().contains("save")
  tab.set_storage_full(true)
  tab.click("Worth discussing")
  expect becomes_true(5s, () => tab.screen().contains("save"))
  expect tab.is_visible("1 of 3 pairs reviewed")
}

test "clicking and typing at random breaks nothing" {
  set_time_limit(120s)
  tab = open_sample()
  go_to(tab, each("Homework", "Pairs"))
  tab.run_random_steps(60)
}
