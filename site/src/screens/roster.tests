import test_tabs { BrowserTab, css, open_tab, wait }
import ../review/assignment { Assignment }
import ../review/helpers {
  assignment_of, disguised, four_students, idiom, line, odd, own, two_friends,
}
import ./steps {
  go_to, is_folded, open_saved, open_new, open_sample, paste_lesson, paste_starter,
  paste_submission, queue_of, rows_in, set_quorum, teach_the_sort,
}

with test_tabs

test "the table says where each student's tokens came from" {
  tab = open_sample()
  teach_the_sort(tab)
  go_to(tab, "Homework")
  expect tab.texts(css("tbody td"))[..4] == ["Aziz", "179", "109", "70"]
}

test "correcting a submission scores it again, and the verdict stands" {
  tab = open_new()
  paste_submission(tab, "Aziz", line(1))
  paste_submission(tab, "Lola", line(1))
  tab.click("See the pairs")
  tab.click("Coincidence")
  go_to(tab, "Homework")
  tab.click("Edit Lola")
  tab.type("Name", "Aziz")
  tab.type("Code", line(1) + line(2))
  tab.click("Save")
  expect tab.is_visible("There's already a submission under that name.")

  tab.type("Name", "Лола")
  tab.click("Save")
  expect queue_of(tab) == ["Aziz & Лола 66%"] and tab.texts(css(".queue small")) == ["Coincidence"]
}

test "a student is removed only after a yes, and their pairs go too" {
  tab = open_sample()
  teach_the_sort(tab)
  go_to(tab, "Homework")
  tab.click("Remove Bekzod")
  tab.click("Cancel")
  tab.click("Remove Bekzod")
  tab.click(css("dialog button", text: "Remove"))
  expect queue_of(tab) == ["Dilnoza & Kamola 44%", "Nodira & Timur 34%"]
}

test "on a phone, Edit and Remove are clear of each other" {
  tab = open_sample()
  tab.resize(360, 740)
  go_to(tab, "Homework")
  expect not tab.bounding_box("Edit Aziz").overlaps(tab.bounding_box("Remove Aziz"))
}

test "no heading is cut short or out of sight, in any window and whichever column is sorted" {
  set_time_limit(120s)
  tab = open_sample()
  go_to(tab, "Homework")
  for heading in ["Student", "Tokens that count", "Starter", "Taught", "Rare shared"] {
    tab.click(css("th button", text: heading))
    for width in [769, 800, 1024, 1151, 1251, 1280, 1920] {
      tab.resize(width, 800)
      expect not tab.overflows_horizontally(css("th button, th button *"))
      expect not tab.overflows_horizontally(css(":has(> table)"))
    }
  }
}

test "no name or figure is cut off, on a phone either" {
  set_time_limit(120s)
  var class = Assignment("")
  for name in [
    "Abdurahmonova Gulchehra Shavkatjon qizi",
    "abdurahmonov.muhammadyusuf.week6.final",
  ] {
    class.add_submission(name, line(1).repeat(50))
  }

  tab = open_saved(class)
  go_to(tab, "Homework")
  for width in [320, 390, 768, 769, 1251, 1920] {
    tab.resize(width, 800)
    expect tab.count(css("tbody td", text: "1000 (100%)")) == 2
    expect not tab.overflows_horizontally(css("html, :has(> table), tbody td, tbody td *"))
  }
}

// Each row's name and rare shared code, as in "A 18 (48%)".
fn figures(tab: BrowserTab) -> List<Text> {
  go_to(tab, "Homework")
  tab.texts(css("tbody td")).chunks(6).map(cells => "{cells[0]} {cells[4]}")
}

test "the table has each student's rare shared code, and sorts it by the share" {
  set_time_limit(120s)
  tab = open_sample()
  set_quorum(tab, "3")
  expect figures(tab) == [
    "Aziz 128 (51%)",
    "Bekzod 128 (51%)",
    "Dilnoza 61 (30%)",
    "Jasur 0 (0%)",
    "Kamola 61 (27%)",
    "Malika 0 (0%)",
    "Nodira 57 (27%)",
    "Timur 57 (28%)",
  ]
  expect tab.screen().contains("it doesn't tell who copied from whom, or whether anyone did.")

  for _ in 0..2 { tab.click(css("th button", text: "Rare shared")) }
  expect tab.texts(css("tbody td:first-child"))
    == ["Aziz", "Bekzod", "Dilnoza", "Timur", "Kamola", "Nodira", "Jasur", "Malika"]
}

const with_two_friends: List<Text> = ["A 18 (48%)", "B 16 (45%)", "C 34 (100%)"]

test "two middling pairs make one figure, which no disguise or verdict moves" {
  set_time_limit(120s)
  tab = open_saved(assignment_of(two_friends()))
  expect queue_of(tab) == ["A & C 50%", "B & C 46%"]
  expect figures(tab) == with_two_friends
  tab.click("Edit C")
  tab.type("Code", disguised(idiom + odd, 0, "All mine"))
  tab.click("Save")
  expect figures(tab) == with_two_friends
  expect queue_of(tab) == ["A & C 50%", "B & C 46%"]
  tab.click("Coincidence")
  expect figures(tab) == with_two_friends
  go_to(tab, "Notes")
  expect tab.is_visible("Nobody to talk to")
}

test "the figure follows what's taught, and who's removed" {
  set_time_limit(120s)
  tab = open_saved(assignment_of(two_friends()))
  go_to(tab, "Taught")
  paste_lesson(tab, "Odd", odd)
  expect figures(tab) == ["A 18 (48%)", "B 0 (0%)", "C 18 (100%)"]
  go_to(tab, "Taught")
  tab.click("Count it again: Odd")
  expect figures(tab) == with_two_friends
  tab.click("Remove A")
  tab.click(css("dialog button", text: "Remove"))
  expect figures(tab) == ["B 16 (45%)", "C 16 (47%)"]
}

test "the figure follows a submission, and the starter" {
  set_time_limit(120s)
  tab = open_saved(assignment_of(two_friends() + ["# later"]))
  expect figures(tab) == with_two_friends + ["D 0 (0%)"]
  tab.click("Edit D")
  tab.type("Code", own(1))
  tab.click("Save")
  expect figures(tab) == ["A 37 (100%)", "B 16 (45%)", "C 34 (100%)", "D 19 (100%)"]
  paste_starter(tab, own(1))
  expect figures(tab) == ["A 18 (100%)", "B 16 (45%)", "C 34 (100%)", "D 0 (0%)"]
}

test "the figure follows the class, and a setting that's changed in another tab" {
  set_time_limit(120s)
  tab = open_saved(assignment_of(two_friends()))
  go_to(tab, "Homework")
  paste_submission(tab, "D", idiom + own(4))
  paste_submission(tab, "E", idiom + own(5))
  expect figures(tab) == ["A 0 (0%)", "B 16 (45%)", "C 16 (47%)", "D 0 (0%)", "E 0 (0%)"]
  wait(1s)
  set_quorum(open_tab("/"), "5")
  wait(1s)
  expect figures(tab) == with_two_friends + ["D 18 (48%)", "E 18 (48%)"]
}

test "a pair in The rest goes into the figure, folded or not" {
  set_time_limit(120s)
  var codes = four_students()
  codes[1] = codes[1].replace("7", "8")
  tab = open_saved(assignment_of(codes))
  expected: List<Text> = ["A 15 (28%)", "B 15 (28%)", "C 0 (0%)", "D 0 (0%)"]
  expect rows_in(tab, "The rest")[0] == "A & B 62% 15 rare" and figures(tab) == expected

  paste_submission(tab, "E", line(9))
  paste_submission(tab, "F", line(9))
  go_to(tab, "Pairs")
  expect is_folded(tab) and figures(tab)[..4] == expected
}
