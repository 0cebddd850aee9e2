import test_tabs { css }
import ../review/helpers { line }
import ./steps { go_to, open_new, open_sample, paste_submission, queue_of, teach_the_sort }

with test_tabs

test "the table says where each student's tokens came from" {
  tab = open_sample()
  teach_the_sort(tab)
  go_to(tab, "Homework")
  expect tab.texts(css("tbody td"))[..4] == ["Aziz", "179", "109", "70"]
}

test "correcting a submission scores it again, and the verdict stands" {
  tab = open_new()
  paste_submission(tab, "Aziz", line(1))
  paste_submission(tab, "Lola", line(1))
  tab.click("See the pairs")
  tab.click("Coincidence")
  go_to(tab, "Homework")
  tab.click("Edit Lola")
  tab.type("Name", "Aziz")
  tab.type("Code", line(1) + line(2))
  tab.click("Save")
  expect tab.is_visible("There's already a submission under that name.")

  tab.type("Name", "Лола")
  tab.click("Save")
  expect queue_of(tab) == ["Aziz & Лола 66%"] and tab.texts(css(".queue small")) == ["Coincidence"]
}

test "a student is removed only after a yes, and their pairs go too" {
  tab = open_sample()
  teach_the_sort(tab)
  go_to(tab, "Homework")
  tab.click("Remove Bekzod")
  tab.click("Cancel")
  tab.click("Remove Bekzod")
  tab.click(css("dialog button", text: "Remove"))
  expect queue_of(tab) == ["Dilnoza & Kamola 44%", "Nodira & Timur 34%"]
}

test "on a phone, Edit and Remove are clear of each other" {
  tab = open_sample()
  tab.resize(360, 740)
  go_to(tab, "Homework")
  expect not tab.bounding_box("Edit Aziz").overlaps(tab.bounding_box("Remove Aziz"))
}

test "no heading is cut short or out of sight, in any window and whichever column is sorted" {
  set_time_limit(120s)
  tab = open_sample()
  go_to(tab, "Homework")
  for heading in ["Student", "Tokens that count", "Starter", "Taught"] {
    tab.click(css("th button", text: heading))
    for width in [800, 1024, 1151, 1280, 1920] {
      tab.resize(width, 800)
      expect not tab.overflows_horizontally(css("th button, th button *"))
      expect not tab.overflows_horizontally(css(":has(> table)"))
    }
  }
}
