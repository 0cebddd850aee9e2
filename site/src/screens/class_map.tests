import test_tabs { css }
import ../review/assignment { Assignment }
import ../review/helpers { odd }
import ./steps { choose_pair, open_sample, open_saved, teach_the_sort, unfold }

test "the map joins the two students of each pair, more thickly for a higher score" with test_tabs {
  tab = open_sample()
  expect tab.count(css("aside > svg path")) == 3
  unfold(tab)
  expect tab.count(css("aside > svg path")) == 22
  teach_the_sort(tab)
  expect tab.count(css("aside > svg path")) == 3

  // They're the last two of eight, at 292.5 and 337.5 degrees, and their score is 34.
  choose_pair(tab, "Nodira & Timur")
  expect tab.attribute(css("path.open"), "d") == "M -70 -29 Q -12.375 -12.375 -29 -70"
  expect tab.attribute(css("path.open"), "stroke-width") == "2.7"
  expect tab.attribute(css("g.open", text: "Nodira"), "transform") == "translate(-70 -29)"
  expect tab.attribute(css("g.open", text: "Timur"), "transform") == "translate(-29 -70)"
}

test "the map names up to 16 students, or else just the open pair, and cuts a long name"
    with test_tabs {
  (size, named) = each((16, 16), (17, 2))
  var assignment = Assignment("")
  for name in ["Abdurahmon", "Shohsanam"] { assignment.add_submission(name, odd) }
  for number in 2..size { assignment.add_submission("{number}", "x = 1") }

  tab = open_saved(assignment)
  names = tab.texts(css("aside > svg text"))
  expect tab.count(css("aside > svg circle")) == size
  expect names.size == named and names[..2] == ["Abdurahm…", "Shohsanam"]
}
