import test_tabs { css }
import ./steps { choose_pair, open_sample, teach_the_sort, unfold }

test "the map joins the two students of each pair, more thickly for a higher score" with test_tabs {
  tab = open_sample()
  expect tab.count(css("aside > svg path")) == 3
  unfold(tab)
  expect tab.count(css("aside > svg path")) == 22
  teach_the_sort(tab)
  expect tab.count(css("aside > svg path")) == 3

  // They're the last two of eight, at 292.5 and 337.5 degrees, and their score is 34.
  choose_pair(tab, "Nodira & Timur")
  expect tab.attribute(css("path.open"), "d") == "M -70 -29 Q -12.375 -12.375 -29 -70"
  expect tab.attribute(css("path.open"), "stroke-width") == "2.7"
  expect tab.attribute(css("g.open", text: "Nodira"), "transform") == "translate(-70 -29)"
  expect tab.attribute(css("g.open", text: "Timur"), "transform") == "translate(-29 -70)"
}
