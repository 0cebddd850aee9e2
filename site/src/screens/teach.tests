import test_tabs { css }
import ./steps { choose_pair, open_pair, open_sample, queue_of, teach_the_sort }

with test_tabs

test "marking the sort as taught clears the queue of all who shared only that, until it's undone" {
  tab = open_sample()
  expect tab.texts(css(".hint"))[0] == "Aziz's lines 13–18: also in 5 other submissions"
  teach_the_sort(tab)
  expect tab.texts(css(".queue .names")) == ["Aziz & Bekzod", "Dilnoza & Kamola", "Nodira & Timur"]
  expect tab.is_visible("Every pair was scored again. The queue went from 22 pairs to 3.")

  // The sort has 70 tokens, so 203 of 249 and 250 become 133 of 179 and 180, and 266 / 359 is 74%.
  expect tab.texts(css(".summary"))
    == ["133 tokens match, out of 179 that count for Aziz and 180 for Bekzod."]
  expect tab.texts(css(".score")) == ["74%"] and tab.texts(css(".percent"))[0] == "74%"

  tab.click("Undo")
  expect queue_of(tab).size == 22 and tab.texts(css(".score")) == ["81%"]
}

test "the dialog says who has the chosen lines, and refuses a blank one" {
  tab = open_sample()
  tab.click("Taught in class: lines 13–29")
  expect tab.is_visible(
    "This is in the work of Aziz, Bekzod, Dilnoza, Jasur, Kamola, Malika, and Timur."
  )
  tab.type("Last line", "26")
  tab.type("First line", "19")
  expect tab.is_visible("This is in the work of Aziz and Bekzod.")
  tab.type("Last line", "19")
  expect tab.is_disabled("Mark as taught")
  tab.press("escape")
  expect queue_of(tab).size == 22
}

test "a pair that has nothing left stays open, and keeps its place only if it has a verdict" {
  has_verdict = each(false, true)
  tab = open_sample()
  choose_pair(tab, "Jasur & Malika")
  if has_verdict { tab.click("Coincidence") }
  tab.click("Taught in class: lines 13–18")
  tab.click("Mark as taught")
  expect open_pair(tab) == "Jasur & Malika" and tab.texts(css(".score")) == ["0%"]
  expect tab.texts(css(".queue .names")).has("Jasur & Malika") == has_verdict
}
