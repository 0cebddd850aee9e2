import test_tabs { css }
import ./steps { choose_pair, open_sample, teach_the_sort }

with test_tabs

test "a passage shows each student's own lines, level with the other's" {
  tab = open_sample()
  choose_pair(tab, "Nodira & Timur")

  // The run begins with the `+ "…"` that ends the function above, in both of their files.
  expect tab.texts(css(".heads p")) == ["Nodira lines 26–36", "Timur lines 30–42"]
  expect tab.texts(css(".gutter")).join(" ")
    == "26 30 27 31 28 32 33 29 34 30 35 31 32 36 33 37 34 38 35 39 40 41 36 42"
  expect tab.texts(css(".source"))[7..9] == ["spent, chosen = 0, \{}", "расход, корзина = 0, \{}"]
}

test "whole files show what's shared, what was given and what's neither" {
  tab = open_sample()
  teach_the_sort(tab)
  choose_pair(tab, "Dilnoza & Kamola")
  tab.click("Whole files")
  expect tab.texts(css(".file:first-child .starter"))[0] == "def read_stalls(path):"
  expect tab.texts(css(".file:first-child .taught"))[0] == "size = len(stalls)"
  expect tab.texts(css(".file:first-child .shared"))[..2] == ["]) // 2", "groups = []"]
  expect tab.texts(css(".file:last-child .unmatched"))[0] == "rest = sort_by_price(list(stalls))"
}
