import test_tabs { css }
import ../review/helpers { four_students, idiom, odd }
import ./steps { choose_pair, open_class, open_sample, set_quorum, teach_the_sort }

with test_tabs

test "a passage shows each student's own lines, level with the other's" {
  tab = open_sample()
  choose_pair(tab, "Nodira & Timur")

  // The run begins with the `+ "…"` that ends the function above, in both of their files.
  expect tab.texts(css(".heads p")) == ["Nodira lines 26–36", "Timur lines 30–42"]
  expect tab.texts(css(".gutter")).join(" ")
    == "26 30 27 31 28 32 33 29 34 30 35 31 32 36 33 37 34 38 35 39 40 41 36 42"
  expect tab.texts(css(".source"))[7..9] == ["spent, chosen = 0, \{}", "расход, корзина = 0, \{}"]
}

test "whole files show what's shared, what was given and what's neither" {
  tab = open_sample()
  teach_the_sort(tab)
  choose_pair(tab, "Dilnoza & Kamola")
  tab.click("Whole files")
  expect tab.texts(css(".file:first-child .starter"))[0] == "def read_stalls(path):"
  expect tab.texts(css(".file:first-child .taught"))[0] == "size = len(stalls)"
  expect tab.texts(css(".file:first-child .shared"))[..2] == ["]) // 2", "groups = []"]
  expect tab.texts(css(".file:last-child .unmatched"))[0] == "rest = sort_by_price(list(stalls))"
}

test "the bar, the dial, the passage and the tabs all show the right figures" {
  tab = open_sample()
  expect tab.texts(css("[role=tab] .badge")) == ["8", "22", "0", "0"]

  // They share just the sort's 70 tokens, of 96 and 107, and 140 / 203 is 68%.
  choose_pair(tab, "Jasur & Malika")
  for drawing in ["[aria-current] .bar span", ".dial"] {
    expect tab.attribute(css(drawing), "style") is some(style) and style.contains("68%")
  }

  expect tab.texts(css(".passage h3")) == ["70 shared tokens"]
  expect tab.attribute(css(".hint"), "data-tip") == "Aziz, Bekzod, Dilnoza, Kamola, and Timur"
  choose_pair(tab, "Aziz & Bekzod")
  teach_the_sort(tab)
  expect tab.texts(css("[role=tab] .badge")) == ["8", "3", "1", "0"]
}

test "on a phone, both students' code is on the screen" {
  tab = open_sample()
  tab.resize(390, 800)
  expect tab.bounding_boxes(css(".source, .heads p")).all(box => box.x + box.width <= 390.0)

  // Each name is above that student's lines, and they aren't mixed with the other's.
  choose_pair(tab, "Jasur & Malika")
  tops = [
    ".heads p:first-child",
    ".line:first-child",
    ".heads p:last-child",
    ".line:last-child",
  ].flat_map(part => tab.bounding_boxes(css(part)).map(box => box.y))
  expect tops.size == 14 and List.filled_by(13, row => tops[row] < tops[row + 1]).all(it => it)
}

test "a passage and whole files show the idiom as common and the odd line as rare" {
  set_time_limit(120s)
  tab = open_class(four_students())
  expect tab.texts(css(".rare-total")) == ["16 rare tokens"]
  expect tab.texts(css(".passage h3, .passage .rare-count")) == ["34 shared tokens", "16 rare"]
  expect tab.texts(css(".legend .shared")) == ["shared and rare", "shared, but common to 4 or more"]
  for (button, side) in [
    ("Shared passages", ".line:last-child"), ("Whole files", ".file:last-child"),
  ] {
    tab.click(button)
    expect tab.texts(css("{side} .rare")) == [odd.trim()]
    expect tab.texts(css("{side} .shared:not(.rare)"))
      == idiom.trim().lines().map(it => copy it.trim())
  }

  set_quorum(tab, "5")
  expect tab.texts(css(".rare-total")) == ["34 rare tokens"]
  expect tab.count(css(".source .shared:not(.rare)")) == 0
  tab.click("Shared passages")
  expect tab.texts(css(".passage .rare-count")) == ["34 rare"]
}
