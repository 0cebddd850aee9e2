import test_tabs { css, open_tab }

with test_tabs

test "the first screen shows a disguise being seen through" {
  tab = open_tab("/")
  expect tab.is_visible("100% alike")
  expect tab.texts(css(".renames code")) == ["marks ↔ baholar", "total ↔ jami", "mark ↔ b"]
  expect tab.texts(css(".gutter")).join(" ") == "1 1 2 2 3 3 4 4 5 5 6"
}

test "the sample opens at its most alike pair, and is still there after a reload" {
  tab = open_tab("/")
  tab.click("Try a sample class")
  tab.reload()
  expect tab.texts(css("article h2")) == ["Aziz & Bekzod"]

  // Seven students used the same sort, which makes 21 pairs, and Nodira and Timur are one more.
  expect tab.count(css(".queue li")) == 22
  tab.click(css(".names", text: "Jasur & Malika"))
  expect tab.texts(css("article .heads p")) == ["Jasur lines 13–18", "Malika lines 13–18"]
}
