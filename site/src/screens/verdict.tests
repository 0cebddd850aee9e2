import test_tabs { css, open_tab, wait }
import ./steps { choose_pair, open_pair, open_sample, teach_the_sort, unfold }

with test_tabs

test "a verdict and a note stay with their pair, through a reload" {
  tab = open_sample()
  choose_pair(tab, "Dilnoza & Kamola")
  tab.double_click("Allowed teamwork")
  tab.type("Private note", "They asked first.")
  tab.reload()
  expect open_pair(tab) == "Aziz & Bekzod" and tab.value("Private note") == ""
  expect tab.attribute("Allowed teamwork", "aria-pressed") == "false"

  choose_pair(tab, "Dilnoza & Kamola")
  expect tab.value("Private note") == "They asked first."
  expect tab.attribute("Allowed teamwork", "aria-pressed") == "true"
  expect tab.is_visible("1 of 3 pairs reviewed")

  tab.click("Take it back")
  expect tab.is_visible("0 of 3 pairs reviewed")
}

test "Next passes over decided pairs, and goes round from the end" {
  tab = open_sample()
  tab.click("Coincidence")
  choose_pair(tab, "Nodira & Timur")
  tab.click("Next to review")
  expect open_pair(tab) == "Dilnoza & Kamola"
}

test "the keys give verdicts, except while a note is being typed" {
  tab = open_sample()
  for key in ["3", "n", "1", "n", "2"] { tab.press(key) }
  tab.press_in("Private note", "3")
  expect tab.texts(css(".queue small")) == ["Worth discussing", "Coincidence", "Allowed teamwork"]
}

test "verdicts from two tabs are both kept" {
  first = open_sample()
  second = open_tab("/")
  unfold(first)
  choose_pair(second, "Jasur & Malika")
  first.click("Worth discussing")
  second.click("Coincidence")
  wait(1s)
  expect first.texts(css(".queue small")) == ["Worth discussing", "Coincidence"]
  expect second.texts(css(".queue small")) == ["Worth discussing", "Coincidence"]
}

test "the last verdict leads to the notes" {
  tab = open_sample()
  teach_the_sort(tab)
  for key in ["3", "n", "2", "n"] { tab.press(key) }
  expect not tab.is_visible("Done. See your notes")
  tab.press("1")
  tab.click("Done. See your notes")

  // Away from the queue, a key gives no verdict.
  tab.press("3")
  expect tab.texts(css(".to-discuss b")) == ["Aziz", "Bekzod"]
}
