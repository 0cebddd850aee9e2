import test_tabs { css, open_tab, wait }
import ./steps { choose_pair, go_to, open_pair, open_sample, queue_of, rows_in, set_quorum }

with test_tabs

const field = css(".quorum input")

test "the groups follow the setting, and no score, verdict or open pair does" {
  set_time_limit(120s)
  tab = open_sample()
  expect tab.value(field) == "4" and tab.screen().contains("it looks like an idiom, so raise")
  scores = queue_of(tab).sorted()
  choose_pair(tab, "Jasur & Malika")
  for (typed, rare) in [("3", 128), ("7", 133)] {
    set_quorum(tab, typed)
    expect rows_in(tab, "Read first")[0] == "Aziz & Bekzod 81% {rare} rare"
  }

  set_quorum(tab, "8")
  expect rows_in(tab, "Read first")[..4] == [
    "Aziz & Bekzod 81% 203 rare",
    "Dilnoza & Kamola 63% 133 rare",
    "Aziz & Kamola 31% 75 rare",
    "Bekzod & Kamola 31% 75 rare",
  ]
  expect rows_in(tab, "Read first").size == 22 and tab.count(css(".the-rest")) == 0
  expect open_pair(tab) == "Jasur & Malika" and tab.is_visible("0 of 22 pairs reviewed")
  expect queue_of(tab).sorted() == scores
}

test "anything but a whole number from 3 to 100 is refused, and the last good one is saved" {
  set_time_limit(120s)
  tab = open_sample()
  set_quorum(tab, "8")
  for typed in ["2", "101", "4.5", ""] {
    set_quorum(tab, typed)
    expect tab.texts(css(".quorum [role=alert]"))
      == ["Give a whole number from 3 to 100. It's still 8."]
    expect tab.value(field) == "8"
  }

  tab.reload()
  expect tab.value(field) == "8" and rows_in(tab, "Read first").size == 22
  tab.click("All assignments")
  wait(1s)
  tab.click("Start an assignment")
  go_to(tab, "Pairs")
  expect tab.value(field) == "4"
}

test "leaving the field sets it too, and another tab follows" {
  set_time_limit(120s)
  first = open_sample()
  second = open_tab("/")
  first.type(field, "8")
  expect first.is_visible("Press Enter to set it.")
  first.focus("Private note")
  wait(1s)
  expect not first.is_visible("Press Enter to set it.")
  expect second.value(field) == "8" and rows_in(second, "Read first").size == 22
}
