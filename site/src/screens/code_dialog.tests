import test_tabs { role }
import ./steps { open_new, paste_starter }

with test_tabs

test "a line can be added to the starter, and saved by keys alone" {
  tab = open_new()
  paste_starter(tab, "a = 1")
  tab.click("Edit starter code")
  expect tab.is_focused("Code") and tab.has_text(role(:dialog), "To save from the keyboard, press")
  tab.type("Code", "a = 1\nb = ___")
  tab.press("ctrl+enter")
  expect tab.count(role(:dialog)) == 0
  expect tab.is_visible("Starter code: 2 lines, which won't count.")
}
