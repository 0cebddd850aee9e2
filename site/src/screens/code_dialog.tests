import test_tabs { BrowserTab, css, role }
import ./steps { go_to, open_new, paste_starter, paste_submission }

with test_tabs

test "a line can be added to the starter, and saved by keys alone" {
  tab = open_new()
  paste_starter(tab, "a = 1")
  tab.click("Edit starter code")
  expect tab.is_focused("Code") and tab.has_text(role(:dialog), "To save from the keyboard, press")
  tab.type("Code", "a = 1\nb = ___")
  tab.press("ctrl+enter")
  expect tab.count(role(:dialog)) == 0
  expect tab.is_visible("Starter code: 2 lines, which won't count.")
}

// Presses whatever the open dialog says will save.
fn press_advised_keys(tab: BrowserTab) {
  keys = tab.texts(css("dialog .keys kbd:not(:has(kbd))"))
  expect not keys.is_empty()
  tab.press(keys.join("+").lower_ascii().replace("⌘", "meta"))
}

test "every dialog for code says which keys save it, and they do, without a question" {
  set_time_limit(120s)
  (section, button, button_after) = each(
    ("Homework", "Add starter code", "Edit starter code"),
    ("Homework", "Edit Aziz", "Edit Aziz"),
    ("Taught", "Paste code from class", ""),
  )

  tab = open_new()
  paste_submission(tab, "Aziz", "a")
  go_to(tab, section)
  tab.click(button)
  tab.type("Code", "f(1, 2) #")
  tab.press("tab")
  tab.press("x")
  expect tab.is_focused("Code") and tab.value("Code") == "f(1, 2) #  x"
  press_advised_keys(tab)
  expect tab.count(role(:dialog)) == 0
  if button_after.is_empty() {
    expect tab.has_text(css(".lesson"), "f(1, 2) #")
  } else {
    tab.click(button_after)
    expect tab.value("Code") == "f(1, 2) #  x"
  }
}

test "code that's refused stays in its dialog, where Escape still asks" {
  tab = open_new()
  go_to(tab, "Taught")
  tab.click("Paste code from class")
  tab.type("Code", "a")
  press_advised_keys(tab)
  expect tab.is_visible("That's too little code to recognize.") and tab.value("Code") == "a"
  tab.press("escape")
  tab.click("Keep editing")
  expect tab.value("Code") == "a"
}
