import test_tabs { BrowserTab, css, open_tab, wait }
import ../review/helpers { assignment_of, c_answer, c_starter, long_index, two_friends }
import ./steps {
  choose_pair, go_to, open_new, open_sample, open_saved, paste_starter, paste_submission,
  teach_the_sort, set_quorum,
}

with test_tabs

test "the list follows the verdicts, whatever the scores are" {
  tab = open_sample()
  tab.click("Allowed teamwork")
  go_to(tab, "Notes")
  expect tab.is_visible("Nobody to talk to")

  tab.click("Go to the pairs")
  for names in ["Nodira & Timur", "Jasur & Timur"] {
    choose_pair(tab, names)
    tab.click("Worth discussing")
  }

  go_to(tab, "Notes")
  expect tab.texts(css(".to-discuss b")) == ["Jasur", "Nodira", "Timur"]
  expect tab.texts(css(".to-discuss .partners")) == [
    "Paired with Timur (47%)",
    "Paired with Timur (28%)",
    "Paired with Jasur (47%), Nodira (28%)",
  ]
  expect tab.texts(css("[role=tab] .badge")).last() == "3"
  expect tab.screen().contains("You have 19 pairs left to review.")
  expect tab.count(css(".folded")) == 0

  tab.click("Review Jasur & Timur")
  tab.click("Coincidence")
  go_to(tab, "Notes")
  expect tab.texts(css(".to-discuss b")) == ["Nodira", "Timur"]
  expect tab.texts(css(".evidence h2")) == ["Nodira & Timur: 28% alike"]
}

test "the notes count what's left in Read first, and what's folded, on paper too" {
  tab = open_sample()
  tab.click("Worth discussing")
  go_to(tab, "Notes")
  tab.set_printing(true)
  expect tab.screen().contains("You have 2 pairs left to review.")
  expect tab.is_visible("19 folded pairs have no verdict.")
}

test "a verdict outlasts its evidence, and the notes say that none is left" {
  tab = open_sample()
  choose_pair(tab, "Jasur & Malika")
  tab.click("Worth discussing")
  choose_pair(tab, "Aziz & Bekzod")
  teach_the_sort(tab)
  go_to(tab, "Notes")
  expect tab.texts(css(".to-discuss b")) == ["Jasur", "Malika"]
  expect tab.is_visible("None of their own code is shared.")
}

test "the download and the printout have the note and the evidence" {
  tab = open_new()
  paste_submission(tab, "Aziz", "total = 0\nfor n in marks:\n  total += f(n, 2)")
  paste_submission(tab, "Lola", "pass\njami=0\n# Mine\nfor n in marks: jami+=f(n,2)")
  go_to(tab, "Pairs")
  tab.click("Worth discussing")
  go_to(tab, "Notes")
  tab.type("Note on Aziz & Lola", "Why 2?")
  tab.click("Download")
  expect tab.downloads()[0].text() == """
    PRIVATE NOTES: Untitled assignment
    Similar code is a reason to ask, and not proof of copying.
    Code is common if at least 4 students have it. A shared token is rare if it's common for neither of the two.

    Talk to:
    - Aziz, paired with Lola (97%)
      Rare shared code over all pairs: 17 of 17 tokens (100%)
    - Lola, paired with Aziz (97%)
      Rare shared code over all pairs: 17 of 18 tokens (94%)

    === Aziz & Lola: 97% alike ===
    17 tokens match, out of 17 that count for Aziz and 18 for Lola.
    They share 17 rare tokens.
    Note: Why 2?

    --- 17 shared tokens, 17 rare ---
    Aziz, lines 1–3:
        1 | total = 0
        2 | for n in marks:
        3 |   total += f(n, 2)
    Lola, lines 2–4:
        2 | jami=0
        4 | for n in marks: jami+=f(n,2)
    Names that differ: total ↔ jami

    """

  expect tab.is_visible("Download")
  tab.set_printing(true)
  expect tab.texts(css(".on-paper")) == ["Why 2?"] and tab.is_visible(css(".on-paper"))
  expect not tab.is_visible("Download")
}

test "the evidence has every passage, and drops what's marked as taught later" {
  tab = open_sample()
  tab.click("Worth discussing")
  teach_the_sort(tab)
  go_to(tab, "Notes")
  expect tab.texts(css(".evidence .heads p"))
    == ["Aziz lines 29–42", "Bekzod lines 13–35", "Aziz lines 21–26", "Bekzod lines 35–40"]
}

// Two students have copied an answer into the blanks of a starter.
fn open_copied_blanks() -> BrowserTab {
  tab = open_new()
  tab.type("Language", "C")
  paste_starter(tab, c_starter)
  paste_submission(tab, "Aziz", c_answer(index: long_index))
  paste_submission(tab, "Lola", c_answer(index: long_index).replace("total", "jami"))
  go_to(tab, "Pairs")
  tab.click("Worth discussing")
  tab
}

test "the evidence and the printout mark only what was put in the blanks" {
  set_time_limit(120s)
  tab = open_copied_blanks()
  if each(false, true) {
    go_to(tab, "Notes")
    tab.set_printing(true)
  }

  expect tab.is_visible("24 tokens match, out of 24 that count for Aziz and 24 for Lola.")
  expect tab.texts(css(".line:first-child .shared")) == ["0", "i < n", long_index, "n"]
  expect tab.texts(css(".line:last-child .starter")).join(" _ ")
    == "int jami = _ ; _ for (int i = 0; _ ; i++) _ jami += a[ _ ]; _ return (double) jami / _ ;"
}

test "the download tells the starter's part of a line from the student's" {
  set_time_limit(120s)
  tab = open_copied_blanks()
  go_to(tab, "Notes")
  tab.click("Download")
  expect tab.downloads()[0].text().contains("""
    --- 24 shared tokens, 24 rare ---
    Code in ⟦ ⟧ is starter code or was taught, and doesn't count.
    Aziz, lines 2–5:
        2 |     ⟦int total =⟧ 0⟦;⟧
        3 |     ⟦for (int i = 0;⟧ i < n⟦; i++)⟧
        4 |         ⟦total += a[⟧(i * 7 + n / 2 - 1) % n + i % 3 * 2⟦];⟧
        5 |     ⟦return (double) total /⟧ n⟦;⟧
    Lola, lines 2–5:
        2 |     ⟦int jami =⟧ 0⟦;⟧
    """)
}

test "the printout and the download give the rare tokens of each pair and passage" {
  set_time_limit(120s)
  tab = open_sample()
  tab.click("Worth discussing")
  choose_pair(tab, "Jasur & Malika")
  tab.click("Worth discussing")
  go_to(tab, "Notes")
  tab.click("Download")
  tab.set_printing(true)
  sizes: List<Text> = [
    "139 shared tokens, 67 rare",
    "64 shared tokens, 64 rare",
    "70 shared tokens, 0 rare",
  ]
  expect tab.texts(css(".rare-total")) == ["131 rare tokens", "0 rare tokens"]
  expect tab.texts(css(".sizes")) == sizes
  expect tab.count(css(".evidence:last-child .source .rare")) == 0
  expect tab.texts(css(".source .rare")).has(") % 2 != 1:")
  expect tab.texts(css(".legend .rare")) == ["shared and rare", "shared and rare"]

  lines = tab.downloads()[0].text().lines().map(it => copy it)
  expect lines[2].starts_with("Code is common if at least 4 students have it.")
  expect lines.filter(it => it.starts_with("They share"))
    == ["They share 131 rare tokens.", "They share 0 rare tokens."]
  expect lines.filter(it => it.starts_with("--- ")) == sizes.map(it => "--- {it} ---")

  tab.set_printing(false)
  go_to(tab, "Pairs")
  set_quorum(tab, "8")
  go_to(tab, "Notes")
  tab.click("Download")
  expect ["at least 8 students", "They share 70 rare tokens."].all(
    it => tab.downloads()[1].text().contains(it)
  )
}

test "each student to talk to has her rare shared code over all pairs, and no evidence page does" {
  set_time_limit(120s)
  tab = open_saved(assignment_of(two_friends()))
  tab.click("Worth discussing")
  choose_pair(tab, "B & C")
  tab.click("Allowed teamwork")
  go_to(tab, "Notes")
  tab.click("Download")
  lines: List<Text> = [
    "Rare shared code over all pairs: 18 of 37 tokens (48%)",
    "Rare shared code over all pairs: 34 of 34 tokens (100%)",
  ]
  for is_printing in [false, true] {
    tab.set_printing(is_printing)
    expect tab.texts(css(".to-discuss b")) == ["A", "C"]
    expect tab.texts(css(".to-discuss .share")) == lines and lines.all(it => tab.is_visible(it))
    expect tab.texts(css(".evidence h2")) == ["A & C: 50% alike"]
    expect not tab.has_text(css(".evidence"), "over all pairs")
  }

  download = tab.downloads()[0].text()
  (cover, evidence) = download.cut_text("\n=== A & C")
  expect cover.ends_with(
    "Talk to:\n- A, paired with C (50%)\n  {lines[0]}\n- C, paired with A (50%)\n  {lines[1]}\n"
  )
  expect evidence is some(text) and not text.contains("over all pairs")
}

test "the notes' figures follow the setting, and a student who's removed in another tab" {
  set_time_limit(120s)
  tab = open_sample()
  tab.click("Worth discussing")
  choose_pair(tab, "Nodira & Timur")
  tab.click("Worth discussing")
  set_quorum(tab, "3")
  go_to(tab, "Notes")
  lines = [
    "128 of 249 tokens (51%)",
    "128 of 250 tokens (51%)",
    "57 of 204 tokens (27%)",
    "57 of 201 tokens (28%)",
  ].map(it => "Rare shared code over all pairs: {it}")
  expect tab.texts(css(".to-discuss .share")) == lines

  wait(1s)
  other = open_tab("/")
  go_to(other, "Homework")
  other.click("Remove Aziz")
  other.click(css("dialog button", text: "Remove"))
  wait(1s)
  expect tab.texts(css(".to-discuss .share")) == lines[2..]
}

test "on a phone, no line under Who to talk to is cut off" {
  set_time_limit(120s)
  tab = open_sample()
  tab.click("Worth discussing")
  go_to(tab, "Notes")
  tab.resize(320, 800)
  expect tab.count(css(".to-discuss .share")) == 2
  expect not tab.overflows_horizontally(css(".to-discuss, .to-discuss *"))
}
