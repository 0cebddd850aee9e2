# Lookalike Homework Pairs

This page is for a programming teacher who wants to know which students need a conversation about copying. You paste in their homework, in Python, JavaScript, Java, C or C++. It shows what each pair shares once names, spacing, comments, starter code and class material are set aside.

The page compares *tokens*, which are words, numbers, strings and punctuation marks. A token *counts* unless it came from your starter code or from class. A pair's *score* is the share of their counted tokens that are in passages which both have.

There's no server, and everything is saved in your browser. Anyone who can open that browser profile can read your notes, so delete the assignment if the computer is shared.

## Starting it

You need Stet, and Node 22.15 or later. Run this in the project's folder, and open the address that it prints.

    stet run --watch

Stet's pages are experimental, and this one has been tried only in Chromium.

## Finding a copy

1. Press **Start an assignment**, and leave the language at Python. Press **Add starter code**, paste this, and press **Save**.

   ```python
   def mean(marks):
       raise NotImplementedError
   ```

2. For each student, type the name, paste the code, and press **Add submission**. Aziz hands in this:

   ```python
   def mean(marks):
       total = 0
       for m in marks:
           total += m
       return total / len(marks)
   ```

   Bekzod hands in this:

   ```python
   def ortacha(baholar):
       jami = 0  # hammasi
       for b in baholar:
           jami += b
       return jami / len(baholar)
   ```

   Dilnoza hands in this:

   ```python
   def mean(marks):
       return sum(marks) / len(marks)
   ```

3. Read the Submissions table. Each first line is the starter's, and the last column is what a student shares with only a few others.

   | Student | Tokens that count | Starter | Taught | Rare shared |
   |-|-|-|-|-|
   | Aziz | 19 | 6 | 0 | 19 (100%) |
   | Bekzod | 19 | 6 | 0 | 19 (100%) |
   | Dilnoza | 10 | 6 | 0 | 0 (0%) |

4. Open **Pairs**. The only pair is Aziz & Bekzod, at 100%.
5. If you showed that loop in class, open **Taught**, press **Paste code from class**, paste the four lines of Aziz's body, and press **Save**. Now no tokens count for Aziz or Bekzod, 10 still do for Dilnoza, and the queue of pairs is empty.
6. If you didn't after all, press **Count it again**, go back to **Pairs**, and press **Worth discussing**. **Notes** now lists Aziz and Bekzod, and you can print or download the evidence.

For a larger class, press **Try a sample class** on the first screen. Seven of its students have the same sort, so 19 of its 22 pairs are folded away. Press **Taught in class** on the first passage and accept the lines that it suggests, and 22 pairs become 3.

## What is proved, and what is only tested

These things are proved, for every input:
- Renaming a variable or changing a comment alters no score, apart from the few edits that are listed under Tokens.
- A run of 16 tokens from the starter or from a taught passage never counts, and nor does a whole copy of one that's shorter.
- No token is counted twice in a match, and a score is exactly the matched share.
- Every pair that has a shared passage, a verdict or a note is in the queue.
- Only your verdict puts a student on the discussion list.

These things are only tested, on some inputs:
- The page finds keywords, strings and comments where the language does.
- It finds the starter's short lines after a student has changed them, and taught code that has other taught code inside it.
- The screens and the notes show what was worked out, and your work is saved.

The proofs don't rule out a crash or a long wait. The rules below give the details, and the known faults are under [Limits](#limits).

## The rules

### Adding homework

- You can paste each submission, or drop files that are named for their students. Each can be up to 60,000 bytes.
- If the first submission is a file, its name sets the language, and you're warned of files that are named for another.
- In a dialog for code, Tab indents, and Ctrl+Enter or ⌘+Enter saves.

### Tokens

- All names are alike, including those of functions, and so are all strings, including C++'s raw ones. An f-string is one string, whatever is in its braces, and `10'000` is one number.
- Comments aren't tokens. In C and C++, a backslash carries a `//` comment on to the next line. A Python docstring is a comment, whether it's below its `def` or `class` or on the same line. Any other string after a colon counts.

**Proved:** you can replace a name of up to 64 characters with another, or add, remove or reword a `#`, `//` or `/* */` comment, in the starter and in any submissions. No passage, score, count of rare tokens, group or student's rare shared code changes. The proof leaves out edits to taught code, a name that touches a quote, a comment that directly follows a slash, a backslash or `${`, and a `//` comment in C or C++ whose last line ends in a backslash.

**Only tested:** docstrings, C++'s raw strings, JavaScript's `#!` line, and names inside strings.

### Scores

- The tokens that count are matched in runs of at least 16, longest first, and each such run is a passage. A run goes straight past code that was set aside, and may pick up a few tokens by chance at each end.
- The score is the share of both students' tokens that count which are matched, rounded down. So marking a passage as taught can also raise a score, if only one of the two had used it.

**Proved:** the score is exactly that, and two students whose tokens that count are the same score 100, if they have at least 16. A pair's passages don't overlap on either side, each is really in both students' work, and together they're no longer than either's. Every run of 16 or more that they share is a passage, or overlaps one that's at least as long. The exception is a run whose first 16 tokens have come up over 128 times more in one file than in the other, as in a table of data.

**Only tested:** that different runs are seldom counted as such repeats, which of two equally long runs wins, and that it doesn't matter who handed in first. The passages agree with a slow, plain search on generated work.

### Starter code and taught code

- A *lesson* is a passage that was taught in class. A token is set aside if it's in a run of 16 that the starter or a lesson also has, or in a whole copy of one that's shorter.
- Each starter line that a student kept is also set aside once, however short it is. The next three sections say how.
- You can mark all of a passage as taught, or some of its lines, and every pair is scored again. The lesson stays as it is until you let it count again or change the language.
- A lesson is also looked for with the starter's tokens left out, and with other taught code running through it, however deep and whichever was taught first. One that has a shorter lesson in it also covers a student who lacks the shorter one, if 16 tokens are left.
- The Taught screen says who used each lesson. A marked passage takes in any earlier one that it runs past, so you may have to let both count again.
- Code that's pasted from class, or was taught under another language, is read as a whole program, or in Python as rows if its lines end in commas.
- A lesson that was saved while the page misread a string, a number or a comment in it is also looked for as its code reads now.

**Proved:** those runs and whole copies aren't compared, even where starter code runs through a lesson, and nor are the tokens that the page takes for a starter line. Every other token is compared, unless it's in a lesson's run that given code interrupts, or in what's left of a lesson without the shorter ones in it. The starter's lines never take more of a student's `if`s, names or commas than the starter has. Marking code as taught sets all of it aside for both students of the pair, the lesson has nothing from before or after it, and it stays as the rule says.

**Checked on every call:** a starter line takes only tokens like its own, and takes none twice. An interrupted run is really a lesson's, and has none of her own tokens in between.

**Only tested:** all of the next three sections, including that no lookalike of hers is taken for a starter line. So are finding a lesson with other taught code running through it or without a shorter one, naming that student on its card, and mending an old lesson. It's also only tested that the marked code is the lines that you chose, that it covers other students who have different starter lines or taught code in it, and that a lesson is as it was if you change the language back.

### Blanks in the starter

Write each blank as `___`, as the starter's dialog says. **A line is filled in if its keywords and punctuation are all there, in order, in its place among the starter's other lines.** Only what she put in counts as hers. She may add code anywhere in the line, so long as its brackets pair up. She may also replace whatever could be a stand-in: a name, a string, a number, `None`, `null`, `true`, `false`, `pass`, `...`, `?`, `[]`, `{}` or a prompt such as `<your code>`. The starter's line breaks matter here, though hers don't. If her work can be read in several ways, the page takes the one that keeps the most of the starter with the fewest gaps.

### Stubs in the starter

**Replacing a stub deletes nothing.** The heading and the closing brace that she kept are set aside, and so is a stub that she left. That holds however many functions there are, however long her answers, and if she deleted an example above or calls below. A stub is a function's whole body, in one of these forms:
- A single `raise`, `throw` or `assert`.
- A stand-in such as `pass` or `...`, or nothing between the braces.
- In C, C++ and JavaScript, where `assert` is only a name, a single call that looks like `assert(0);`, `assert(false);` or `assert(!"to do");`.

Any other body, such as `return 0;` or `print("TODO")`, is an ordinary line that she may fill in or rewrite. So is the body of a callback, or of a function that shares a line with other code. Python's indents aren't read, so an `assert` about a name is a stub only if it's `assert False`, or is followed by a definition or the end of the file.

### Starter code that a student deleted or moved

**A short line is taken for the starter's only along with its neighbors.** One that merely looks like a deleted line is hers. So a line is set aside if any of these holds:
- **Heading.** It's the heading of a function that has a stub, and is whole and in its place.
- **In place.** It's in its place, and the lines around it are mostly there. Between the nearest lines that were found, that means that she lacks only one line, under 16 tokens or at most a third, or has written next to nothing of her own.
- **Touching.** It's whole, and touches the line that was found before or after it, or the start or end of the file. With 16 tokens deleted on both sides, it also has to head a stub or a line of stand-ins, such as `pass`.
- **In a row.** It's one of some lines in a row that come to 16 tokens, wherever she put them, or to 6 if they're all that's missing there. Each gap for her own code takes 2 off.

### Common and rare code

- Each assignment has a setting on the Pairs screen: code is common if at least 4 students have it. It takes a whole number from 3 to 100, when you press Enter or leave the field, so the 10 on the way to 101 is never taken. Anything else is refused, and the last good number holds.
- A student's token is **common** if it's in a run of 16 of her tokens that so many students have, herself included. Only tokens that count are looked at, and a student who repeats a run is still one student.
- A pair's **rare tokens** are its matched tokens that are common for neither of the two. Each pair and each passage gives them, and they're bold wherever they're drawn.
- A student's **rare shared code** is those of her tokens that are rare tokens in at least one of her pairs, whatever its group or verdict, folded or not. A token counts once, however many pairs have it.
- That figure is a number, and a share of her tokens that count, rounded down, as in "18 (48%)". With none, or with no tokens that count, it's "0 (0%)". It's the Submissions table's **Rare shared** column, which sorts by the share as it's shown. It's also under Who to talk to, but isn't on the evidence pages, which are for showing to students.
- The figure isn't saved, and follows just the setting, the submissions, the starter and what's taught. It changes no group.
- No score, passage, verdict, note or discussion list is changed by the setting, that figure or the queue's folding.

**Proved:** the setting takes just those numbers, and changes nothing else in the assignment. Scores and passages are worked out without it. A pair's rare tokens and a student's figure are exactly as above, even in a table of data. Her number is at least the rare tokens of any one of her pairs, at most those of all her pairs added up, and at most her tokens that count.

**Only tested:** each passage's count and which tokens are drawn as rare, which agree with a slow, plain count on generated classes. So are all the rules for showing the figure.

### The queue

- The queue has each pair that has a shared passage, a verdict or a note, even at 0%. A note of nothing but white space doesn't count.
- **Read first** has each pair with 16 or more rare tokens, a score of 80% or more, a note, or the verdict worth discussing. The most rare tokens come first, and ties go by score.
- **The rest** has the others, by score. Being there is no verdict. It's folded whenever an assignment is opened or the page is reloaded, and it isn't shown if it's empty.
- While Read first is empty, The rest is unfolded. It folds again once Read first has a pair, unless you've given a verdict or typed a note meanwhile, since then you're working through it. Folding isn't saved.
- The class map, N, Next to review and the counts of pairs reviewed and left go by the groups that are unfolded. Beside those counts, and where the review ends, the page says how many folded pairs have no verdict. The Pairs tab counts the whole queue.
- Once a pair has been shown, it stays open until you open another or remove one of its students. That holds even if it leaves the queue, as when you empty the note that kept it there. If its row is folded away, The rest's heading says so.

**Proved:** every two submissions make exactly one pair, and each queued pair is in exactly one group. The queue and the groups have the pairs and the order given above. A higher setting never lowers a pair's rare tokens, or takes it out of Read first.

**Only tested:** the order of pairs that tie on both figures, folding, and that the map, N and the counts follow it.

### Verdicts and notes

- A pair's passages are side by side, or on a phone one above the other. You mark the pair as a coincidence, allowed teamwork or worth discussing. The keys are 1, 2 and 3, and N for the next pair. On a layout whose letters aren't Latin, that's the key in N's place.
- A verdict or a note stands until you change it or remove one of its students, even if the score falls to nothing. So a submission that you edit keeps its verdicts, even under another name. A note isn't a verdict, so its pair is still to be reviewed.
- The discussion list has exactly the students who are in a pair that's marked as worth discussing, and the evidence is for just those pairs. No other change, such as a note or a new submission, adds anyone to it.
- The Notes screen prints or downloads that list, with your notes, the evidence and the same figures as the screen. The download puts ⟦ ⟧ around starter code and taught code in the lines that it quotes.

**Proved:** verdicts and notes stand, and the list and the evidence follow the verdicts, as those rules say. The compiler checks that only the verdict's form and its keys can record a verdict.

**Only tested:** that the buttons and keys record the verdict that they name, that it or a note goes to the open pair, and that a note's row is marked and shows it when opened.

### Saving, and two tabs

Each change is saved by itself, so two tabs keep each other's work, or else you're told.
- If both change the very same thing, the later wins. A thing is the title, the language, the starter, the setting, one submission with its name, one lesson, or one pair's verdict or note. So a submission that's edited just after it was removed comes back, without its verdicts and notes.
- If both add a student of the same name, both are kept, and one gets "(2)".
- A verdict or a note can't be kept if the other tab had just removed one of its students, and nothing can if it had just deleted the assignment. Every tab then lists what was lost, with the words of any note, until you press **Got it**.

**Proved:** a saved change has only a verdict that the assignment had, and applying saved changes adds no other.

**Only tested:** that nothing is lost, on generated changes of every kind from two tabs, and in two real tabs that are too busy to hear each other.

## Limits

The page goes by shape and place, and can't know what a student meant or deleted. The likeliest limits come first.

### In any class

- **Shared code doesn't tell who copied from whom, or whether anyone did.** The student who wrote it has it in her figure too, and so do two who were allowed to work together.
- **If as many students as the setting copy only part of their work, it looks like an idiom.** The page doesn't guess. If you suspect a group that large, raise the number.
- Programs that only print are all alike, since all strings are.
- A reload drops code that you haven't yet added or saved, and the warnings, including the list of files that were left out. Nothing then shows that a student is missing.
- A name and code that you haven't yet added follow you into the next assignment's form.
- A file with an ending that the page doesn't know, such as a Jupyter notebook, is read as code, with no warning.
- A passage's "also in" badge can leave out a student who has those lines in another order. The dialog for marking them names everyone.
- In a narrow window, the first click on a verdict is lost if you've typed the setting and not pressed Enter.

### Starter code that counts as hers

These can pair honest students.
- A line with a blank that the page doesn't recognize, such as `***`, `[your code]` or `<o'z kodingiz>`, counts as hers, and two correct answers can then score 100%.
- If she takes a keyword or punctuation out of a line, the whole line may count as hers. So it may if she replaces a number in a line that has more than three.
- A short starter that she repeats for each task is set aside only once.
- A short line counts as hers if she moved it away from its neighbors, and may if she deleted or rewrote many of them and put her own code beside it. Where half of the lines were rewritten, a quarter of what was left counted as hers.
- If she left out a function or changed its heading, and also deleted other lines, a heading or two may count as hers.
- A name of the starter's with her code on both sides may count as hers. So may a bracket of an empty `[]` or `{}` that she filled.
- Beside a line that she removed or rewrote, short lines may count as hers if there are over 64 tokens between the nearest lines that were found. Even with fewer, a few tokens of the lines on either side can count as hers, though that's rare. It happens when a later line's end passes for a filled line's, and the short lines between and after those may then count too.
- Past some 4,000 tokens in both files, a starter whose lines are nearly all alike is lined up in pieces, and a few lines may be missed where they meet. If some 1,500 tokens are unaccounted for in both files, moved code is found only in and around runs of 16.

### Her code that passes for the starter's

These can hide a copy, since starter code wins when it's in doubt.
- **A starter of under 16 tokens, such as `total = 0`, is set aside wherever its shape appears,** so one that's only `___` takes every name in the class. A very short lesson does the same, as when a change of language has made all but one name of it a comment.
- **Her code passes for deleted lines if it has their shape and their order.** Most often that's her first line, when a deleted example began with the same kind of `def`. A short function that closely follows a deleted example can be lost altogether. With 50 lines of Python's library deleted, three in four exact copies of other functions from it lost nothing, and they scored 98% on average and 71% at worst.
- A name that she typed may pass for the `___` that it replaced.
- A `raise` or a `throw` of her own passes for the stub of its function if it has that shape. In C, `false` is a name too, so any call with a name in it can pass for `assert(false);`. A token of hers may also end or begin a run of 16 where a stub's did.
- A line or a function's heading of her own can be taken for the starter's right beside it, if they have the same shape. The real one may then count as hers in its stead, and no more is set aside than it has. If she deleted a function that has a stub, she can lose such a heading of her own.

These figures are for 1,000 made-up exercises of each kind, with one to six functions. The Python ones were cut from its library. In none did more tokens count than she had typed.

| The stubs | Her tokens that were taken for the starter's | The starter's that counted as hers |
|-|-|-|
| `pass` or `assert False` | 0.1% | 0.3% |
| `raise`, with or without a message | up to 1.7% | 0.3% |
| `throw`, in JavaScript or Java | up to 0.8% | none |
| `assert(0);` in C | 2.6% | none |
| `assert(false);` in C | 10% | none |

Deleting an example and some calls added up to 1.2 points to the first figure. Where she put a function of her own before three in ten of the Python ones, the second was 5%. These are averages, and a single short answer can lose much more.

### Taught code that still counts

- If code that you pasted has starter lines in it, its pieces of under 16 tokens may still count for a student who kept different ones, and can together make a passage. Marking the passage avoids that.
- Taught code inside a lesson still breaks it in two if it's too short to be recognized, as one line of a longer lesson is.

### Code that's misread

The page doesn't parse the languages, so here a name or a comment can alter a score.
- A keyword that's used as a name, as in JavaScript's `student.class` or `var let`, is read as a keyword. That can lower a copy's score a long way.
- JavaScript that's pasted with a chat's code fence is one string, with no warning.
- JSX text, or a regular expression where a division could be, such as after `)`, can be misread. So can one after an operator such as `+`. A `/*` or a backtick in one hides the code that follows.
- A docstring counts as a token if it's in brackets, on the line of a `def` that has a `lambda` for its return type, or between a bracket that was never closed and the next keyword such as `def` or `return`. A `;` after one counts too.
- Text inside `#if 0` counts as code.
- An f-string that lacks both a `}` and its last quote takes in the next line, if that could be more of its expression, as an `if` or a `for` could. One in triple quotes that lacks a `}` can take in much more. In the braces, a line that begins with `async for` is taken for a new statement.
- A C++ raw string that's never closed runs to the end of the file. One that lacks its brackets, as in `R"a";`, takes in whatever touches its end, even a comment's mark.
- In C and C++, a backslash at the end of a line doesn't join the two halves of a word, a `//`, a `/*` or a `*/`.
- U+2028 doesn't end a `//` comment in JavaScript, so one comment hides a file that has only those for line breaks.

### Large data, saving and earlier versions

- Homework with a large grid of 0s and 1s of the students' own can freeze the page for minutes, and again at each reload.
- A lesson that's a large table of data takes several seconds to find, if other lessons are a few rows of it.
- A failed save is reported only once, though the page asks before it's closed.
- A tab that was opened with an earlier version of the page doesn't see changes that are saved today's way, so reload it.
- Some of a lesson that an earlier version misread may count until it's marked again, if it begins or ends partway through a string, a number or a comment, or has starter lines in it. Rows of a Python list or dictionary that an early version saved as a lesson count until they're taught again.

## The code

    stet prove --thorough             # proves the claims
    stet test --thorough --scripts    # runs the tests, some of them in Chromium
    stet release                      # writes the site to site/dist

In site/src, the first three folders have the rules and their claims, with no vars or views.

| | |
|-|-|
| reading/ | Turns code into tokens. disguises.stet has the proofs about names and comments. |
| comparing/ | Sets given code aside, and matches two works. origins.stet says where each token came from, nesting.stet finds lessons inside one another, and tiling.stet finds the passages. |
| review/ | The assignment, its scores, aligned passages, lessons and notes. census.stet counts who has each run, rarity.stet finds the rare tokens, shares.stet counts them for each student, and groups.stet splits the queue. old_lessons.stet mends lessons that an earlier version saved. analysis_proofs.stet, groups_proofs.stet and shares_proofs.stet prove that a disguise moves no score, pair or figure. |
| shelf.stet | Saves the assignments, and each change that review/changes.stet finds in one. |
| desk.stet | The page's state. |
| screens/ | The views, with their styles and page tests. |
| sample/ | The made-up class. |

Most of comparing/ finds the starter's lines. Begin with starter_lines.stet, which has the passes in their order.
- starter.stet and slots.stet read the starter. stubs.stet finds its stubs, and shares their passes with headings.stet.
- rooms.stet says where to look, lining_up.stet searches there, and seams.stet cuts a long search.
- evidence.stet says what to believe, and placing.stet checks each place.

A file's tests are beside it. Besides those, comparing/blanks.tests has filled lines, and review/blank_scores.tests and review/stub_scores.tests follow exercises to the queue. Shared helpers are in exercises.tests, helpers.tests and steps.tests.

The scripts in test/ drive the built site in Chromium, for what a page test can't do: paste text along with a picture, send keys from other layouts, time a starter that's full of data or of stubs, have two tabs save at once, and search the browser's storage for a student who was removed.

The page uses Stet's look, icons, tabs, dialogs, toasts, tooltips, shortcuts, range slider, uploads, data table and code view. It leaves out three that might seem to fit:
- **diff_view** aligns equal lines of text, and renamed code has none.
- **code_view** isn't used for the evidence, since it marks only one range of whole lines, and can't keep two files level.
- **panes** would give the queue a divider, but the queue needs only one width, and has to move above the pair on a phone.
