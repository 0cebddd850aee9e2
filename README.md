# Lookalike Homework Pairs

A page for a programming teacher who wants to know which students need a conversation about copying. It compares homework in Python, JavaScript, Java, C or C++, and shows what each pair shares once names, spacing, comments, starter code and class material are set aside. There's no server, and everything is saved in the browser.

It's written in Stet, whose pages are experimental. It has been tried only in Chromium.

    stet run --watch                  # serves it, with Node 22.15 or later
    stet prove --thorough             # proves the claims
    stet test --thorough --scripts    # runs the tests, some of them in Chromium
    stet release                      # writes the site to site/dist

## Using it

**Try a sample class** is the quickest tour. Seven of its students have the same sort, so 19 of its 22 pairs are folded away. Press **Taught in class** on the first passage, accept the lines that it suggests, and 22 pairs become 3.

1. **Homework.** Choose the language, and add the starter code. Paste each submission, or drop files that are named for their students. Each can be up to 60 kB. If the first submission is a file, its name sets the language, and you're warned of files that are named for another. Warnings, and code that you haven't yet added or saved, don't outlast a reload. In a dialog for code, Tab indents, and Ctrl+Enter or ⌘+Enter saves. The table says how much of each student's work is rare code that she shares.
2. **Pairs.** Those who share code that few others have come first. Read the shared passages side by side, or on a phone one above the other, and mark the pair as a coincidence, allowed teamwork or worth discussing. The keys are 1, 2 and 3, and N for the next pair. On a layout whose letters aren't Latin, that's the key in N's place. If a passage came from class, mark all of it or some of its lines as taught, and every pair is scored again.
3. **Taught.** See who used each passage, paste more code from class, or let a passage count again. A marked passage takes in any earlier one that it runs past, so you may have to let both count.
4. **Notes.** Print or download who to talk to, with each one's rare shared code, your notes and the evidence. The download puts ⟦ ⟧ around starter code and taught code in the lines that it quotes. Anyone who can open this browser profile can read them too, so delete the assignment if the computer is shared.

### In two tabs

Each change is saved by itself, so two tabs keep each other's work.
- If both change the very same thing, the later wins. A thing is the title, the language, the starter, the setting, one submission with its name, one lesson, or one pair's verdict or note. So a submission that's edited just after it was removed comes back, without its verdicts and notes.
- If both add a student of the same name, both are kept, and one gets "(2)".
- A verdict or a note can't be kept if the other tab had just removed one of its students, and nothing can if it had just deleted the assignment. Every tab then lists what was lost, with the words of any note, until you press **Got it**.
- A tab that was opened with an earlier version of the page doesn't see changes that are saved this way, so reload it.

## How it scores

- A token is a word, a number, a string or a punctuation mark. All names are alike, including those of functions, and so are all strings, including C++'s raw ones. An f-string is one string, whatever is in its braces, and `10'000` is one number. In C and C++, a backslash carries a `//` comment on to the next line. A Python docstring is a comment, whether it's below its `def` or `class` or on the same line. Any other string after a colon counts.
- A token is set aside if it's in a run of 16 that the starter code or a taught passage also has, or in a whole copy of one that's shorter. Taught code is also looked for with the starter's tokens left out, and with other taught code running through it, however deep and whichever was taught first. A lesson that has a shorter one in it also covers a student who lacks the shorter one, if 16 tokens are left. Each starter line that a student kept is also set aside once, however short it is, and so is what she kept of a line that she filled in.
- What's left is matched in runs of at least 16 tokens, longest first. A run goes straight past code that was set aside, and may pick up a few tokens by chance at each end.
- The score is the share of both students' remaining tokens that are matched, rounded down. So marking a passage as taught can also raise a score, if only one of the two had used it.
- A verdict stands until the teacher changes it or removes a student, even if the score falls to nothing.
- The queue has each pair that has a shared passage, a verdict or a note, even at 0%. A note of nothing but white space doesn't count. A note isn't a verdict, so its pair is still to be reviewed. If she empties the note that kept a pair there, the pair leaves the queue but stays open.

### Common and rare code

- Each assignment has a setting on the Pairs screen: code is common if at least 4 students have it. It takes a whole number from 3 to 100, when you press Enter or leave the field, so the 10 on the way to 101 is never taken. Anything else is refused, and the last good number holds.
- A student's token is **common** if it's in a run of 16 of her tokens that so many students have, herself included. Only tokens that count are looked at, and a student who repeats a run is still one student.
- A pair's **rare tokens** are its matched tokens that are common for neither of the two. Each pair and each passage gives them, on the screen, on paper and in the download. Rare code is bold wherever it's drawn.
- **If as many students as the setting copy only part of their work, it looks like an idiom.** The page doesn't guess. If you suspect a group that large, raise the number.

### The queue's two groups

- **Read first** has each pair with 16 or more rare tokens, a score of 80% or more, a note that isn't blank, or the verdict worth discussing. The most rare tokens come first, and ties go by score.
- **The rest** has the others, by score. Being there is no verdict. It's folded whenever an assignment is opened or the page is reloaded, and it isn't shown if it's empty.
- While Read first is empty, The rest is unfolded. It folds again once Read first has a pair, unless you've given a verdict or typed a note meanwhile, since then you're working through it.
- The class map, N, Next to review and the counts of pairs reviewed and left go by the groups that are unfolded. Beside those counts, and where the review ends, the page says how many folded pairs have no verdict. The Pairs tab counts the whole queue.
- Once a pair has been shown, it stays open until you open another or remove one of its students. If its row is folded away, The rest's heading says so.

### Each student's rare shared code

- A student's **rare shared code** is those of her tokens that are rare tokens in at least one of her pairs. Every pair goes into it, whatever its group or verdict, folded or not.
- A token counts once, however many of her pairs have it. So the figure can be less than her pairs' rare tokens added up, and it's never more than her tokens that count.
- It's given as a number, and as a share of her tokens that count, rounded down, as in "18 (48%)". With none, or with no tokens that count, it's "0 (0%)".
- It's the Submissions table's **Rare shared** column, which sorts by the share as it's shown. It's also under Who to talk to, on the screen, on paper and in the download. It isn't on the evidence pages, which are for showing to students.
- It follows the setting, the submissions, the starter and what's taught. It changes no score, group, verdict or note, and puts nobody on the discussion list.
- **It doesn't tell who copied from whom, or whether anyone did.** The student who wrote the code has it in her figure too, and so do two who were allowed to work together.

### Limits in reading code

The page doesn't parse the languages, so in these cases a name or a comment can alter a score:
- A keyword that's used as a name, as in JavaScript's `student.class` or `var let`, is read as a keyword. That can lower a copy's score a long way.
- JSX text, or a regular expression where a division could be, such as after `)`, can be misread. So can one after an operator such as `+`. A `/*` or a backtick in one hides the code that follows.
- U+2028 doesn't end a `//` comment in JavaScript, so one comment hides a file that has only those for line breaks.
- JavaScript that's pasted with a chat's code fence is one string, with no warning.
- Text inside `#if 0` counts as code.
- A C++ raw string that's never closed runs to the end of the file. One that lacks its brackets, as in `R"a";`, takes in whatever touches its end, even a comment's mark.
- An f-string that lacks both a `}` and its last quote takes in the next line, if that could be more of its expression, as an `if` or a `for` could. One in triple quotes that lacks a `}` can take in much more. In the braces, a line that begins with `async for` is taken for a new statement.
- In C and C++, a backslash at the end of a line doesn't join the two halves of a word, a `//`, a `/*` or a `*/`.
- A docstring counts as a token if it's in brackets, on the line of a `def` that has a `lambda` for its return type, or between a bracket that was never closed and the next keyword such as `def` or `return`. A `;` after one counts too.

### Blanks in the starter

Write each blank as `___`, as the starter's dialog says. A line with a blank that the page doesn't recognize, such as `***`, `[your code]` or `<o'z kodingiz>`, counts as the student's, and two correct answers can then score 100%.

**A line is filled in if its keywords and punctuation are all there, in order, in its place among the starter's other lines.** Only what she put in counts as hers. She may add code anywhere in the line, so long as its brackets pair up, and may replace whatever could be a stand-in: a name, a string, a number, `None`, `null`, `true`, `false`, `pass`, `...`, `?`, `[]`, `{}` or a prompt such as `<your code>`. If her work can be read in several ways, the page takes the one that keeps the most of the starter with the fewest gaps.

The limit is that the page goes by shape and place, and can't know what she meant:
- Starter code wins when it's in doubt. Stubs in the starter has the figures. A starter of under 16 tokens, such as `total = 0`, is set aside wherever its shape appears.
- If she takes a keyword or punctuation out of a line, the whole line may count as hers. So it may if she replaces a number in a line that has more than three. The starter's line breaks matter here, though hers don't.
- Code of her own can be taken for a starter line that's right beside it, if it has that line's shape. The real line may then count as hers. No more is set aside than the line has.
- A name that she typed may pass for the `___` that it replaced, and a name of the starter's with her code on both sides may count as hers. So may a bracket of an empty `[]` or `{}` that she filled.
- Past some 4,000 tokens in both files, a starter whose lines are nearly all alike is lined up in pieces, and a few lines may be missed where they meet.

### Stubs in the starter

**Replacing a stub deletes nothing, and the heading that she kept is set aside.** That holds however many functions there are and however long her answers, and if she deleted an example above them or calls below. So is the function's closing brace, and a stub that she left.

The page knows a stub by its form. It's a function's whole body, and is one of these:
- A single `raise`, `throw` or `assert`.
- A stand-in such as `pass` or `...`, or nothing between the braces.
- In C, C++ and JavaScript, where `assert` is only a name, a single call that looks like `assert(0);`, `assert(false);` or `assert(!"to do");`.

Any other body, such as `return 0;` or `print("TODO")`, is an ordinary line that she may fill in or rewrite. So is the body of a callback, or of a function that shares a line with other code. Python's indents aren't read, so an `assert` about a name is a stub only if it's `assert False`, or is followed by a definition or the end of the file.

The limits are these:
- A `raise` or a `throw` of her own passes for the stub of its function if it has that shape. In C, `false` is a name too, so any call with a name in it can pass for `assert(false);`. A token of hers may also end or begin a run of 16 where a stub's did.
- A function of her own can be taken for the stub's beside it, if their headings have the same shape. The real heading then counts as hers in its stead. If she deleted a function that has a stub, she can lose such a heading of her own.
- If she left out a function or changed its heading, and also deleted other lines, a heading or two may count as hers.

These figures are for 1,000 made-up exercises of each kind, with one to six functions. The Python ones were cut from its library. In none did more tokens count than she had typed.

| The stubs | Her tokens that were taken for the starter's | The starter's that counted as hers |
|-|-|-|
| `pass` or `assert False` | 0.1% | 0.3% |
| `raise`, with or without a message | up to 1.7% | 0.3% |
| `throw`, in JavaScript or Java | up to 0.8% | none |
| `assert(0);` in C | 2.6% | none |
| `assert(false);` in C | 10% | none |

Deleting an example and some calls added up to 1.2 points to the first figure. Where she put a function of her own before three in ten of the Python ones, the second was 5%. These are averages, and a single short answer can lose much more.

### Starter code that a student deleted or moved

**A short line is taken for the starter's only along with its neighbors.** One that merely looks like a deleted line is hers. So a line is set aside if any of these holds:
- **Heading.** It's the heading of a function that has a stub, and is whole and in its place.
- **In place.** It's in its place, and the lines around it are mostly there. Between the nearest lines that were found, that means that she lacks only one line, under 16 tokens or at most a third, or has written next to nothing of her own.
- **Touching.** It's whole, and touches the line that was found before or after it, or the start or end of the file. With 16 tokens deleted on both sides, it also has to head a stub such as `pass`.
- **In a row.** It's one of some lines in a row that come to 16 tokens, wherever she put them, or to 6 if they're all that's missing there. Each gap for her own code takes 2 off.

The page can't know what she deleted, so the rule errs both ways:
- **Her code still passes for deleted lines if it has their shape and their order.** Most often that's her first line, when a deleted example began with the same kind of `def`. A short function that closely follows a deleted example can be lost altogether. With 50 lines of Python's library deleted, three in four exact copies of other functions from it lost nothing, and they scored 98% on average and 71% at worst.
- **A short line counts as hers if she moved it away from its neighbors,** and may if she deleted or rewrote many of them and put her own code beside it. Where half of the lines were rewritten, a quarter of what was left counted as hers.
- Beside a line that she removed or rewrote, a short filled line may count as hers if there are over 64 tokens between the nearest lines that were found. Even with fewer, a few tokens of the lines on either side can count as hers, though that's rare.
- If some 1,500 tokens are unaccounted for in both files, moved code is found only in and around runs of 16.

### Other limits

REVIEWS.md has an example of most of these.

A copy can be hidden:
- A very short starter is set aside wherever its shape appears, so one that's only `___` takes every name in the class.
- So does a lesson that a change of language has shrunk to one name, as when the rest of it becomes a comment.

Honest students can be paired:
- A short starter that a student repeats for each task is set aside only once.
- Programs that only print are all alike, since all strings are.
- A file with an ending that the page doesn't know, such as a Jupyter notebook, is read as code, with no warning.
- Rows of a Python list or dictionary that an early version saved as a lesson still count, until they're taught again.

And also:
- Homework with a large grid of 0s and 1s of the students' own can freeze the page for minutes, and again at each reload.
- A lesson that's a large table of data takes several seconds to find, if other lessons are a few rows of it.
- In a narrow window, the first click on a verdict is lost if you've typed the setting and not pressed Enter.
- A passage's "also in" badge can leave out a student who has those lines in another order. The dialog for marking them names everyone.
- A reload drops the list of files that were left out, and then nothing shows that a student is missing.
- A failed save is reported only once, though the page asks before it's closed.
- A name and code that you haven't yet added follow you into the next assignment's form.

## Its rules

The proofs are about the answers that the page works out. They don't rule out a crash or a long wait. What the screens show is only tested, and so is saving. The known faults are among the limits above.

**Renaming variables or changing comments never alters a score.**
- Proved: you can replace a name of up to 64 characters with another, or add, remove or reword a `#`, `//` or `/* */` comment, in the starter and in any submissions. No passage, score, count of rare tokens, group or student's rare shared code changes.
- The proof leaves out edits to taught code, a name that touches a quote, a comment that directly follows a slash, a backslash or `${`, and a `//` comment in C or C++ whose last line ends in a backslash, since that takes in the code below.
- Only tested: that the page finds keywords, strings and comments where the language does. So are docstrings, C++'s raw strings, JavaScript's `#!` line, and names inside strings.
- The page does misread some code. See Limits in reading code.

**Starter code and taught passages contribute nothing.**
- Proved: wherever a student's file has 16 tokens in a row from the starter or from a lesson, or the whole of a shorter one, those tokens aren't compared. A lesson is also found if starter code runs through it.
- Only tested: that a lesson is found with other taught code running through it, or without a shorter lesson that it had in it, and that its card then names the student. Code inside it that's too short to be recognized, such as one line of a longer lesson, still breaks it in two.
- Proved: tokens that the page takes for a starter line aren't compared.
- Only tested: that it finds the starter's lines, in the right places, when she fills in, removes, rewrites or moves some. So is knowing a stub, and finding the headings of those that she replaced.
- Proved: marking code as taught sets all of it aside for both students of the pair, and the lesson has nothing from before or after it. The lesson stays as it is until you let it count again or change the language.
- Only tested: that the marked code is the lines that you chose, that it covers other students who have different starter lines or taught code in it, and that a lesson is as it was if you change the language back.
- Code that's pasted from class, or was taught under another language, is read as a whole program, or in Python as rows if its lines end in commas. If pasted code has starter lines in it, its pieces of under 16 tokens may still count for a student who kept different ones, and can together make a passage. Marking the passage avoids that.
- Only tested: a lesson that was saved while the page misread a string, a number or a comment in it is also looked for as its code reads now. If it begins or ends partway through one of those, or has starter lines in it, some of it may count until it's marked again.

**A student's own code is kept.**
- Proved: a token is compared unless it's in a run or a whole copy from the starter or a lesson, or is taken for a starter line. A lesson's run may be interrupted by given code. What's left of a lesson without the shorter ones in it counts as a lesson too, and working that out is only tested. The starter's lines never take more of her `if`s, names or commas than the starter has.
- Runs and copies have no such limit, and go by shape. So a very short starter or lesson can take much of her own code, and one that's a single name takes all her names.
- Checked on every call: a starter line takes only tokens like its own, and takes none twice. An interrupted run is really a lesson's, and has none of her own tokens in between.
- Only tested: that what she loses to the starter's lines is really theirs, and not a lookalike of her own. The limits are under Blanks in the starter, Stubs in the starter, and Starter code that a student deleted or moved.

**No token is counted twice in a match.**
- Proved: a pair's passages don't overlap on either side, each is really in both students' work, and together they're no longer than either's.
- Proved: the score is exactly the matched share, rounded down. Two students whose tokens that count are all the same score 100, if they have at least 16.
- Proved: every run of 16 or more that two students share is a passage, or overlaps one that's at least as long. The exception is a run whose first 16 tokens have come up over 128 times more in one file than in the other, as in a table of data. It's only tested that different runs are seldom counted as such repeats.
- Only tested: which of two equally long runs wins, and that it doesn't matter who handed in first. The passages agree with a slow, plain search on generated work.

**Every queued pair is in exactly one group, and raising the setting hides nothing.**
- Proved: every two submissions make exactly one pair, and the queue has each pair that has a passage, a verdict or a note.
- Proved: a pair's rare tokens are counted exactly as Common and rare code says, even in a table of data.
- Proved: the two groups together are the queue, with no pair lost or repeated, and Read first has just the pairs that its rule names. It's in order of rare tokens and then of score, and The rest is in order of score.
- Proved: a higher setting never lowers a pair's rare tokens, or takes it out of Read first.
- Only tested: the order of pairs that tie on both figures, each passage's count, and which tokens are drawn as rare. The last two agree with a slow, plain count on generated classes.

**A student's rare shared code counts each of her tokens once, over all her pairs.**
- Proved: the number is how many of her tokens are rare in at least one of her pairs. The share is that out of her tokens that count, rounded down, or 0 if she has none.
- Proved: the number is at least the rare tokens of any one of her pairs. It's at most those of all her pairs added up, and at most her tokens that count.
- The figure is worked out without the verdicts, notes or groups, and isn't saved. It's only tested that showing it changes no score and puts nobody on the discussion list.
- Only tested: the column and its order, the lines in the notes, that the evidence has none, and that they follow each change.

**The setting and the folding never change a score, a passage, a verdict, a note or the discussion list.**
- Proved: the setting takes just the whole numbers from 3 to 100, and changing it leaves all the rest of the assignment as it was. Scores and passages are worked out without it.
- Only tested: folding, which isn't saved, and that the map, N and the counts follow it.

**Only the teacher's verdict puts a student on the discussion list.**
- Proved: the list has exactly the students who are in a pair marked as worth discussing, and the notes' evidence is for just those pairs. No other change, such as a note or a new submission, adds anyone to it.
- Proved: a verdict stands until it's changed or one of its students is removed. So if you edit a submission, it keeps its verdicts, even under another name.
- Checked by the compiler: only the verdict's form and its keys can record a verdict.
- Proved: a saved change has only a verdict that the assignment had, and applying saved changes adds no other. That no verdict or note is lost on the way is only tested.
- Only tested: that the buttons and keys record the verdict that they name, on the pair that's open.

**The teacher can get to every note, so long as both its students are in the class.**
- Proved: a note stands until it's changed or one of its students is removed, and the queue has the pair of every note that isn't blank.
- Only tested: that a note is filed under the pair that's open, that its row is marked, and that opening the row shows it.

**No change is lost to another tab without the teacher being told, unless that tab later changed the same thing.**
- Only tested: on generated changes of every kind from two tabs, and in two real tabs that are too busy to hear each other.

## The code

In site/src, the first three folders have the rules and their claims, with no vars or views.

| | |
|-|-|
| reading/ | Turns code into tokens. disguises.stet has the proofs about names and comments. |
| comparing/ | Sets given code aside, and matches two works. lining_up.stet lines a submission up with the starter, evidence.stet says which of those lines to believe, and placing.stet checks their places. stubs.stet finds the functions that have stubs, and headings.stet says where hers can be. nesting.stet finds lessons inside one another. |
| review/ | The assignment, its scores, aligned passages, lessons and notes. census.stet counts who has each run, rarity.stet finds the rare tokens, shares.stet counts them for each student, and groups.stet splits the queue. analysis_proofs.stet proves that a disguise moves no score, groups_proofs.stet that it moves no pair, and shares_proofs.stet that it moves no student's figure. |
| shelf.stet | Saves the assignments, and each change that review/changes.stet finds in one. |
| desk.stet | The page's state. |
| screens/ | The views, with their styles and page tests. |
| sample/ | The made-up class. |

The scripts in test/ drive the built site in Chromium, for what a page test can't do: paste text along with a picture, send keys from other layouts, time a starter that's full of data or of stubs, and have two tabs save at once.

It uses Stet's look, icons, tabs, dialogs, toasts, tooltips, shortcuts, range slider, uploads, data table and code view. It leaves out three that might seem to fit:
- **diff_view** aligns equal lines of text, and renamed code has none.
- **code_view** isn't used for the evidence, since it marks only one range of whole lines, and can't keep two files level.
- **panes** would give the queue a divider, but the queue needs only one width, and has to move above the pair on a phone.
