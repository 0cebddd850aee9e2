# Reviews

Bugs 1, 3, 6, 7 and 8 have since been fixed, and so has the C comment that a backslash carries on. README.md gives the other findings as limits, along with what's left of bug 6.

## 2027-01-08, of commit 8e245d2

I drove the built page in Chromium, and found five bugs. The program is unchanged.

These held:
- On 40 random classes, half with a lesson, every score, rare count and student's figure agreed with a separate, slow count.
- Forty real Python modules each scored 100% against a copy with new names and comments, with a starter.
- Files with a BOM, CR or CRLF, odd or repeated names, no code, other encodings, and 60,000 or 60,001 bytes were taken or refused rightly.
- So did the keys behind a dialog, double clicks, a reload, the download, printing in dark mode, and the table on a phone.

### Bugs, worst first

**1. Two students who have nothing but taught code score 100%, when one lesson sits inside another.** In Python, with no starter, A and B each hand in this:

    def mean(marks):
        total = 0
        for m in marks:
            if m < 0 or m > 100:
                raise ValueError('bad mark')
            total += m
        return total / len(marks)

Under Taught, paste the function without lines 4 and 5. Then paste those two lines as a second lesson.
- Right: no pair, since SPEC.md says that taught passages contribute nothing, and every line here was taught.
- Seen: A & B are in Read first at 100%, and each has Rare shared 25 (100%). The 25 tokens that are drawn as rare are the first lesson, token for token, and its card doesn't name A or B.
- Marking fails the other way round. Add C and D, who lack lines 4 and 5, and teach only those two lines. All six pairs share the same 25 tokens. Mark that passage as taught on A & B, and C & D stay at 100%.

**2. After a change of language, a lesson can set aside every name in the class, and hide a copy.** Leave the language at Python, as it starts, and paste these as A and B:

    // Homework 3: read the marks, and print their sum and their average, one on each line.
    console.log(sum / marks.length, best - worst, name, group, year);

    // Homework 3: read the marks, and print their sum and their average, one on each line.
    let n = 0;
    while (n < 10) { n = n + 2; }

Mark their one passage as taught, as the dialog offers it. Change the language to JavaScript, and paste as C `console.log(s / m.length, hi - lo, who, g, y);`.
- Right: A & C at 100%, as they are without the lesson. The lesson is a comment and the word `console`, which the page refuses as "too little code to recognize" if it's pasted now.
- Seen: the queue is empty, with no warning. Every name in every submission counts as taught, which is 10 of A's 21 tokens.

**3. A verdict or a submission is lost, with no warning, if a second tab saves while the first is scoring.** Open a class of forty 58 kB Python files in two tabs. Add a submission in one, and a second later press Worth discussing in the other.
- Right: both are kept, or she's told that one wasn't.
- Seen: the verdict is gone from both tabs, and after a reload. With 23 files and a gap of half a second, the verdict was kept and the new submission was gone.
- The gap can be as long as the scoring takes. At two seconds, the forty files kept both. With 25 of bug 5's 50 by 50 mazes, a verdict that was given six seconds later was lost.

**4. A comment alters a score after a JavaScript regular expression that follows `+`.** A hands in this, and B adds `// it's 0 to 3, one for each kind of character` to the end of line 2:

    function strength(p) {
      const kinds = /[a-z]/.test(p) + /[0-9]/.test(p) + /[!?']/.test(p);
      if (p.length < 8) { return 0; }
      for (let i = 1; i < p.length; i++) { if (p[i] === p[i - 1]) { return 1; } }
      return kinds * 2;
    }

- Right: 100%, by SPEC.md. README.md excepts only a regular expression "where a division could be", and none can follow this `+`.
- Seen: 94%, with 93 tokens for A and 104 for B. If the last pattern is ``/[`!@#$%]/``, A has only 32 tokens, and nothing below it is compared.

**5. Homework with a grid of 0s and 1s freezes the page for minutes.** Twenty students each hand in `maze = [[0, 0, 1, …], …]`, 100 by 100, with a random tenth of the cells set to 1. Each file is 31 kB.
- Right: seconds. Forty 58 kB files of ordinary code took 1.3 s to add.
- Seen: 131 s to add them, and 145 s to reload. A reload opens the same assignment, so she can't get to her others meanwhile.
- Forty mazes of 50 by 50, at 8 kB each, took 30 s, and 31 s again to add one more student with one line.

### For the owner to decide

README.md names all but the last of these. I tried each, and each could hurt.

A copy can be hidden:
- **A very short starter is set aside wherever its shape appears.** A starter of a comment and `___`, which is how its dialog says to write a blank, takes every name in the class. Two identical 18-token answers went from 100% to no pair.
- **A keyword that's used as a name.** A JavaScript loop that uses `s.class` four times, and its copy with `s.group`, gave "No lookalikes".
- **A misread `/*` or raw string.** `if (ok) /[/*]/.test(s);` in JavaScript, or `R"(x";` in C++, above a copied line left no pair.
- **Two kinds of comment count as code.** A C `//` comment that's continued by a backslash took a copy to 63%. A `"""old"""` inside a Python list left a short copy with no pair.
- **A group as large as the setting.** Four students who share 34 of their 53 tokens are folded into The rest, and each has Rare shared 0 (0%).

Honest students can be paired:
- **Blanks in another style.** With `***` for blanks, two right answers scored 100%, and none of the starter was set aside.
- **Starter lines that were rewritten.** Two students who rewrote three lines of a five-line starter in the same way scored 100%, with what they kept of those lines counted as theirs.
- **Pasted class code that has a starter line in it.** Two students who had only that code, without the line, scored 100%. The short pieces that README.md says may count joined up into a passage.

And also:
- **A reload drops the list of files that were left out,** and any code that's pasted but not yet added, without asking. Nothing then shows that a student is missing.
- **A file with an ending that the page doesn't know is read as code, with no warning.** Two unrelated four-line Jupyter notebooks (`.ipynb`) scored 100%.

## 2027-01-08, a second review, of commit f454ee6

I drove the built page in Chromium, where the first review hadn't looked, and found six more bugs. They're numbered on from its five, which I didn't try again. The program is unchanged.

These held:
- Some 450 classes of garbled code, in all five languages, raised no error. I opened their evidence and notes, marked a passage as taught, and changed the language.
- Assignments that were saved by commits 52ff0a4 and f1246db opened with their scores, verdicts, notes and lessons.
- A class of 200, with 19,900 pairs, took 3 s to show and 1.3 s for a verdict. Thirty students with a 53 kB starter of ordinary code took 4 s to add.
- A 50 kB copy on one line, 60,000 brackets, 30,000 lines and a paste of megabytes each took under 7 s a screen.
- The keys still worked after the row or button that had the focus was gone.

### Bugs, worst first

**6. A word-for-word copy isn't found, if the copier deletes starter code that the author kept.** In Python, this is the starter:

    # An example. Delete it if you like.
    def count_words(lines):
        count = 0
        for line in lines:
            words = line.split()
            count += len(words)
        return count

A hands in the starter and then this function. B hands in the function alone.

    def mean_mark(rows):
        total = 0
        seen = []
        for row in rows:
            if row not in seen:
                cells = row.split()
                total += int(cells[1])
                seen.append(row)
        return total / len(seen)

- Right: A & B in Read first. They differ only in starter code, which SPEC.md says contributes nothing, and they score 100% if both keep the example or both delete it.
- Seen: "No lookalikes. No two students share a run of 16 tokens in their own code." B has 36 of her 54 tokens set aside as the starter's, though she has none of the starter.
- It isn't just this example. I made starters and exact copies from unrelated functions of Python's library, ten times at each size. With some 20 lines of starter deleted, the copies scored 48% to 93%. With 50 lines it was 16% to 86%. With 150 lines it was 55% at best, and two made no pair.
- README.md does say that her code can be taken for a starter line that she removed. But its only figure is "up to 5%", for replaced stubs, and here it took up to half of her tokens. I count it as a bug, since no owner would want a copy hidden so easily.

**7. A starter with a list of data freezes the page for minutes, once students replace its stub.** The starter is `marks = [`, then 5,000 random marks from 2 to 5, one to a line as `json.dumps(…, indent=4)` writes them, then `]`, `def mean(marks):` and `raise NotImplementedError`. It's 35 kB. Twenty-five students each replace the last line with `return sum(marks) / len(marks)`.
- Right: seconds. With `pass` for the stub, the same files took 1.6 s to add.
- Seen: 128 s to add them, and 102 s to reload.
- Thirty students with 900 records such as `{"name": "Student 7", "mark": 85}`, written out in the same way, took 49 s, against 2 s with `pass`.
- Unlike bug 5, all the data is the starter's, and each student has under 20 tokens to compare.

**8. A comment alters a score after a nested f-string in Python, or a digit separator in C.** A hands in this, which Python has allowed since 3.12. B adds `# o'rtacha baho` to the end of line 3.

    def show(marks):
        best = max(marks)
        print(f'Marks: {', '.join(f'{m:.1f}' for m in marks)}')
        return best - min(marks)

In C, A hands in this, which is C23. B adds `// o'n ming, yoki ko'proq` to the end of line 2.

    int main(void) {
      long limit = 10'000, sum = 0;
      for (int i = 0; i < limit; i++) { sum += i * i; }
      return 0;
    }

- Right: 100% each, by SPEC.md. README.md's limits name neither, and Uzbek comments are full of apostrophes.
- Seen: 73% in Python, and 69% in C. The same C files score 100% as C++.

**9. One comment hides a whole JavaScript file whose lines end in U+2028.** JavaScript takes that character for a line break. A hands in any program, such as a six-line `mean`. B hands in the same with `// mine` as its first line, and U+2028 for every line break. Node runs B's file rightly.
- Right: 100%, as it is without the comment.
- Seen: "No lookalikes". B has 0 tokens, and A has 47.

**10. The first click on a verdict is lost, after typing the setting in a narrow window.** Open the sample class at 1024 pixels wide, or on a phone at 390. Type 5 in the setting, and without pressing Enter, click or tap the middle of Worth discussing.
- Right: the setting is 5, since she left the field, and the pair is marked.
- Seen: the setting is 5, the buttons jump up under the pointer, and there's no verdict. It works at 1200 pixels and wider.

**11. A passage's "also in" badge leaves out a student who has those lines.** LOOP and OWN are as in TICKET.md, with all 1s in OWN. A and B hand in LOOP and then OWN, C hands in OWN and then LOOP, and D and E hand in LOOP. Open A & B.
- Right: "A's lines 1–4: also in 3 other submissions", which are C, D and E. The dialog for those same lines names all five students.
- Seen: "also in 2 other submissions", with "D and E" as its tip.

### For the owner to decide

The first two follow from README.md's rules, and it names none of the others.

Honest students can be paired:
- **A short starter that's repeated for each task is set aside only once.** The starter was `import sys`, `n = int(input())`, a gap and `print(answer)`. Two students who used it for three tasks, with no answer in common, were in Read first at 32%.
- **Programs that only print are all alike.** Four `print` lines that draw a cat scored 100% against four that give a greeting.
- **Python rows that commit 52ff0a4 saved as a lesson still count.** Two students who had only a five-row dictionary from class scored 100%, in that version and in this one.

A copy can be hidden:
- **JavaScript that's pasted with a chat's code fence is one string.** A copy between ` ```js ` and ` ``` ` had 3 tokens and no pair, with no warning.
- **Text in `#if 0` counts as code.** One sentence there took a C copy to 55%.

And also:
- **A failed save is reported only once.** With the disk full, I dismissed the notice, and the next verdict brought no new one. The page does ask before it's closed, and both verdicts were saved at the next change once there was room.
- **A name and code that weren't yet added follow her into the next assignment's form,** where one click would add them to the wrong class.
