# Reviews

## 2027-01-08, of commit 8e245d2

I drove the built page in Chromium, and found five bugs. The program is unchanged.

These held:
- On 40 random classes, half with a lesson, every score, rare count and student's figure agreed with a separate, slow count.
- Forty real Python modules each scored 100% against a copy with new names and comments, with a starter.
- Files with a BOM, CR or CRLF, odd or repeated names, no code, other encodings, and 60,000 or 60,001 bytes were taken or refused rightly.
- So did the keys behind a dialog, double clicks, a reload, the download, printing in dark mode, and the table on a phone.

### Bugs, worst first

**1. Two students who have nothing but taught code score 100%, when one lesson sits inside another.** In Python, with no starter, A and B each hand in this:

    def mean(marks):
        total = 0
        for m in marks:
            if m < 0 or m > 100:
                raise ValueError('bad mark')
            total += m
        return total / len(marks)

Under Taught, paste the function without lines 4 and 5. Then paste those two lines as a second lesson.
- Right: no pair, since SPEC.md says that taught passages contribute nothing, and every line here was taught.
- Seen: A & B are in Read first at 100%, and each has Rare shared 25 (100%). The 25 tokens that are drawn as rare are the first lesson, token for token, and its card doesn't name A or B.
- Marking fails the other way round. Add C and D, who lack lines 4 and 5, and teach only those two lines. All six pairs share the same 25 tokens. Mark that passage as taught on A & B, and C & D stay at 100%.

**2. After a change of language, a lesson can set aside every name in the class, and hide a copy.** Leave the language at Python, as it starts, and paste these as A and B:

    // Homework 3: read the marks, and print their sum and their average, one on each line.
    console.log(sum / marks.length, best - worst, name, group, year);

    // Homework 3: read the marks, and print their sum and their average, one on each line.
    let n = 0;
    while (n < 10) { n = n + 2; }

Mark their one passage as taught, as the dialog offers it. Change the language to JavaScript, and paste as C `console.log(s / m.length, hi - lo, who, g, y);`.
- Right: A & C at 100%, as they are without the lesson. The lesson is a comment and the word `console`, which the page refuses as "too little code to recognize" if it's pasted now.
- Seen: the queue is empty, with no warning. Every name in every submission counts as taught, which is 10 of A's 21 tokens.

**3. A verdict or a submission is lost, with no warning, if a second tab saves while the first is scoring.** Open a class of forty 58 kB Python files in two tabs. Add a submission in one, and a second later press Worth discussing in the other.
- Right: both are kept, or she's told that one wasn't.
- Seen: the verdict is gone from both tabs, and after a reload. With 23 files and a gap of half a second, the verdict was kept and the new submission was gone.
- The gap can be as long as the scoring takes. At two seconds, the forty files kept both. With 25 of bug 5's 50 by 50 mazes, a verdict that was given six seconds later was lost.

**4. A comment alters a score after a JavaScript regular expression that follows `+`.** A hands in this, and B adds `// it's 0 to 3, one for each kind of character` to the end of line 2:

    function strength(p) {
      const kinds = /[a-z]/.test(p) + /[0-9]/.test(p) + /[!?']/.test(p);
      if (p.length < 8) { return 0; }
      for (let i = 1; i < p.length; i++) { if (p[i] === p[i - 1]) { return 1; } }
      return kinds * 2;
    }

- Right: 100%, by SPEC.md. README.md excepts only a regular expression "where a division could be", and none can follow this `+`.
- Seen: 94%, with 93 tokens for A and 104 for B. If the last pattern is ``/[`!@#$%]/``, A has only 32 tokens, and nothing below it is compared.

**5. Homework with a grid of 0s and 1s freezes the page for minutes.** Twenty students each hand in `maze = [[0, 0, 1, …], …]`, 100 by 100, with a random tenth of the cells set to 1. Each file is 31 kB.
- Right: seconds. Forty 58 kB files of ordinary code took 1.3 s to add.
- Seen: 131 s to add them, and 145 s to reload. A reload opens the same assignment, so she can't get to her others meanwhile.
- Forty mazes of 50 by 50, at 8 kB each, took 30 s, and 31 s again to add one more student with one line.

### For the owner to decide

README.md names all but the last of these. I tried each, and each could hurt.

A copy can be hidden:
- **A very short starter is set aside wherever its shape appears.** A starter of a comment and `___`, which is how its dialog says to write a blank, takes every name in the class. Two identical 18-token answers went from 100% to no pair.
- **A keyword that's used as a name.** A JavaScript loop that uses `s.class` four times, and its copy with `s.group`, gave "No lookalikes".
- **A misread `/*` or raw string.** `if (ok) /[/*]/.test(s);` in JavaScript, or `R"(x";` in C++, above a copied line left no pair.
- **Two kinds of comment count as code.** A C `//` comment that's continued by a backslash took a copy to 63%. A `"""old"""` inside a Python list left a short copy with no pair.
- **A group as large as the setting.** Four students who share 34 of their 53 tokens are folded into The rest, and each has Rare shared 0 (0%).

Honest students can be paired:
- **Blanks in another style.** With `***` for blanks, two right answers scored 100%, and none of the starter was set aside.
- **Starter lines that were rewritten.** Two students who rewrote three lines of a five-line starter in the same way scored 100%, with what they kept of those lines counted as theirs.
- **Pasted class code that has a starter line in it.** Two students who had only that code, without the line, scored 100%. The short pieces that README.md says may count joined up into a passage.

And also:
- **A reload drops the list of files that were left out,** and any code that's pasted but not yet added, without asking. Nothing then shows that a student is missing.
- **A file with an ending that the page doesn't know is read as code, with no warning.** Two unrelated four-line Jupyter notebooks (`.ipynb`) scored 100%.
