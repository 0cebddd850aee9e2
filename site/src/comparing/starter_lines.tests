// Exercises in which a student removes, rewrites and moves lines, besides filling them in.
import random
import ../reading/language { Language }
import ../reading/pieces { Symbol }
import ../reading/tokens { symbols }
import ./exercises {
  Answer, Blank, Heading, Line, Step, Turn, Written, average, averaged, expect_found, joined, own,
  set_aside, shown,
}

test "a line that she rewrote is hers, and the others are still the starter's" {
  code = averaged.replace("for i in range(9)", "while i < 9")
  expect own(code, starter: average) == "0 while i < 9 : - 9"
}

test "a line that she removed isn't looked for in a function of her own" {
  mine = "def top(a, b):\n  for i in range(a + b): del a\n"
  code = averaged.replace("for i in range(9):", "") + mine
  expect own(code, starter: average) == "0 - 9 {own(mine)}"
}

test "a line that she filled in is found, though she rewrote those on both sides of it" {
  code = averaged.replace("total = 0", "del a").replace("total = total + marks[-i]", "del b")
  expect own(code, starter: average) == "del a 9 del b 9"
}

test "long answers are found, though she removed a line" {
  answer = "7" + " * 7".repeat(40)
  code = averaged.replace("total = 0", "").replace("9", answer)
  expect own(code, starter: average) == "{answer} - {answer}"
}

test "a filled line is found by the line below it, if she moved the one above" {
  starter = "def f(x, y):\nwhile x < ___:\nclass C(x, y):"

  // The line that she moved is short, and away from its neighbors.
  expect own("while x < 7:\nclass C(x, y):\ndef f(x, y):", starter: starter)
    == "7 def f ( x , y ) :"
}

test "blanks are found in functions that she has moved" {
  twice = "def twice(x):\n  return ___ * x\n"
  expect own(twice.replace("___", "2") + averaged, starter: average + twice) == "2 0 9 - 9"
}

// The starter, and her version of each function. A line that she moves goes to the next function.
fn exercise(language: Language, steps: [(Heading, Step)]) -> (Text, List<Written>) {
  var starter = "", functions = List.filled(3, Written {}), strays = List.filled(3, Written {})
  for at, heading in Heading.all {
    starter += "{heading.code(language)}\n"
    functions[at].add(language, heading.code(language), true)
    for index, (under, step) in steps {
      if under != heading or steps[..index].any(it => it.1.line == step.line) { continue }

      starter += step.as_given(language)
      functions[at].take_step(language, step)
      if step.fate is :moved {
        strays[(at + 1) % 3].fill_in(language, step.line.code(language), step.answer)
      }
    }
  }

  (starter, List.filled_by(3, at => joined([functions[at], strays[at]])))
}

// This allows for one limit that README.md gives: a few tokens beside a line that she removed or
// rewrote can count as hers. Here that happens in just one way. A Python loop has `___` for its
// blanks, a line below it in its function is gone, and a later line's end passes for the loop's.
// If so, this is where the loop begins, and nothing above it is excused.
fn loop_that_ran_on(steps: [(Heading, Step)], hers: [Symbol], found: [Bool]) -> Int? {
  starts = [(Line.looping, "for"), (Line.waiting, "while")].filter_map(((line, keyword)) => {
    index = try steps.find_where(it => it.1.line == line)
    (heading, step) = steps[index]
    is_gone_below =
      steps[index + 1..].any(it => it.0 == heading and it.1.fate is :removed | :rewritten)
    start = try hers.find(:exact(keyword))
    colon = start + try hers[start..].find(:exact(":"))
    has_run_on = found[start] and not found[colon]
    if step.blank == :underscores and is_gone_below and has_run_on { some(start) } else { none }
  })

  starts.min()
}

fn expect_found_in_place(
  language: Language,
  steps: [(Heading, Step)],
  turn: Turn,
  is_reversed: Bool,
) {
  (starter, functions) = exercise(language, steps)
  turned = functions[turn..] + functions[..turn]
  Written { code, is_given } = joined(if is_reversed { turned.reversed() } else { turned })
  found = set_aside(language, starter, code)
  for at, is_set_aside in found { expect is_given[at] or not is_set_aside }

  // Otherwise README.md lets a short line count as hers, if it's moved or its neighbors are gone.
  gone = symbols(language, starter).size - is_given.count(it => it)
  if turn == 0
      and not is_reversed
      and functions.all(it => it.is_given.size <= 64)
      and (gone < 16 or gone * is_given.count(it => not it) < 256) {
    ran_on = if language == :python {
      loop_that_ran_on(steps, symbols(language, code), found)
    } else {
      none
    }

    end = ran_on else found.size
    expect shown(language, code, found) == shown(language, code, is_given[..end] + found[end..])
  }
}

test "whichever lines she removes or rewrites, those that are still in their places are found" (
  steps: List<(Heading, Step)>,
  turn: Turn,
  is_reversed: Bool,
) {
  language = each(Language.python, Language.java)
  expect_found_in_place(language, steps.filter(it => it.1.fate != :moved), turn, is_reversed)
}

// Few generated exercises come to that limit.
test "so are those above a loop that takes a later line's end for its own" {
  filled = Step { line: :looping, blank: :underscores, answer: :number, fate: :filled }
  steps: List<(Heading, Step)> = [
    (:first, filled),
    (:first, Step { ..filled, line: :returning, fate: :removed }),
    (:second, Step { ..filled, line: :flipping, fate: :rewritten }),
  ]

  expect_found_in_place(:python, steps, 0, false)
}

test "moving single lines never costs her a token of her own" (steps: List<(Heading, Step)>) {
  language = each(Language.python, Language.java)
  (starter, functions) = exercise(language, steps)
  Written { code, is_given } = joined(functions)
  found = set_aside(language, starter, code)
  expect shown(language, code, found)
    == shown(language, code, List.filled_by(found.size, at => found[at] and is_given[at]))
}

test "lines that she leaves whole are found in order, whichever others she removes" (
  steps: List<(Line, Bool)>,
) {
  language = each(Language.python, Language.java)
  var starter = "", hers = Written {}
  for index, (line, is_kept) in steps {
    if steps[..index].any(it => it.0 == line) { continue }

    whole = line.code(language).replace("@", "9")
    starter += "{whole}\n"
    if is_kept { hers.add(language, "{whole}\n", true) }
  }

  expect not set_aside(language, starter, hers.code).has(false)
}

test "functions that she has filled in are found in any order, if they're long enough" {
  (blank, turn) = (each(Blank.all.filter(it => it.is_plain)), each(0..3))
  steps = Line.all.map(
    line => (Heading.all[Int(line) % 3], Step { line, blank, answer: :sum, fate: :filled })
  )

  (starter, functions) = exercise(:java, steps)
  turned = functions[turn..] + functions[..turn]
  expect_found(:java, starter, joined(each(turned, turned.reversed())))
}

// Placing panics at a place that's taken or has another symbol, so this tries it on long starters,
// which are cut at seams, with the same few lines over and over.
test "a long exercise that she has hacked about never loses her a token that it lacks" (seed: u64) {
  set_time_limit(120s)
  var rng = random.new(seed), starter = "", code = ""
  (blanks, answers) = (Blank.all.filter(it => it.is_plain), Answer.all.filter(it => it.is_plain))
  (kinds, calm) = (1 + rng.below(Line.all.size), 2 + rng.below(60))
  for _ in 0..40 + rng.below(80) {
    line = Line.all[rng.below(kinds)].java
    starter += blanks[rng.below(blanks.size)].put_in(line, :java) + "\n"
    filled = line.replace("@", answers[rng.below(answers.size)].code)
    match rng.below(4 * calm) {
      0 => code = filled + code
      1 => code += "assert 7 ) " + filled.first_bytes(rng.below(filled.size))
      2 => code += filled + filled
      3 => continue
      else => code += filled
    }
  }

  hers = symbols(:java, code)
  for at, is_set_aside in set_aside(:java, starter, code) {
    expect not (is_set_aside and hers[at] is :exact("7" | "assert"))
  }
}
