import ./analysis { Analysis }
import ./assignment { Material }
import ./helpers { class_of, four_students, idiom, odd, own, rarity_of }
import ./shares { Share, Shares }

fn rare_counts(material: Material, quorum: Quorum = 4) -> List<Int> {
  analysis = Analysis(material)
  rarity = rarity_of(analysis, quorum: quorum)
  analysis.pairs.map(pair => rarity.in_pair(pair))
}

test "code is common once a quorum has it, counting the pair themselves" {
  expect rare_counts(class_of(four_students())) == [16, 0, 0, 0, 0, 0]
  expect rare_counts(class_of(four_students()), quorum: 5) == [34, 18, 18, 18, 18, 18]
  expect rare_counts(class_of([])) == [] and rare_counts(class_of(["x", "x"])) == [0]
}

test "a student who repeats a run is still one student" {
  codes = four_students()[..2] + [idiom + idiom + own(3)]
  expect rare_counts(class_of(codes)) == [34, 18, 18]
}

test "a token that's common for just one of the two isn't rare, whichever that is" {
  var codes = four_students() + [idiom + own(5)]
  codes[each(0, 1)] = idiom.lines()[2..].join("\n") + "\n" + odd + own(9)
  analysis = Analysis(class_of(codes))
  rarity = rarity_of(analysis)
  pair = analysis.pairs[0]
  expect pair.names() == "A & B" and rarity.in_pair(pair) == 16
  expect rarity.along(pair, pair.found.runs[0]) == List.filled(10, false) + List.filled(16, true)
}

test "starter code makes nothing common, and a run goes straight past it" {
  // The starter's line is set aside once for each, so only the first two have a copy that counts.
  starter = "del a[5]\n" + own(7)
  twice = "del a[5]\n" + odd + "del a[5]\n" + odd
  once = "del a[5]\n" + odd
  material = class_of([twice, twice, once, once], starter: starter)
  expect rare_counts(material) == [5, 0, 0, 0, 0, 0]

  split = odd.replace(": ", ":\n  del a[5]\n  ")
  expect rare_counts(class_of([odd, odd, odd, split], starter: starter)) == [0, 0, 0, 0, 0, 0]
}

test "two runs with the same fingerprint are counted apart" {
  (one, other) = ("29324 ".repeat(16), "68640 ".repeat(16))
  material = class_of([one, one, other, other])
  papers = Analysis(material).papers
  expect papers[0].work.fingerprints == papers[2].work.fingerprints
  expect rare_counts(material) == [16, 16, 0, 0, 0, 0]
}

// A few short phrases, so that a generated class has runs that overlap and are shared unevenly.
table Phrase | code: Str {
  sum        | "x = 1 + 2 + 3 + 4\n"
  call       | "f(x, y, 5)\n"
  branch     | "if x > 6: y -= x * 7\n"
  stray      | "pass\n"
}

type SmallQuorum = Int where 3 <= it <= 5

// README.md's rule for a common token, word for word and with no index.
fn plainly_common(symbols: [Symbol], at: Int, class: [List<Symbol>], quorum: Int) -> Bool {
  for start in max(at - 15, 0)..=min(at, symbols.size - 16) {
    if class.count(other => has_run(other, symbols[start..start + 16])) >= quorum { return true }
  }

  false
}

fn has_run(symbols: [Symbol], run: [Symbol]) -> Bool {
  for start in 0..symbols.size {
    if symbols[start..].starts_with(run) { return true }
  }

  false
}

test "rare tokens, and each student's share of them, agree with a slow, plain count" (
  shared: List<Phrase>,
  students: [(List<Phrase>, u8, List<Phrase>); 6],
  quorum: SmallQuorum,
) {
  codes = students.map(((before, kept, after)) => {
    phrases = before.first_items(3) + shared.first_items(kept % 8) + after.first_items(3)
    phrases.map(it => it.code).join("")
  })

  analysis = Analysis(class_of(codes))
  class = analysis.papers.map(it => it.work.symbols)
  rarity = rarity_of(analysis, quorum: quorum)
  var rare_places = Set<(Int, Int)>()
  for pair in analysis.pairs {
    expected = pair.found.runs.map(run => List.filled_by(run.size, offset => {
      not plainly_common(pair.left.work.symbols, run.left + offset, class, quorum)
        and not plainly_common(pair.right.work.symbols, run.right + offset, class, quorum)
    }))

    expect pair.found.runs.map(run => rarity.along(pair, run)) == expected
    expect pair.found.runs.map(run => rarity.in_run(pair, run))
      == expected.map(marks => marks.count(it => it))
    expect rarity.in_pair(pair) == expected.sum(marks => marks.count(it => it))
    for i, run in pair.found.runs {
      for offset, is_rare_here in expected[i] {
        if not is_rare_here { continue }
        rare_places.add((pair.left.id, run.left + offset))
        rare_places.add((pair.right.id, run.right + offset))
      }
    }
  }

  figures = Shares(analysis, rarity)
  for paper in analysis.papers {
    expect figures.of_student(paper.id)
      == Share { rare: rare_places.count(it => it.0 == paper.id), own: paper.count(:own) }
  }
}
