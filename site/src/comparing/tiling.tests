import ../reading/pieces { Symbol }

fn numbered(from: Int, count: Int) -> List<Symbol> {
  List.filled_by(count, i => :exact("{from + i}"))
}

fn matched(left: [Symbol], right: [Symbol]) -> Match { compare(Work(left), Work(right)) }

test "a run counts from 16 tokens" {
  expect matched(numbered(0, 15), numbered(0, 15)).score() == 0
  expect matched(numbered(0, 16), numbered(0, 16)).score() == 100
  expect matched([], []).score() == 0
}

test "parts that were moved are found" {
  (first, second) = (numbered(0, 20), numbered(100, 30))
  found = matched(first + second, second + numbered(200, 25) + first)
  expect found.runs == [Run { left: 0, right: 55, size: 20 }, Run { left: 20, right: 0, size: 30 }]
  expect found.score() == 80
}

test "a part that's pasted three times is counted once" {
  part = numbered(0, 20)
  found = matched(part, part.repeat(3))
  expect found.shared() == 20 and found.score() == 50
}

test "where two runs overlap, the longer one keeps the tokens" {
  found = matched(numbered(0, 50), numbered(0, 30) + numbered(25, 25))
  expect found.runs == [Run { left: 0, right: 0, size: 30 }, Run { left: 30, right: 35, size: 20 }]
}

test "part of a long table is found, though its numbers all end alike" {
  prices = List.filled_by(400, i => Symbol.exact("{1000 + 10 * i}"))
  expect matched(prices, prices[200..]).runs == [Run { left: 200, right: 0, size: 200 }]
}

// A few short phrases, so that generated works have many overlaps and ties.
type Phrase = names | count | shifted | stray

fn spelled(phrases: [Phrase]) -> List<Symbol> {
  phrases.first_items(14).flat_map(phrase => match phrase {
    :names => List.filled(9, Symbol.name)
    :count => numbered(0, 11)
    :shifted => numbered(4, 13)
    :stray => [Symbol.text]
  })
}

// Greedy tiling as a textbook has it: cross out the longest match, and look again.
fn plain_tiling(left: [Symbol], right: [Symbol]) -> List<Run> {
  var lefts = left.list(), rights = right.list(), runs = List<Run>()
  loop {
    var best = Run { left: 0, right: 0, size: 0 }
    for i in 0..lefts.size {
      for j in 0..rights.size {
        size = lefts[i..].common_prefix(rights[j..]).size
        if size > best.size { best = Run { left: i, right: j, size } }
      }
    }

    if best.size < 16 { return runs.sorted_by(run => run.left) }
    lefts[best.left..best.left + best.size].fill(:exact("used on the left"))
    rights[best.right..best.right + best.size].fill(:exact("used on the right"))
    runs.push(best)
  }
}

test "it finds what a plain search does, whichever work comes first" (
  one: List<Phrase>,
  other: List<Phrase>,
) {
  works = [Work(spelled(one)), Work(spelled(other))].sorted_by(it => it.fingerprints[..])
  expected = plain_tiling(works[0].symbols, works[1].symbols)
  expect compare(works[0], works[1]).runs == expected

  mirrored = expected.map(run => Run { ..run, left: run.right, right: run.left })
  expect compare(works[1], works[0]).runs == mirrored.sorted_by(run => run.left)
}
