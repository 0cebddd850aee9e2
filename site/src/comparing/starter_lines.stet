// Starter code is often a skeleton, whose lines end up far apart once the student has filled it in.
// Such a line is too short to be set aside wherever it appears, since `total = 0` looks like any
// other `x = 0`. So each line is set aside once, where the code around it agrees best.
import ../reading/pieces { Symbol }
import ../reading/tokens { Token }
import ./work { shortest_run }

// The positions of a line's tokens.
pub data Line { start: Size, end: Size }

// A line of the starter, with the symbols on each side of it.
pub type Pattern { before: List<Symbol>, line: List<Symbol>, after: List<Symbol> }

// Somewhere that a pattern's line appears in a submission.
type Sighting { pattern_index: Size, place: Line, agreement: Int }

// How many of the starter's lines have each pattern. The rows of a long table mostly have the same
// one, and so are looked for together.
pub fn patterns_of(starter: [Token]) -> Map<Pattern, Int> {
  symbols = starter.map(token => token.symbol)
  var patterns = Map<Pattern, Int>()
  for Line { start, end } in lines_of(starter) {
    pattern = Pattern {
      before: symbols[..start].last_items(shortest_run),
      line: copy symbols[start..end],
      after: symbols[end..].first_items(shortest_run),
    }

    patterns.get_or_insert(pattern, 0) += 1
  }

  patterns
}

fn lines_of(tokens: [Token]) -> List<Line> {
  var lines = List<Line>()
  for at, token in tokens {
    if not token.starts_line and edit lines.last() is some(line) {
      line.end = at + 1
    } else {
      lines.push(Line { start: at, end: at + 1 })
    }
  }

  lines
}

// Where the starter's lines are in a submission.
pub fn find(patterns: Map<Pattern, Int>, symbols: [Symbol]) -> List<Line> {
  var unplaced = patterns.values(), is_taken = List.filled(symbols.size, false)
  var places = List<Line>()
  for Sighting { pattern_index, place, .. } in sightings(patterns.keys(), symbols) {
    if unplaced[pattern_index] == 0 or is_taken[place.start..place.end].has(true) { continue }

    unplaced[pattern_index] -= 1
    is_taken[place.start..place.end].fill(true)
    places.push(place)
  }

  places
}

// Those that agree best come first.
fn sightings(patterns: [Pattern], symbols: [Symbol]) -> List<Sighting> {
  var found = List<Sighting>()
  for pattern_index, pattern in patterns {
    for start, symbol in symbols {
      if symbol != pattern.line[0] or not symbols[start..].starts_with(pattern.line) { continue }

      place = Line { start, end: start + pattern.line.size }
      before = symbols[..start].common_suffix(pattern.before).size
      after = symbols[place.end..].common_prefix(pattern.after).size
      found.push(Sighting { pattern_index, place, agreement: before + pattern.line.size + after })
    }
  }

  found.sort_by(it => -it.agreement)
  found
}
