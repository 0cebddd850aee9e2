// Starter code is often a skeleton, whose lines end up far apart once the student has filled it in.
// Such a line is too short to be set aside wherever it appears, since `total = 0` looks like any
// other `x = 0`. So each line is set aside once, where the code around it agrees best.
import ../reading/pieces { Symbol }
import ../reading/tokens { Token }
import ./work { shortest_run }

// The positions of a line's tokens.
pub data Line { start: Size, end: Size }

// Somewhere that a line of the starter appears in a submission.
type Sighting { line_index: Size, place: Line, agreement: Int }

pub fn lines_of(tokens: [Token]) -> List<Line> {
  var lines = List<Line>()
  for at, token in tokens {
    if not token.starts_line and edit lines.last() is some(line) {
      line.end = at + 1
    } else {
      lines.push(Line { start: at, end: at + 1 })
    }
  }

  lines
}

// Where the starter's lines are in a submission.
pub fn find(starter: [Symbol], lines: [Line], symbols: [Symbol]) -> List<Line> {
  var is_placed = List.filled(lines.size, false), is_taken = List.filled(symbols.size, false)
  var places = List<Line>()
  for sighting in sightings(starter, lines, symbols).sorted_by(it => -it.agreement) {
    place = sighting.place
    if is_placed[sighting.line_index] or is_taken[place.start..place.end].has(true) { continue }

    is_placed[sighting.line_index] = true
    is_taken[place.start..place.end].fill(true)
    places.push(place)
  }

  places
}

fn sightings(starter: [Symbol], lines: [Line], symbols: [Symbol]) -> List<Sighting> {
  var found = List<Sighting>()
  for line_index, line in lines {
    wanted = starter[line.start..line.end]
    for start, symbol in symbols {
      if symbol != wanted[0] or not symbols[start..].starts_with(wanted) { continue }

      place = Line { start, end: start + wanted.size }
      before = symbols[..start].common_suffix(starter[..line.start].last_items(shortest_run))
      after = symbols[place.end..].common_prefix(starter[line.end..].first_items(shortest_run))
      found.push(Sighting { line_index, place, agreement: before.size + wanted.size + after.size })
    }
  }

  found
}
