// Starter code is often a skeleton, whose lines end up far apart once the student has filled it in.
// Such a line is too short to be set aside wherever it appears, since `total = 0` looks like any
// other `x = 0`. So each line is set aside once, apart from what she put in its blanks.
import ../reading/pieces { Symbol }
import ../reading/tokens { Shape }
import ./blanks { Skipping, line_up }
import ./slots { Code, Codebook, Slot }
import ./work { shortest_run }

// The positions of a stretch of tokens.
data Span { start: Size, end: Size }

// A line of the starter, with the tokens on each side of it.
type Pattern { before: List<Code>, line: List<Code>, after: List<Code> }

// Somewhere that a pattern's line appears whole in a submission.
type Sighting { pattern_index: Size, place: Span, agreement: Int }

pub type StarterLines {
  codebook: Codebook,
  slots: List<Slot>,
  lines: List<Span>,
  // The lines that have each pattern. The rows of a long table mostly have the same one, and so
  // are looked for together.
  patterns: Map<Pattern, List<Size>>,
}

pub fn StarterLines.new(starter: [Shape]) -> StarterLines {
  codebook = Codebook(starter)
  codes = starter.map(token => codebook.code(token.symbol))
  lines = lines_of(starter)
  var patterns = Map<Pattern, List<Size>>()
  for index, Span { start, end } in lines {
    pattern = Pattern {
      before: codes[..start].last_items(shortest_run),
      line: copy codes[start..end],
      after: codes[end..].first_items(shortest_run),
    }

    patterns.get_or_insert(pattern, []).push(index)
  }

  slots = lines.flat_map(line => codebook.slots(starter[line.start..line.end]))
  StarterLines { codebook, slots, lines, patterns }
}

fn lines_of(tokens: [Shape]) -> List<Span> {
  var lines = List<Span>()
  for at, token in tokens {
    if not token.starts_line and edit lines.last() is some(line) {
      line.end = at + 1
    } else {
      lines.push(Span { start: at, end: at + 1 })
    }
  }

  lines
}

// Where each of the starter's lines has been found so far, and which tokens came from them.
type Found { places: List<Span?>, is_kept: List<Bool> }

// A whole line is a landmark if this many tokens agree, in it and around it.
const landmark_agreement = 7

// Among more tokens than this, nearly any short line's keywords and punctuation turn up by chance.
const small_room = 64

// Which tokens of a submission were kept from the starter's lines.
pub fn StarterLines.find(self, symbols: [Symbol]) -> List<Bool> {
  codes = symbols.map(symbol => @codebook.code(symbol))
  var found = Found {
    places: List.filled(@lines.size, none),
    is_kept: List.filled(codes.size, false),
  }

  in_order = line_up(@slots, codes)
  if in_order is some(places) { found.keep(0, @lines, 0, places) }
  whole = @sightings(found, codes)

  // If she has moved or removed some lines, the rest are looked for between the landmarks, and
  // then between the lines that those led to.
  if in_order is none {
    landmarks = whole[..whole.partition_point(it => it.agreement >= landmark_agreement)]
    @place_whole(edit found, landmarks)
    for skipping in [Skipping.few_stretches, :few_lines] {
      for missing in found.missing_lines() { @place_between(edit found, missing, codes, skipping) }
    }
  }

  @place_whole(edit found, whole)
  found.is_kept
}

// Where the lines that have no place yet appear whole. Those that agree best come first.
fn StarterLines.sightings(self, found: Found, codes: [Code]) -> List<Sighting> {
  var seen = List<Sighting>()
  for pattern_index, pattern in @patterns.keys() {
    if @patterns[pattern].all(line => found.places[line] is not none) { continue }

    for start, code in codes {
      if code != pattern.line[0] or not codes[start..].starts_with(pattern.line) { continue }

      place = Span { start, end: start + pattern.line.size }
      before = codes[..start].common_suffix(pattern.before).size
      after = codes[place.end..].common_prefix(pattern.after).size
      seen.push(Sighting { pattern_index, place, agreement: before + pattern.line.size + after })
    }
  }

  seen.sort_by(it => -it.agreement)
  seen
}

fn StarterLines.place_whole(self, edit found: Found, whole: [Sighting]) {
  var unplaced =
    @patterns.values().map(lines => lines.filter(line => found.places[line] is none).reversed())

  for Sighting { pattern_index, place, .. } in whole {
    if found.is_kept[place.start..place.end].has(true) { continue }

    line = unplaced[pattern_index].pop() else continue
    found.places[line] = place
    found.is_kept[place.start..place.end].fill(true)
  }
}

// Looks for some lines after the one above them, and for any that are left before the one below.
// Unless code was moved, that's the same place.
fn StarterLines.place_between(
  self,
  edit found: Found,
  missing: Span,
  codes: [Code],
  skipping: Skipping,
) {
  above = found.place_of(missing.start - 1)?.end else 0
  below = found.place_of(missing.end)?.start else codes.size
  first_end = above + (found.is_kept[above..].find(true) else (codes.size - above))
  @place_filled(edit found, missing, codes, Span { start: above, end: first_end }, skipping)
  if first_end == below { return }

  last_placed = found.places[..missing.end].find_last_where(place => place is not none) else -1
  last_kept = found.is_kept[..below].find_last(true) else -1
  rest = Span { start: last_placed + 1, end: missing.end }
  @place_filled(edit found, rest, codes, Span { start: last_kept + 1, end: below }, skipping)
}

fn StarterLines.place_filled(
  self,
  edit found: Found,
  wanted: Span,
  codes: [Code],
  room: Span,
  skipping: Skipping,
) {
  lines = @lines[wanted.start..wanted.end]
  last = lines.last() else return
  slots = @slots[lines[0].start..last.end]
  if skipping == :few_lines and room.end - room.start > small_room { return }
  places = line_up(slots, codes[room.start..room.end], skipping: skipping) else return
  found.keep(wanted.start, lines, room.start, places)
}

// Records where some lines' tokens were lined up, among the tokens from `offset` on.
fn Found.keep(edit self, first_line: Int, lines: [Span], offset: Int, places: [Int?]) {
  for index, Span { start, end } in lines {
    kept = places[start - lines[0].start..end - lines[0].start].filter_map(at => offset + try at)
    last = kept.last() else continue
    @places[first_line + index] = Span { start: kept[0], end: last + 1 }
    for at in kept { @is_kept[at] = true }
  }
}

fn Found.place_of(self, line: Int) -> Span? { try @places.get(line) }

// The stretches of lines that have no place yet.
fn Found.missing_lines(self) -> List<Span> {
  var missing = List<Span>()
  for line, place in @places {
    if place is not none { continue }
    if edit missing.last() is some(last) and last.end == line {
      last.end += 1
    } else {
      missing.push(Span { start: line, end: line + 1 })
    }
  }

  missing
}
