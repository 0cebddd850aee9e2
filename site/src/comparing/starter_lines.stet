// Starter code is often a skeleton, whose lines end up far apart once the student has filled it in.
// Such a line is too short to be set aside wherever it appears, since `total = 0` looks like any
// other `x = 0`. So each line is set aside once, apart from what she put in its blanks.
import ../reading/pieces { Symbol }
import ../reading/tokens { Shape }
import ./blanks { Skipping, line_up }
import ./placing { Placing, is_a_place, is_placing }
import ./slots { Code, Codebook, Slot }
import ./work { shortest_run }

// The positions of a stretch of tokens.
pub data Span { start: Size, end: Size }

// A line of the starter, with the tokens on each side of it.
type Pattern { before: List<Code>, line: List<Code>, after: List<Code> }

// The lines that have a pattern. The rows of a long table mostly have the same one, and so are
// looked for together.
type Group { pattern: Pattern, lines: List<Span> }

// Somewhere that a group's line appears whole in a submission.
type Sighting { group: Size, place: Span, agreement: Int }

pub type StarterLines {
  pub readonly symbols: List<Symbol>,
  pub readonly lines: List<Span>,
  codebook: Codebook,
  slots: List<Slot>,
  groups: List<Group>,
}
  claim every line in @lines { line.start < line.end <= @symbols.size }
  claim every line in @lines {
    any group in @groups {
      group.lines.has(line)
        and group.pattern.line == @symbols[line.start..line.end].map(it => @codebook.code(it))
    }
  }

pub fn StarterLines.new(starter: [Shape]) -> StarterLines {
  claim result.symbols == starter.map(token => token.symbol)
  claim are_lines_of(result.lines, starter)

  codebook = Codebook(starter)
  symbols = starter.map(token => token.symbol)
  codes = symbols.map(symbol => codebook.code(symbol))
  lines = lines_of(starter)
  groups = groups_of(lines, codes)
  slots = lines.flat_map(line => codebook.slots(starter[line.start..line.end]))
  StarterLines { symbols, lines, codebook, slots, groups }
}

// The lines follow one another from the first token to the last, and break just where the code
// does.
pub spec fn are_lines_of(lines: [Span], tokens: [Shape]) -> Bool {
  (lines.last()?.end else 0) == tokens.size and every index, line in lines {
    line.start == (if index == 0 { 0 } else { lines[index - 1].end })
      and line.start < line.end <= tokens.size
      and every at in max(line.start, 1)..line.end { tokens[at].starts_line == (at == line.start) }
  }
}

fn lines_of(tokens: [Shape]) -> List<Span> {
  claim are_lines_of(result, tokens)

  var lines = List<Span>()
  for at, token in tokens {
    if not token.starts_line and edit lines.last() is some(line) {
      line.end = at + 1
    } else {
      lines.push(Span { start: at, end: at + 1 })
    }
  }

  lines
}

fn groups_of(lines: [Span], codes: [Code]) -> List<Group> {
  proved require every line in lines { line.start < line.end <= codes.size }
  claim every line in lines {
    any group in result {
      group.lines.has(line) and group.pattern.line == codes[line.start..line.end]
    }
  }

  var alike = Map<Pattern, List<Span>>()
  for done, line in lines {
    invariant every earlier in lines[..done] {
      any pattern, members in alike {
        members.has(earlier) and pattern.line == codes[earlier.start..earlier.end]
      }
    }

    pattern = Pattern {
      before: codes[..line.start].last_items(shortest_run),
      line: copy codes[line.start..line.end],
      after: codes[line.end..].first_items(shortest_run),
    }

    alike.get_or_insert(pattern, []).push(line)
  }

  alike.map((pattern, members) => Group { pattern, lines: members })
}

// A whole line is a landmark if this many tokens agree, in it and around it.
const landmark_agreement = 7

// Among more tokens than this, nearly any short line's keywords and punctuation turn up by chance.
const small_room = 64

// Where each of the starter's tokens is in a submission, or none if she didn't keep it.
pub fn StarterLines.find(self, hers: [Symbol]) -> List<Int?> {
  claim is_placing(result, @symbols, hers)

  // A whole copy of a line is left to her only if the line was found somewhere else.
  claim every line in @lines {
    every start in 0..hers.size {
      if hers[start..].starts_with(@symbols[line.start..line.end]) {
        has_place(result, line)
          or any at in start..start + line.end - line.start { is_a_place(result, at) }
      }
    }
  }

  codes = hers.map(symbol => @codebook.code(symbol))
  var found = Placing(@symbols, hers)
  in_order = line_up(@slots, codes)
  if in_order is some(places) { keep_all(edit found, 0, 0, places) }
  whole = sightings(@groups, found, codes)

  // If she has moved or removed some lines, the rest are looked for between the landmarks, and
  // then between the lines that those led to.
  if in_order is none {
    landmarks = whole[..whole.partition_point(it => it.agreement >= landmark_agreement)]
    place_whole(edit found, @groups, landmarks)
    @place_missing(edit found, codes, :few_stretches)
    @place_missing(edit found, codes, :few_lines)
  }

  place_whole(edit found, @groups, whole)
  found.places
}

// Whether any of a line's tokens has been found.
pub fn has_place(places: [Int?], line: Span) -> Bool {
  line.start <= line.end <= places.size
    and places[line.start..line.end].any(place => place is not none)
}

// Where the lines that have no place yet appear whole. Those that agree best come first.
fn sightings(groups: [Group], found: Placing, codes: [Code]) -> List<Sighting> {
  claim every index, group in groups {
    is_done(group, found) or is_sighted(result, index, group, codes, codes.size)
  }

  var seen = List<Sighting>()
  for index, group in groups {
    if is_done(group, found) { continue }

    pattern = group.pattern
    for start, code in codes {
      invariant is_sighted(seen, index, group, codes, start)
      invariant every earlier in 0..index {
        is_done(groups[earlier], found)
          or is_sighted(seen, earlier, groups[earlier], codes, codes.size)
      }

      if code != pattern.line[0] or not codes[start..].starts_with(pattern.line) { continue }

      place = Span { start, end: start + pattern.line.size }
      before = codes[..start].common_suffix(pattern.before).size
      after = codes[place.end..].common_prefix(pattern.after).size
      seen.push(Sighting { group: index, place, agreement: before + pattern.line.size + after })
    }
  }

  seen.sort_by(it => -it.agreement)
  seen
}

fn is_done(group: Group, found: Placing) -> Bool {
  group.lines.all(line => has_place(found.places, line))
}

// Every copy of a group's line that begins before `end` has been seen.
spec fn is_sighted(seen: [Sighting], index: Int, group: Group, codes: [Code], end: Int) -> Bool {
  every start in 0..min(end, codes.size) {
    if codes[start..].starts_with(group.pattern.line) {
      any it in seen {
        it.group == index
          and it.place.start == start
          and it.place.end == start + group.pattern.line.size
      }
    }
  }
}

fn place_whole(edit found: Placing, groups: [Group], whole: [Sighting]) {
  claim found.extends(old found)
  claim every it in whole { is_settled(it, groups, found) }

  var unplaced =
    groups.map(it => it.lines.filter(line => not has_place(found.places, line)).reversed())
  for done, Sighting { group, place, .. } in whole {
    invariant every it in whole[..done] { is_settled(it, groups, found) }
    invariant every index, it in groups {
      every line in it.lines { has_place(found.places, line) or unplaced[index].has(line) }
    }

    if found.is_kept[place.start..place.end].has(true) { continue }

    line = unplaced[group].pop() else continue
    keep_whole(edit found, line, place)
  }
}

// Some of a sighting's tokens are taken, or none of its group's lines is left to take them.
spec fn is_settled(sighting: Sighting, groups: [Group], found: Placing) -> Bool {
  (any at in sighting.place.start..sighting.place.end { is_a_place(found.places, at) })
    or (sighting.group < groups.size and is_done(groups[sighting.group], found))
}

fn keep_whole(edit found: Placing, line: Span, place: Span) {
  require line.start < line.end <= found.places.size
    and place.end - place.start == line.end - line.start
  claim found.extends(old found) and found.places[line.start] == place.start

  for offset in 0..line.end - line.start {
    invariant found.extends(old found) and (offset == 0 or found.places[line.start] == place.start)

    found.keep(line.start + offset, place.start + offset)
  }
}

fn StarterLines.place_missing(self, edit found: Placing, codes: [Code], skipping: Skipping) {
  claim found.extends(old found)

  for missing in @missing_lines(found) { @place_between(edit found, missing, codes, skipping) }
}

// Looks for some lines after the one above them, and for any that are left before the one below.
// Unless code was moved, that's the same place.
fn StarterLines.place_between(
  self,
  edit found: Placing,
  missing: Span,
  codes: [Code],
  skipping: Skipping,
) {
  claim found.extends(old found)

  above = @place_of(found, missing.start - 1)?.end else 0
  below = @place_of(found, missing.end)?.start else codes.size
  first_end = above + (found.is_kept[above..].find(true) else (codes.size - above))
  @place_filled(edit found, missing, codes, Span { start: above, end: first_end }, skipping)
  if first_end == below { return }

  last_placed = @lines[..missing.end].find_last_where(line => has_place(found.places, line)) else -1
  last_kept = found.is_kept[..below].find_last(true) else -1
  rest = Span { start: last_placed + 1, end: missing.end }
  @place_filled(edit found, rest, codes, Span { start: last_kept + 1, end: below }, skipping)
}

fn StarterLines.place_filled(
  self,
  edit found: Placing,
  wanted: Span,
  codes: [Code],
  room: Span,
  skipping: Skipping,
) {
  claim found.extends(old found)

  lines = @lines[wanted.start..wanted.end]
  last = lines.last() else return
  if skipping == :few_lines and room.end - room.start > small_room { return }

  slots = @slots[lines[0].start..last.end]
  places = line_up(slots, codes[room.start..room.end], skipping: skipping) else return
  keep_all(edit found, lines[0].start, room.start, places)
}

// Records where the starter's tokens from `first` on were lined up, among hers from `offset` on.
fn keep_all(edit found: Placing, first: Int, offset: Int, places: [Int?]) {
  claim found.extends(old found)

  for index, place in places {
    if place is some(at) { found.keep(first + index, offset + at) }
  }
}

// From the first token that she kept of a line to the last.
fn StarterLines.place_of(self, found: Placing, index: Int) -> Span? {
  line = try @lines.get(index)
  kept = found.places[line.start..line.end].filter_map(place => place)
  Span { start: try kept.first(), end: 1 + try kept.last() }
}

// The stretches of lines that have no place yet.
fn StarterLines.missing_lines(self, found: Placing) -> List<Span> {
  var missing = List<Span>()
  for index, line in @lines {
    if has_place(found.places, line) { continue }
    if edit missing.last() is some(last) and last.end == index {
      last.end += 1
    } else {
      missing.push(Span { start: index, end: index + 1 })
    }
  }

  missing
}
