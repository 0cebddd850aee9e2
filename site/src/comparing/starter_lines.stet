// Starter code is often a skeleton, whose lines end up far apart once the student has filled it in.
// Such a line is too short to be set aside wherever it appears, since `total = 0` looks like any
// other `x = 0`. So each line that she kept is set aside once, apart from what she put in it.
//
// That takes several passes. A place is never given up, and it narrows the rooms in which later
// passes look, so the surest go first. Each names in quotes the rule of README.md that it serves.
import ./evidence {
  Scope, heads_a_replaceable_line, is_chance, is_little, is_near_an_end, lightest_move,
}
import ./headings {
  Reach, lines_left_to_runs, misses_a_sure_heading, place_headings, place_sure_headings, reaches_of,
  seams_of,
}
import ./lining_up { line_up, line_up_at }
import ./placing { Placing, is_placing }
import ./rooms { missing_lines, rooms_for }
import ./slots { SymbolId }
import ./spans { Span, shifted, stretches }
import ./starter { Starter }
import ./stubs { place_bodies, place_left_stubs }
import ./work { Work, sure_runs }

// A search takes a step for each of the starter's missing tokens against each of her free ones.
// These keep the searches that only improve on the others from holding the page up.
const max_wide_steps = 1 << 18
const max_moving_steps = 1 << 21

// Where each of the starter's tokens is in a submission, or none if she didn't keep it.
pub fn find_lines(starter: Starter, hers: Work) -> List<Int?> {
  claim is_placing(result, starter.work.symbols, hers.symbols)

  ids = hers.symbols.map(symbol => starter.numbering.id_of(symbol))
  reaches = reaches_of(starter.functions, starter.work.symbols, hers.symbols)
  var found = Placing(starter.work.symbols, hers.symbols)
  has_every_line = place_whole_file(edit found, starter, hers, ids, reaches)

  // "Heading": that search may have been led astray by her answers, and then none of it is kept.
  is_astray = misses_a_sure_heading(found, reaches)
  if is_astray { found = Placing(starter.work.symbols, hers.symbols) }

  if is_astray or not has_every_line {
    place_sure_parts(edit found, starter, hers, ids, reaches)
    place_short_lines(edit found, starter, ids, reaches)
  }

  // "In place" and "Stubs": every search gives up a very short line that has her code on both
  // sides, such as a `pass` that she left. These have the least to show for them, so they go last.
  place_alone(edit found, starter)
  place_left_stubs(edit found, starter.functions)
  found.places
}

// "Blanks": most students keep every line in its order, and then this is the only search. If it
// returns false she didn't, and it has placed the lines only if nearly all are there ("In place").
fn place_whole_file(
  edit found: Placing,
  starter: Starter,
  hers: Work,
  ids: [SymbolId],
  reaches: [Reach],
) -> Bool {
  claim found.extends(old found)

  seams = seams_of(reaches, starter.work, hers)
  if (line_up_at(seams, starter.slots, ids) else line_up(starter.slots, ids)) is some(places) {
    found.keep_all(0, 0, places)
    return true
  }

  (lines, room) = (Span { start: 0, end: starter.lines.size }, Span { start: 0, end: ids.size })
  place_filled(edit found, starter, lines, ids, room, :whole_file)
  false
}

// She has moved or removed some lines. These passes find what her own code is unlikely to have.
fn place_sure_parts(
  edit found: Placing,
  starter: Starter,
  hers: Work,
  ids: [SymbolId],
  reaches: [Reach],
) {
  claim found.extends(old found)

  // "Heading": one that can be in only one place is the surest of all.
  place_sure_headings(edit found, reaches)

  // "Stubs": a brace shows where a body ends. Any other has to wait for what follows it.
  place_bodies(edit found, starter.functions.filter(it => it.has_braces()), starter.slots, ids)

  // "In a row", for lines that she left whole. It needs no search, and makes the searches small.
  place_runs(edit found, starter, hers, lines_left_to_runs(starter, reaches))

  // "In place", and then "In a row" for lines that she filled in and moved. A line is looked for
  // where it belongs before anywhere else.
  place_missing(edit found, starter, ids, :in_place)
  place_moved(edit found, starter, ids)
}

// These passes find single lines, which her own code may well have, in the rooms that are left.
fn place_short_lines(edit found: Placing, starter: Starter, ids: [SymbolId], reaches: [Reach]) {
  claim found.extends(old found)

  // "Heading", for those that could be in several places, and "Stubs" again for their bodies and
  // for those that had to wait.
  place_headings(edit found, starter, reaches)
  place_bodies(edit found, starter.functions, starter.slots, ids)

  // "Touching" takes only whole lines, so it goes before the search that takes any.
  place_touching(edit found, starter)

  // "In place" again, now for a filled line that stands alone, which the first search gave up.
  place_missing(edit found, starter, ids, :line_by_line)

  // "In a row" again. Without the lines that were just found, a stretch may now be all there.
  place_moved(edit found, starter, ids)
}

// Places those of the lines that are whole inside a run, the longest run's first.
fn place_runs(edit found: Placing, starter: Starter, hers: Work, lines: [Span]) {
  claim found.extends(old found)

  for run in sure_runs(starter.work, hers).sorted_by(it => -Int(it.size)) {
    if is_chance(run, starter.slots, found.places) { continue }

    for line in lines[lines.partition_point(it => it.start < run.left)..] {
      if line.end > run.left + run.size { break }
      found.keep_whole(line, line.start - run.left + run.right)
    }
  }
}

// Searches for missing lines after the line that's above them, and then before the one below.
fn place_missing(edit found: Placing, starter: Starter, ids: [SymbolId], scope: Scope) {
  claim found.extends(old found)

  for missing in missing_lines(found, starter) {
    (first, last) = rooms_for(found, starter, missing)
    place_filled(edit found, starter, missing, ids, first, scope)
    if first == last { continue }

    placed = starter.lines[missing.start..missing.end].find_last_where(it => found.has_any(it))
    rest = Span { start: missing.start + 1 + (placed else -1), end: missing.end }
    place_filled(edit found, starter, rest, ids, rooms_for(found, starter, missing).1, scope)
  }
}

// Searches for missing lines in every other room. Each stretch that's found leaves others on both
// sides of it, which may have moved too.
fn place_moved(edit found: Placing, starter: Starter, ids: [SymbolId]) {
  claim found.extends(old found)

  loop {
    free = found.is_kept.count(is_kept => not is_kept)
    if Int(free) * found.places.count(place => place is none) > max_moving_steps { return }

    rooms = stretches(found.is_kept.map(is_kept => not is_kept))
      .filter(room => room.size() >= lightest_move)
    for missing in missing_lines(found, starter) {
      (first, last) = rooms_for(found, starter, missing)
      for room in rooms {
        if room == first or room == last or not found.is_free(room) { continue }

        place_filled(edit found, starter, missing, ids, room, :elsewhere)
        if not found.is_free(room) { break }
      }
    }

    if found.is_kept.count(is_kept => not is_kept) == free { return }
  }
}

// Places the whole lines that touch what was found above or below the missing ones.
fn place_touching(edit found: Placing, starter: Starter) {
  claim found.extends(old found)

  for missing in missing_lines(found, starter) {
    tokens = starter.tokens_of(missing)
    (first, last) = rooms_for(found, starter, missing)
    var at: Int = first.start, is_next = true
    for index in missing.start..missing.end {
      line = starter.lines[index]
      is_near = is_near_an_end(line, tokens) or heads_a_replaceable_line(starter, index)
      is_next = (is_next or is_near) and found.keep_whole(line, at)
      if is_next { at += line.size() }
    }

    (at, is_next) = (last.end, true)
    for line in reverse starter.lines[missing.start..missing.end] {
      is_near = is_near_an_end(line, tokens)
      is_next = (is_next or is_near) and found.keep_whole(line, at - line.size())
      if is_next { at -= line.size() }
    }
  }
}

// Where little is missing, places each line that's whole anywhere in its place.
fn place_alone(edit found: Placing, starter: Starter) {
  claim found.extends(old found)

  for missing in missing_lines(found, starter) {
    if not is_little(starter.tokens_of(missing)) { continue }

    room = rooms_for(found, starter, missing).0
    for line in starter.lines[missing.start..missing.end] { found.keep_first(line, room) }
  }
}

// Searches one room for some lines in a row, and places those that can be believed.
fn place_filled(
  edit found: Placing,
  starter: Starter,
  wanted: Span,
  ids: [SymbolId],
  room: Span,
  scope: Scope,
) {
  claim found.extends(old found)

  if wanted.size() == 0 { return }

  tokens = starter.tokens_of(wanted)
  slots = starter.slots[tokens.start..tokens.end]
  if not scope.could_believe(slots, room) { return }
  if scope.is_wide(room) and tokens.size() * room.size() > max_wide_steps { return }

  places = line_up(slots, ids[room.start..room.end], skipping: scope.skipping) else return
  lines = shifted(starter.lines[wanted.start..wanted.end], -Int(tokens.start))
  found.keep_all(tokens.start, room.start, scope.believed(slots, lines, room, places))
}
