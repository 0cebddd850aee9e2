// Starter code is often a skeleton, whose lines end up far apart once the student has filled it in.
// Such a line is too short to be set aside wherever it appears, since `total = 0` looks like any
// other `x = 0`. So each line that she kept is set aside once, apart from what she put in it.
import ./evidence {
  Scope, heads_a_replaceable_line, is_chance, is_little, is_near_an_end, lightest_move,
}
import ./headings { Reach, reaches_of, seams_of }
import ./lining_up { line_up, line_up_at, line_up_from }
import ./placing { Placing, is_placing }
import ./slots { SymbolId }
import ./spans { Span, shifted, stretches }
import ./starter { Starter }
import ./stubs { Stubbed }
import ./work { Work, sure_runs }

// A search takes a step for each of the starter's missing tokens against each of her free ones.
// These keep the searches that only improve on the others from holding the page up.
const max_wide_steps = 1 << 18
const max_moving_steps = 1 << 21

// Where each of the starter's tokens is in a submission, or none if she didn't keep it.
pub fn find_lines(starter: Starter, hers: Work) -> List<Int?> {
  claim is_placing(result, starter.work.symbols, hers.symbols)

  ids = hers.symbols.map(symbol => starter.numbering.id_of(symbol))
  var found = Placing(starter.work.symbols, hers.symbols)
  reaches = reaches_of(starter.functions, starter.work.symbols, hers.symbols)
  places = line_up_at(seams_of(reaches, starter.work, hers), starter.slots, ids)
    else line_up(starter.slots, ids)
  if places is some(all) {
    keep_all(edit found, 0, 0, all)
  } else {
    (lines, room) = (Span { start: 0, end: starter.lines.size }, Span { start: 0, end: ids.size })
    place_filled(starter, edit found, lines, ids, room, :whole_file)
  }

  // A lineup that takes a sure heading for hers has been led astray by her answers.
  is_astray =
    reaches.any(it => it.is_sure() and found.is_kept[it.room.start..it.room.end].has(false))
  if is_astray { found = Placing(starter.work.symbols, hers.symbols) }
  if places is none or is_astray { place_in_parts(starter, edit found, hers, ids, reaches) }

  for missing in missing_lines(starter, found) { place_alone(starter, edit found, missing) }
  for function in starter.functions { place_stub(edit found, function) }
  found.places
}

// She has moved or removed some lines. The surest are found first, and narrow the search.
fn place_in_parts(
  starter: Starter,
  edit found: Placing,
  hers: Work,
  ids: [SymbolId],
  reaches: [Reach],
) {
  claim found.extends(old found)

  for reach in reaches {
    if reach.is_sure() { keep_first(edit found, reach.heading, reach.room) }
  }

  // Without a brace to end it, a body has to wait until what follows it has been found.
  for function in starter.functions {
    if function.ending.size() > 0 { place_body(starter, edit found, function, ids) }
  }

  // Stubs and their headings are so alike that their order is a better guide than a run.
  lines =
    starter.lines.filter(line => reaches.is_empty() or starter.slots[line.start].role == :other)
  place_runs(starter, edit found, hers, lines)
  place_missing(starter, edit found, ids, :in_place)
  place_moved(starter, edit found, ids)
  for reach in reaches { keep_first(edit found, reach.heading, reach.room) }
  for missing in missing_lines(starter, found) { place_headings(starter, edit found, missing) }
  for function in starter.functions { place_body(starter, edit found, function, ids) }
  for missing in missing_lines(starter, found) { place_touching(starter, edit found, missing) }
  place_missing(starter, edit found, ids, :line_by_line)

  // Without the short lines that were just found, a stretch may now be all there.
  place_moved(starter, edit found, ids)
}

// Whether any of a line's tokens has been found.
fn has_place(places: [Int?], line: Span) -> Bool {
  places[line.start..line.end].any(place => place is not none)
}

// Returns false unless a line that has no place yet is there whole, in tokens that are free.
fn keep_whole(edit found: Placing, line: Span, start: Int) -> ignorable Bool {
  claim found.extends(old found)

  end = start + line.size()
  if found.hers.slice(start, end) != some(found.starter[line.start..line.end])
      or has_place(found.places, line)
      or found.is_kept[start..end].has(true) {
    return false
  }

  for at in start..end { found.keep(line.start + at - start, at) }
  true
}

// Places the first copy of a line that's whole and free in a room, unless it has a place already.
fn keep_first(edit found: Placing, line: Span, room: Span) {
  claim found.extends(old found)

  if has_place(found.places, line) { return }
  for at in room.start..room.end {
    if keep_whole(edit found, line, at) { return }
  }
}

// A stub's heading is believed wherever in its place it's whole, even if she lacks some others.
fn place_headings(starter: Starter, edit found: Placing, missing: Span) {
  claim found.extends(old found)

  Span { start, end } = starter.tokens_of(missing)
  room = rooms_for(starter, found, missing).0
  first = starter.functions.partition_point(it => it.heading.start < start)
  for Stubbed { heading, .. } in starter.functions[first..] {
    if heading.end > end { break }
    keep_first(edit found, heading, room)
  }
}

// If a heading has been found, places the stub if she left it, and the brace that closes it.
fn place_body(starter: Starter, edit found: Placing, function: Stubbed, ids: [SymbolId]) {
  claim found.extends(old found)

  Stubbed { stub, ending, .. } = function
  first = if has_place(found.places, stub) { stub.end } else { stub.start }
  end = if has_place(found.places, ending) { stub.end } else { ending.end }
  if first == end { return }

  room = room_after(found, first - 1) else return
  places =
    line_up_from(room.start, starter.slots[first..end], ids[..room.end], :no_lines) else return
  keep_all(edit found, first, 0, places)
}

// A stub that she left is believed wherever in its function it's whole, even in a block of hers.
fn place_stub(edit found: Placing, function: Stubbed) {
  claim found.extends(old found)

  room = room_after(found, function.heading.end - 1) else return
  keep_first(edit found, function.stub, room)
}

// Her free tokens that follow one of the starter's.
fn room_after(found: Placing, token: Int) -> Span? {
  start = 1 + try found.places[token]
  Span { start, end: start + (found.is_kept[start..].find(true) else (found.hers.size - start)) }
}

// Places the lines that are whole inside a run, the longest run's first.
fn place_runs(starter: Starter, edit found: Placing, hers: Work, lines: [Span]) {
  claim found.extends(old found)

  for run in sure_runs(starter.work, hers).sorted_by(it => -Int(it.size)) {
    if is_chance(run, starter.slots, found.places) { continue }

    for line in lines[lines.partition_point(it => it.start < run.left)..] {
      if line.end > run.left + run.size { break }
      keep_whole(edit found, line, line.start - run.left + run.right)
    }
  }
}

// Places the whole lines that touch what was found above or below the missing ones.
fn place_touching(starter: Starter, edit found: Placing, missing: Span) {
  claim found.extends(old found)

  tokens = starter.tokens_of(missing)
  (first, last) = rooms_for(starter, found, missing)
  var at: Int = first.start, is_next = true
  for index in missing.start..missing.end {
    line = starter.lines[index]
    is_near = is_near_an_end(line, tokens) or heads_a_replaceable_line(starter, index)
    is_next = (is_next or is_near) and keep_whole(edit found, line, at)
    if is_next { at += line.size() }
  }

  (at, is_next) = (last.end, true)
  for line in reverse starter.lines[missing.start..missing.end] {
    is_near = is_near_an_end(line, tokens)
    is_next = (is_next or is_near) and keep_whole(edit found, line, at - line.size())
    if is_next { at -= line.size() }
  }
}

// A search gives up a very short line that has her code on both sides, such as a `pass` that she
// left. If little else is missing there, it's believed wherever in its place it's whole.
fn place_alone(starter: Starter, edit found: Placing, missing: Span) {
  claim found.extends(old found)

  if not is_little(starter.tokens_of(missing)) { return }

  room = rooms_for(starter, found, missing).0
  for line in starter.lines[missing.start..missing.end] { keep_first(edit found, line, room) }
}

fn place_missing(starter: Starter, edit found: Placing, ids: [SymbolId], scope: Scope) {
  claim found.extends(old found)

  for missing in missing_lines(starter, found) {
    (first, last) = rooms_for(starter, found, missing)
    place_filled(starter, edit found, missing, ids, first, scope)
    if first == last { continue }

    placed =
      starter.lines[missing.start..missing.end].find_last_where(it => has_place(found.places, it))
    rest = Span { start: missing.start + 1 + (placed else -1), end: missing.end }
    place_filled(starter, edit found, rest, ids, rooms_for(starter, found, missing).1, scope)
  }
}

// Her free tokens after the line that's above some missing ones, and before the line that's below.
// Unless code was moved, those are the same.
fn rooms_for(starter: Starter, found: Placing, missing: Span) -> (Span, Span) {
  above = place_of(starter, found, missing.start - 1)?.end else 0
  below = place_of(starter, found, missing.end)?.start else found.hers.size
  free_after = found.is_kept[above..].find(true) else (found.hers.size - above)
  last_kept = found.is_kept[..below].find_last(true) else -1
  (Span { start: above, end: above + free_after }, Span { start: last_kept + 1, end: below })
}

// Each stretch that's found leaves others on both sides of it, which may have moved too.
fn place_moved(starter: Starter, edit found: Placing, ids: [SymbolId]) {
  claim found.extends(old found)

  loop {
    free = found.is_kept.count(is_kept => not is_kept)
    if Int(free) * found.places.count(place => place is none) > max_moving_steps { return }

    rooms = stretches(found.is_kept.map(is_kept => not is_kept))
      .filter(room => room.size() >= lightest_move)
    for missing in missing_lines(starter, found) {
      (first, last) = rooms_for(starter, found, missing)
      for room in rooms {
        if room == first or room == last or found.is_kept[room.start..room.end].has(true) {
          continue
        }

        place_filled(starter, edit found, missing, ids, room, :elsewhere)
        if found.is_kept[room.start..room.end].has(true) { break }
      }
    }

    if found.is_kept.count(is_kept => not is_kept) == free { return }
  }
}

fn place_filled(
  starter: Starter,
  edit found: Placing,
  wanted: Span,
  ids: [SymbolId],
  room: Span,
  scope: Scope,
) {
  claim found.extends(old found)

  if wanted.size() == 0 { return }

  tokens = starter.tokens_of(wanted)
  slots = starter.slots[tokens.start..tokens.end]
  if not scope.could_believe(slots, room) { return }
  if scope.is_wide(room) and tokens.size() * room.size() > max_wide_steps { return }

  places = line_up(slots, ids[room.start..room.end], skipping: scope.skipping) else return
  lines = shifted(starter.lines[wanted.start..wanted.end], -Int(tokens.start))
  keep_all(edit found, tokens.start, room.start, scope.believed(slots, lines, room, places))
}

// Records where the starter's tokens from `first` on were lined up, among hers from `offset` on.
fn keep_all(edit found: Placing, first: Int, offset: Int, places: [Int?]) {
  claim found.extends(old found)

  for index, place in places {
    if place is some(at) { found.keep(first + index, offset + at) }
  }
}

// From the first token that she kept of a line to the last.
fn place_of(starter: Starter, found: Placing, index: Int) -> Span? {
  line = try starter.lines.get(index)
  kept = found.places[line.start..line.end].filter_map(place => place)
  Span { start: try kept.first(), end: 1 + try kept.last() }
}

// The stretches of lines that have no place yet.
fn missing_lines(starter: Starter, found: Placing) -> List<Span> {
  stretches(starter.lines.map(line => not has_place(found.places, line)))
}
