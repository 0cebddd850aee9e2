// A stub's heading is short, and her answers keep it far from its neighbors. So it's known by its
// order among the other headings.
import ../reading/pieces { Symbol }
import ./placing { Placing }
import ./rooms { missing_lines, rooms_for }
import ./seams { Seam }
import ./spans { Span }
import ./starter { Starter }
import ./stubs { Stubbed }
import ./work { Run, Work, sure_runs }

// The part of her work in which a heading can be, with the others in order before and after it.
pub data Reach { heading: Span, room: Span }

fn Reach.is_sure(self) -> Bool { @room.size() == @heading.size() }

// There are none unless she has every heading, whole and in order.
pub fn reaches_of(functions: [Stubbed], starter: [Symbol], hers: [Symbol]) -> List<Reach> {
  var reaches = List<Reach>(), at = 0
  for Stubbed { heading, .. } in functions {
    while not hers[at..].starts_with(starter[heading.start..heading.end]) {
      if at == hers.size { return [] }
      at += 1
    }

    reaches.push(Reach { heading, room: Span { start: at, end: hers.size } })
    at += heading.size()
  }

  at = hers.size
  for edit reach in reverse reaches {
    while not hers[..at].ends_with(starter[reach.heading.start..reach.heading.end]) { at -= 1 }
    reach.room.end = at
    at -= reach.heading.size()
  }

  reaches
}

// The ends of a run may have picked up tokens of hers by chance, so no cut is this close to one.
const run_margin = 16

// Where the search for the rest can be cut: at both ends of each sure heading, and of the middle of
// each long run between them.
pub fn seams_of(reaches: [Reach], starter: Work, hers: Work) -> List<Seam> {
  if reaches.is_empty() { return [] }

  headings = reaches
    .filter(reach => reach.is_sure())
    .map(it => Run { left: it.heading.start, right: it.room.start, size: it.heading.size() })
  middles = sure_runs(starter, hers).filter(run => run.size > 2 * run_margin).map(run => Run {
    left: run.left + run_margin,
    right: run.right + run_margin,
    size: run.size - 2 * run_margin,
  })

  var seams = List<Seam>()
  for Run { left, right, size } in (headings + middles).sorted_by(run => run.left) {
    if seams.last() is some(last) and (left < last.cut or right < last.at) { continue }
    seams.push(Seam { cut: left, at: right, is_sure: true })
    seams.push(Seam { cut: left + size, at: right + size, is_sure: true })
  }

  seams
}

// Whether a search took a sure heading, or part of one, for her own code.
pub fn misses_a_sure_heading(found: Placing, reaches: [Reach]) -> Bool {
  reaches.any(it => it.is_sure() and found.is_kept[it.room.start..it.room.end].has(false))
}

// Stubs and their headings are so alike that their order is a better guide than a run, if she has
// every heading.
pub fn lines_left_to_runs(starter: Starter, reaches: [Reach]) -> List<Span> {
  starter.lines.filter(line => reaches.is_empty() or starter.slots[line.start].role == :other)
}

pub fn place_sure_headings(edit found: Placing, reaches: [Reach]) {
  claim found.extends(old found)

  for reach in reaches {
    if reach.is_sure() { found.keep_first(reach.heading, reach.room) }
  }
}

// Places each heading at the first free copy in its reach. Failing that, as when she lacks some
// others, it's believed wherever in its place it's whole.
pub fn place_headings(edit found: Placing, starter: Starter, reaches: [Reach]) {
  claim found.extends(old found)

  for reach in reaches { found.keep_first(reach.heading, reach.room) }
  for missing in missing_lines(found, starter) {
    tokens = starter.tokens_of(missing)
    room = rooms_for(found, starter, missing).0
    first = starter.functions.partition_point(it => it.heading.start < tokens.start)
    for Stubbed { heading, .. } in starter.functions[first..] {
      if heading.end > tokens.end { break }
      found.keep_first(heading, room)
    }
  }
}
