// A stub's heading is short, and her answers keep it far from its neighbors. So it's known by its
// order among the other headings.
import ../reading/pieces { Symbol }
import ./seams { Seam }
import ./spans { Span }
import ./stubs { Stubbed }
import ./work { Run, Work, sure_runs }

// The part of her work in which a heading can be, with the others in order before and after it.
pub data Reach { heading: Span, room: Span }

pub fn Reach.is_sure(self) -> Bool { @room.size() == @heading.size() }

// The ends of a run may have picked up tokens of hers by chance, so no cut is this close to one.
const run_margin = 16

// Where the search for the rest can be cut: at both ends of each sure heading, and of the middle of
// each long run between them.
pub fn seams_of(reaches: [Reach], starter: Work, hers: Work) -> List<Seam> {
  if reaches.is_empty() { return [] }

  headings = reaches
    .filter(reach => reach.is_sure())
    .map(it => Run { left: it.heading.start, right: it.room.start, size: it.heading.size() })
  middles = sure_runs(starter, hers).filter(run => run.size > 2 * run_margin).map(run => Run {
    left: run.left + run_margin,
    right: run.right + run_margin,
    size: run.size - 2 * run_margin,
  })

  var seams = List<Seam>()
  for Run { left, right, size } in (headings + middles).sorted_by(run => run.left) {
    if seams.last() is some(last) and (left < last.cut or right < last.at) { continue }
    seams.push(Seam { cut: left, at: right, is_sure: true })
    seams.push(Seam { cut: left + size, at: right + size, is_sure: true })
  }

  seams
}

// There are none unless she has every heading, whole and in order.
pub fn reaches_of(functions: [Stubbed], starter: [Symbol], hers: [Symbol]) -> List<Reach> {
  var reaches = List<Reach>(), at = 0
  for Stubbed { heading, .. } in functions {
    while not hers[at..].starts_with(starter[heading.start..heading.end]) {
      if at == hers.size { return [] }
      at += 1
    }

    reaches.push(Reach { heading, room: Span { start: at, end: hers.size } })
    at += heading.size()
  }

  at = hers.size
  for edit reach in reverse reaches {
    while not hers[..at].ends_with(starter[reach.heading.start..reach.heading.end]) { at -= 1 }
    reach.room.end = at
    at -= reach.heading.size()
  }

  reaches
}
