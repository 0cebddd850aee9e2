// Finds a lesson that has other taught code running through it.
//
// It isn't enough to take out what's taught and look again. A lesson's long part would go too, and
// leave a short one that can't be recognized. So a run may step over a taught stretch, and needn't.
import ../reading/pieces { Symbol }
import ./spans { Span, merged }
import ./work { Work, shortest_run }

// A taught stretch may have picked up a few of the outer lesson's tokens by chance at each end. So
// a run may borrow this many in all from the stretches that it steps over.
const max_borrowed = 7

// Such a stretch, and how far into it a step may begin or end.
type Stretch { span: Span, slack: Int }

pub type Lessons {
  // Those that were taught, and then what's left of any that have shorter ones in them, since a
  // student may lack those.
  pub readonly works: List<Work>,
  // For each work, which of the lessons it's from.
  sources: List<Int>,
  // A tree of every run in them, a symbol at a time. Node 0 is its root.
  branches: Map<(Int, Symbol), Int>,
  // The works whose runs end at a node.
  leaves: Map<Int, List<Int>>,
}

// Some of her tokens, which make a run of a lesson, and the taught code between them.
pub data Finding { lesson: Int, places: List<Int>, gaps: List<Span> }

// A run that has got as far as a node. The stretches that it has stepped over end at `reach`.
type Path { node: Int = 0, places: List<Int> = [], next: Int, reach: Int = 0, borrowed: Int = 0 }

// Her work as it stands, or with the starter's tokens left out. `positions` has the others.
type Selection { symbols: [Symbol], is_left_out: List<Bool>, positions: List<Int> }

fn Selection.new(symbols: [Symbol], take is_left_out: List<Bool>) -> Selection {
  positions = List.filled_by(symbols.size, at => at).filter(at => not is_left_out[at])
  Selection { symbols, is_left_out, positions }
}

pub fn Lessons.new(lessons: [List<Symbol>]) -> Lessons {
  claim result.works.map(work => work.symbols).starts_with(lessons)

  var all = Lessons {
    works: lessons.map(lesson => Work(lesson)),
    sources: List.filled_by(lessons.size, index => index),
    branches: Map(),
    leaves: Map(),
  }

  for source in all.sources.sorted_by(it => (lessons[it].size, all.works[it].fingerprints[..])) {
    outer = all.without_taught(lessons[source])
    all.add_runs(source)
    if shortest_run <= outer.size < lessons[source].size {
      all.works.push(Work(outer))
      all.sources.push(source)
      all.add_runs(all.works.size - 1)
    }
  }

  all
}

pub fn Lessons.works_from_first(self, count: Int) -> List<Work> {
  List
    .filled_by(@works.size, index => index)
    .filter(it => @sources[it] < count)
    .map(it => @works[it])
}

fn Lessons.add_runs(edit self, index: Int) {
  claim identical(@works, old @works)

  symbols = copy @works[index].symbols
  size = min(shortest_run, symbols.size)
  for start in 0..=symbols.size - size {
    var node = 0
    for symbol in symbols[start..start + size] {
      node = @branches.get_or_insert((node, symbol), @branches.size + 1)
    }

    edit works = @leaves.get_or_insert(node, [])
    if not works.has(index) { works.push(index) }
  }
}

fn Lessons.without_taught(self, symbols: [Symbol]) -> List<Symbol> {
  var left: List<Symbol?> = symbols.map(symbol => some(symbol))
  for finding in @find(symbols, List.filled(symbols.size, false), List.filled(symbols.size, true)) {
    for at in finding.places { left[at] = none }
  }

  left.filter_map(symbol => symbol)
}

// Runs that cover all that she has of each lesson, with the inner ones first. Those that have no
// gaps are looked for only where `may_be_taught`.
pub fn Lessons.find(
  self,
  symbols: [Symbol],
  is_starter: [Bool],
  may_be_taught: [Bool],
) -> List<Finding> {
  var selections: List<Selection> = [Selection(symbols, List.filled(symbols.size, false))]
  if is_starter.has(true) { selections.push(Selection(symbols, is_starter)) }

  var found = List<Finding>(), taken = Set<(Int, Int)>()
  var known = Set<Stretch>(), entries = Map<Int, List<Stretch>>()
  var starts = leading_to(may_be_taught, is_starter)
  loop {
    for selection in selections {
      for start in starts.filter(at => not selection.is_left_out[at]) {
        for run in @runs_from(start, selection, entries) {
          if run.places.all(at => taken.has((run.lesson, at)))
              or selections.any(it => it.is_stretched(run)) {
            continue
          }

          for at in run.places { taken.add((run.lesson, at)) }
          found.push(run)
        }
      }
    }

    known_before = known.size
    for stretch in taught_stretches(found) {
      if not known.add(stretch) { continue }
      for at in stretch.span.start..min(stretch.span.start + stretch.slack + 1, stretch.span.end) {
        entries.get_or_insert(at, []).push(stretch)
      }
    }

    if known.size == known_before { return found }

    var begins_stretch = List.filled(symbols.size, false)
    for stretch in known { begins_stretch[stretch.span.start] = true }
    starts = leading_to(begins_stretch, is_starter)
  }
}

// Whether a run steps over a gap just to get to tokens that the gap has in their place.
fn Selection.is_stretched(self, run: Finding) -> Bool {
  run.gaps.any(gap => {
    (before, after) =
      (run.places.filter(at => at < gap.start), run.places.filter(at => at >= gap.end))
    up_to_end = @positions[..@positions.partition_point(at => at < gap.end)].last_items(before.size)
    from_start =
      @positions[@positions.partition_point(at => at < gap.start)..].first_items(after.size)
    @spelled(up_to_end) == @spelled(before) or @spelled(from_start) == @spelled(after)
  })
}

fn Selection.spelled(self, places: [Int]) -> List<Symbol> { places.map(at => @symbols[at]) }

// What's between a run's tokens, unless it's just left out.
fn Selection.gaps_in(self, places: [Int]) -> List<Span> {
  List
    .filled_by(places.size - 1, it => Span { start: places[it] + 1, end: places[it + 1] })
    .filter(gap => @is_left_out[gap.start..gap.end].has(false))
}

// What a run may step over: a stretch of one lesson, one of several, or just what another run did.
fn taught_stretches(found: [Finding]) -> List<Stretch> {
  by_lesson = found.group_by(it => it.lesson).values().flat_map(runs => merged(runs.map(extent)))
  (by_lesson + merged(by_lesson)).map(span => Stretch { span, slack: max_borrowed })
    + found.flat_map(it => it.gaps).map(span => Stretch { span, slack: 0 })
}

fn extent(finding: Finding) -> Span {
  Span { start: finding.places[0], end: finding.places[finding.places.size - 1] + 1 }
}

// The positions from which a run could get to one that's wanted.
fn leading_to(is_wanted: [Bool], is_starter: [Bool]) -> List<Int> {
  var starts = List<Int>(), distance = shortest_run
  for at in reverse 0..is_wanted.size {
    if is_wanted[at] { distance = 0 } else if not is_starter[at] { distance += 1 }
    if distance < shortest_run { starts.push(at) }
  }

  starts
}

// `entries` has the taught stretches that can be stepped over from each position. A run has to
// begin before such a stretch and end after it, or it could be pieced together from the stretch
// itself.
fn Lessons.runs_from(
  self,
  start: Int,
  selection: Selection,
  entries: Map<Int, List<Stretch>>,
) -> List<Finding> {
  var found = List<Finding>(), tried = Set<(Int, Int, Int)>()
  var waiting: List<Path> = [Path { next: start }]
  while waiting.pop() is some(first) {
    var path = first
    for at in path.next..selection.symbols.size {
      if entries.get(at) is some(stretches) {
        for Stretch { span, slack } in stretches {
          if span.start <= start or span.end <= path.reach { continue }

          borrowed = path.borrowed + path.places.count(it => it >= max(span.start, path.reach))
          if borrowed > max_borrowed { continue }

          for next in max(span.end - slack, at + 1)..=span.end {
            if tried.add((path.node, next, span.end)) {
              waiting.push(Path { ..path, next, reach: span.end, borrowed })
            }
          }
        }
      }

      if selection.is_left_out[at] { continue }
      if at < path.reach { path.borrowed += 1 }
      if path.borrowed > max_borrowed { break }

      path.node = @branches.get((path.node, selection.symbols[at])) else break
      path.places.push(at)
      if at >= path.reach and @leaves.get(path.node) is some(works) {
        gaps = selection.gaps_in(path.places)
        found += works.map(it => Finding { lesson: @sources[it], places: path.places, gaps })
      }
    }
  }

  found
}
