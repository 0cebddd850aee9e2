// Lays a pair's shared runs out as evidence, with matching lines side by side.
import ../comparing/work { Run }
import ./analysis { Pair }
import ./listing { Line, Listing, listings, spellings }
import ./paper { Paper }
import ./rarity { Rarity }

pub data LineRange { first: Int, last: Int }

pub fn LineRange.label(self) -> Text {
  if @first == @last { "line {@first}" } else { "lines {@first}–{@last}" }
}

// A row with neither line stands for a long stretch of lines that don't count.
pub data Row { left: Line?, right: Line? }

const max_uncounted_rows = 4

pub data Passage {
  run: Run,
  rare_tokens: Int,
  left_lines: LineRange,
  right_lines: LineRange,
  rows: List<Row>,
  // Each name on the left that keeps having another in its place on the right.
  renames: List<(Text, Text)>,
}

// The longest comes first.
pub fn passages(pair: Pair, rarity: Rarity) -> List<Passage> {
  pair.found.runs.sorted_by(run => -Int(run.size)).map(run => Passage {
    run,
    rare_tokens: rarity.in_run(pair, run),
    left_lines: lines_of(pair.left, run.left, run.size),
    right_lines: lines_of(pair.right, run.right, run.size),
    rows: aligned(pair, run, run, rarity),
    renames: renames_in(pair, run),
  })
}

fn lines_of(paper: Paper, start: Int, size: Int) -> LineRange {
  LineRange {
    first: line_of(paper, start),
    last: paper.line_at(paper.own_token(start + size - 1).end - 1),
  }
}

pub fn line_of(paper: Paper, own_position: Int) -> Int {
  paper.line_at(paper.own_token(own_position).start)
}

fn renames_in(pair: Pair, run: Run) -> List<(Text, Text)> {
  var counts = Map<(Text, Text), Int>()
  for offset, names in spellings(pair, run) {
    is_name = pair.left.work.symbols[run.left + offset] == :name
    if is_name and names.0 != names.1 { counts.get_or_insert(names, 0) += 1 }
  }

  // Two names that meet only once are usually just where the run happens to end.
  counts.keys().filter(names => counts[names] > 1)
}

// The lines of a run, with the `marked` part of it marked. The two sides are brought level wherever
// both begin a line with the same token.
pub fn aligned(pair: Pair, run: Run, marked: Run, rarity: Rarity) -> List<Row> {
  (left, right) = listings(pair, [marked], rarity)
  var rows = List<Row>()
  var lefts = lines_of(pair.left, run.left, 1), rights = lines_of(pair.right, run.right, 1)
  for offset in 1..run.size {
    next_left = lines_of(pair.left, run.left + offset, 1)
    next_right = lines_of(pair.right, run.right + offset, 1)
    if next_left.first > lefts.last and next_right.first > rights.last {
      rows += side_by_side(left, lefts, right, rights)
      rows += folded(side_by_side(left, gap(lefts, next_left), right, gap(rights, next_right)))
      (lefts, rights) = (copy next_left, copy next_right)
    } else {
      (lefts.last, rights.last) = (next_left.last, next_right.last)
    }
  }

  rows + side_by_side(left, lefts, right, rights)
}

fn gap(above: LineRange, below: LineRange) -> LineRange {
  LineRange { first: above.last + 1, last: below.first - 1 }
}

fn folded(take rows: List<Row>) -> List<Row> {
  if rows.size > max_uncounted_rows { [Row { left: none, right: none }] } else { rows }
}

fn side_by_side(left: Listing, lefts: LineRange, right: Listing, rights: LineRange) -> List<Row> {
  height = max(lefts.last - lefts.first, rights.last - rights.first) + 1
  List.filled_by(height, row => Row {
    left: if lefts.first + row <= lefts.last { left.line(lefts.first + row) } else { none },
    right: if rights.first + row <= rights.last { right.line(rights.first + row) } else { none },
  })
}
