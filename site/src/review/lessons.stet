// Turns a shared passage, or some of its lines, into a lesson.
import ../comparing/nesting { Lessons }
import ../comparing/origins { Origin, comes_from, comes_from_itself, mark_taught, runs_in }
import ../comparing/work { Run, Work, shortest_run }
import ../reading/pieces { Symbol }
import ./analysis { Analysis, Pair }
import ./assignment { Excerpt }
import ./paper { Paper }
import ./passages { LineRange, line_of }

// The part of a run that's on these lines of the left paper.
pub fn part_on(pair: Pair, run: Run, lines: LineRange) -> Run {
  numbers = List.filled_by(run.size, offset => line_of(pair.left, run.left + offset))
  skipped = numbers.count(number => number < lines.first)
  size = numbers.count(number => lines.first <= number <= lines.last)
  Run { left: run.left + skipped, right: run.right + skipped, size }
}

// Both students' versions of a run, with and without the starter code and the taught code that run
// through it, since others may have different lines of those. No two of the versions read the same.
pub fn versions_of(pair: Pair, run: Run) -> List<Excerpt> {
  require run.size > 0

  // Once these are taught, none of the run counts on either side. They have nothing beyond its
  // ends.
  claim covers(result, pair.left, run.left, run.size)
    and covers(result, pair.right, run.right, run.size)
  claim every version in result {
    is_excerpt(version, pair.left, run.left, run.size)
      or is_excerpt(version, pair.right, run.right, run.size)
  }

  var versions: List<Excerpt> = [excerpt(pair.left, run.left, run.size)]
  add_version(edit versions, excerpt(pair.right, run.right, run.size))
  add_version(edit versions, without([:starter], pair.left, run.left, run.size))
  add_version(edit versions, without([:starter], pair.right, run.right, run.size))
  add_version(edit versions, without([:starter, :taught], pair.left, run.left, run.size))
  versions
}

fn add_version(edit versions: List<Excerpt>, take version: Excerpt) {
  if not versions.any(it => it.symbols == version.symbols) { versions.push(version) }
}

// Each of these own tokens of a paper comes from one of the versions.
spec fn covers(versions: [Excerpt], paper: Paper, start: Int, size: Int) -> Bool {
  every position in start..start + size {
    0 <= position < paper.own.size and any version in versions {
      comes_from(paper.symbols(), paper.own[position], version.symbols)
    }
  }
}

// It goes from the first of these own tokens to the last, with or without those that were given.
spec fn is_excerpt(version: Excerpt, paper: Paper, start: Int, size: Int) -> Bool {
  0 <= start < start + size <= paper.own.size
    and (version.symbols == paper.symbols()[paper.own[start]..paper.own[start + size - 1] + 1]
      or version.symbols == symbols_without([:starter], paper, start, size)
      or version.symbols == symbols_without([:starter, :taught], paper, start, size))
}

spec fn symbols_without(left_out: [Origin], paper: Paper, start: Int, size: Int) -> [Symbol] {
  require 0 <= start < start + size <= paper.own.size

  range_list(paper.own[start], paper.own[start + size - 1] + 1)
    .filter(at => not left_out.has(paper.origins[at]))
    .map(at => paper.tokens[at].symbol)
}

fn excerpt(paper: Paper, start: Int, size: Int) -> Excerpt {
  proved require size > 0
  claim is_excerpt(result, paper, start, size) and covers([result], paper, start, size)

  tokens = paper.tokens[paper.own[start]..paper.own[start + size - 1] + 1]
  prove every position in start..start + size {
    comes_from(paper.symbols(), paper.own[position], tokens.map(it => it.symbol))
  } by {
    comes_from_itself(
      paper.symbols(),
      paper.own[start],
      paper.own[start + size - 1] + 1,
      paper.own[position],
    )
  }

  (from, to) = (tokens[0].start, tokens[tokens.size - 1].end)
  margin = paper.code[paper.line_starts[paper.line_at(from) - 1]..from]
  indent = margin[..margin.size - margin.trim_start().size]
  Excerpt {
    code: paper.code[from..to].replace("\n{indent}", "\n"),
    symbols: tokens.map(it => it.symbol),
  }
}

fn without(left_out: [Origin], paper: Paper, start: Int, size: Int) -> Excerpt {
  proved require size > 0
  claim 0 <= start < start + size <= paper.own.size
    and result.symbols == symbols_without(left_out, paper, start, size)

  (first, last) = (paper.own[start], paper.own[start + size - 1])
  var code = "", symbols = List<Symbol>()
  for at in first..last + 1 {
    token = paper.tokens[at]
    if at > first { code += paper.code[paper.tokens[at - 1].end..token.start] }
    if left_out.has(paper.origins[at]) {
      code += " "
    } else {
      code += paper.spelling(token)
      symbols.push(token.symbol)
    }
  }

  Excerpt { code, symbols }
}

// The students whose submissions have a lesson, or part of it, outside the starter code.
pub fn students_with(analysis: Analysis, versions: [Excerpt]) -> List<Text> {
  lesson = Sought(versions, analysis)
  analysis.papers
    .filter(paper => {
      plain = lesson.plain_origins(paper)
      plain.has(:taught) or not lesson.places_in(paper, plain).is_empty()
    })
    .map(paper => paper.student)
}

// Whether the lessons of an analysis set some of this one aside, in anyone's work.
pub fn is_partly_taught(analysis: Analysis, versions: [Excerpt]) -> Bool {
  lesson = Sought(versions, analysis)
  analysis.papers.any(paper => {
    lesson.places_in(paper, lesson.plain_origins(paper)).any(at => paper.origins[at] == :taught)
  })
}

// A lesson's versions come first among `all`, and then those of any that may run through it.
type Sought { version_count: Int, works: List<Work>, all: Lessons }

fn Sought.new(versions: [Excerpt], analysis: Analysis) -> Sought {
  all = Lessons(versions.map(version => version.symbols) + analysis.taught)
  Sought { version_count: versions.size, works: all.works_from_first(versions.size), all }
}

// As if this were the only lesson, which is much quicker to find.
fn Sought.plain_origins(self, paper: Paper) -> List<Origin> {
  var origins = copy paper.origins
  mark_taught(edit origins, Work(paper.tokens.map(token => token.symbol)), @works)
  origins
}

fn Sought.places_in(self, paper: Paper, plain: [Origin]) -> List<Int> {
  origins =
    List.filled_by(plain.size, at => if plain[at] == :own { paper.origins[at] } else { plain[at] })
  runs_in(paper.tokens.map(token => token.symbol), origins, @all)
    .filter(run => run.lesson < @version_count)
    .flat_map(run => run.places.filter(at => origins[at] != :starter))
}

// Lines of a pair's left paper that other students have too, which hints that they were taught.
pub data Widespread { lines: LineRange, students: List<Text> }

// Picks the lines of a run that account for the most code in the rest of the class.
pub fn widespread(analysis: Analysis, pair: Pair, run: Run) -> Widespread? {
  others = analysis.papers.filter(paper => not pair.id().has(paper.id))
  echoes = others.filter_map(other => (other.student, try echo_in(other, pair.left, run)))
  choices = echoes.map(((_, lines)) => Widespread {
    lines,
    students: echoes
      .filter(((_, it)) => it.first <= lines.first and lines.last <= it.last)
      .map(it => it.0),
  })

  choices.max_by(it => (it.lines.last - it.lines.first + 1) * it.students.size)
}

// The whole lines in the longest stretch of a run that another paper has.
fn echo_in(other: Paper, paper: Paper, run: Run) -> LineRange? {
  var best_start = 0, best_end = 0, start: Int = run.left
  for at in run.left..run.left + run.size - shortest_run + 1 {
    if not other.work.has_run_of(paper.work, at) {
      start = at + 1
    } else if at + shortest_run - start > best_end - best_start {
      (best_start, best_end) = (start, at + shortest_run)
    }
  }

  if best_end == 0 { none } else { whole_lines(paper, best_start, best_end) }
}

fn whole_lines(paper: Paper, start: Int, end: Int) -> LineRange? {
  var first = line_of(paper, start), last = line_of(paper, end - 1)
  if start > 0 and line_of(paper, start - 1) == first { first += 1 }
  if end < paper.own.size and line_of(paper, end) == last {
    above = List.filled_by(end - start, offset => line_of(paper, start + offset))
    last = try above.last_where(number => number < last)
  }

  if first <= last { LineRange { first, last } } else { none }
}
