// Counts the students who have each run of 16 tokens, in one pass over the class.
import ../comparing/work { Work, appears_in, fingerprint_of, shortest_run }
import ../reading/pieces { Symbol }
import ./paper { Paper }

// The tokens that count, for each student.
pub spec fn works_of(papers: [Frozen<Paper>]) -> [[Symbol]] {
  papers.map(paper => paper.work.symbols)
}

// A student who repeats a run is still one student.
pub spec fn students_having(run: [Symbol], class: [[Symbol]]) -> Int {
  class.count(symbols => appears_in(run, symbols))
}

pub type Census {
  pub readonly papers: List<Frozen<Paper>>,
  // For each paper, how many students have the run that begins at each of its own tokens.
  pub readonly counts: List<List<Int>>,
}
  claim @counts.size == @papers.size
  claim every i, paper in @papers {
    @counts[i].size == paper.work.fingerprints.size and every start, count in @counts[i] {
      count == students_having(paper.work.symbols[start..start + shortest_run], works_of(@papers))
    }
  }

pub fn Census.new(papers: [Frozen<Paper>]) -> Census {
  claim identical(result.papers[..], papers)

  var catalog = Catalog {}, numbered = List<List<Int>>()
  for paper in papers { numbered.push(catalog.number_runs(paper.work)) }

  students = lists_having(numbered, catalog.runs.size)
  Census { papers, counts: numbered.map(numbers => numbers.map(number => students[number])) }
}

// Gives each different run a number, which is its place in `runs`.
type Catalog { runs: List<[Symbol]> = [], by_fingerprint: Map<u32, List<Int>> = Map() }

fn Catalog.number_runs(edit self, work: Work) -> List<Int> {
  from work

  var numbers = List<Int>()
  for start, fingerprint in work.fingerprints {
    numbers.push(@number_of(work.symbols[start..start + shortest_run], fingerprint))
  }

  numbers
}

// A fingerprint only suggests where to look, so two that collide never make code common.
fn Catalog.number_of(edit self, run: [Symbol], fingerprint: u32) -> Int {
  from run

  edit candidates = @by_fingerprint.get_or_insert(fingerprint, [])
  for number in candidates {
    if @runs[number] == run { return number }
  }

  candidates.push(@runs.size)
  @runs.push(run)
  @runs.size - 1
}

// For each number below the limit, how many of the lists have it.
fn lists_having(lists: [List<Int>], limit: Size) -> List<Int> {
  var counts = List.filled(limit, 0), last_seen_in = List.filled(limit, -1)
  for position, numbers in lists {
    for number in numbers {
      if last_seen_in[number] != position {
        last_seen_in[number] = position
        counts[number] += 1
      }
    }
  }

  counts
}
