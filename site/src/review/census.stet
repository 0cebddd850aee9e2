// Counts the students who have each run of 16 tokens, in one pass over the class.
import ../comparing/work { Work, appears_in, fingerprint_of, shortest_run }
import ../reading/pieces { Symbol }
import ./paper { Paper }

// The tokens that count, for each student.
pub spec fn works_of(papers: [Frozen<Paper>]) -> [[Symbol]] {
  papers.map(paper => paper.work.symbols)
}

// A student who repeats a run is still one student.
pub spec fn students_having(run: [Symbol], class: [[Symbol]]) -> Int {
  class.count(symbols => appears_in(run, symbols))
}

pub type Census {
  pub readonly papers: List<Frozen<Paper>>,
  // For each paper, how many students have the run that begins at each of its own tokens.
  pub readonly counts: List<List<Int>>,
}
  claim @counts.size == @papers.size
  claim every i, paper in @papers {
    @counts[i].size == paper.work.fingerprints.size and every start, count in @counts[i] {
      count == students_having(paper.work.symbols[start..start + shortest_run], works_of(@papers))
    }
  }

pub fn Census.new(papers: [Frozen<Paper>]) -> Census {
  claim identical(result.papers[..], papers)

  var catalog = Catalog {}, numbered = List<List<Int>>()
  for done, paper in papers {
    invariant numbered.size == done

    // The catalog only grows, so the earlier papers' numbers stay right.
    invariant every i in 0..done {
      are_numbers_of(numbered[i], papers[i].work.symbols, catalog.runs)
    }

    numbered.push(catalog.number_runs(paper.work))
  }

  students = lists_having(numbered, catalog.runs.size)
  prove every number, run in catalog.runs {
    students[number] == students_having(run, works_of(papers))
  } by {
    numbers_stand_for_runs(numbered, works_of(papers), catalog.runs, number)
  }

  Census { papers, counts: numbered.map(numbers => numbers.map(number => students[number])) }
}

// Gives each different run a number, which is its place in `runs`.
type Catalog {
  runs: List<[Symbol]> = [],
  // Nearly every fingerprint has just one run, and a list for each would take far more memory.
  first: Map<u32, Int> = Map(),
  later: Map<u32, List<Int>> = Map(),
}
  claim are_distinct(@runs)
  claim every run in @runs { run.size == shortest_run }
  claim every number, run in @runs {
    @first.get(fingerprint_of(run)) is some(first)
      and (first == number
        or @later.get(fingerprint_of(run)) is some(others) and others.has(number))
  }

spec fn are_distinct(runs: [[Symbol]]) -> Bool {
  every later in 0..runs.size {
    every earlier in 0..later { runs[earlier] != runs[later] }
  }
}

spec fn are_numbers_of(numbers: [Int], symbols: [Symbol], runs: [[Symbol]]) -> Bool {
  numbers.size == max(symbols.size - shortest_run + 1, 0) and every start, number in numbers {
    0 <= number < runs.size and runs[number] == symbols[start..start + shortest_run]
  }
}

fn Catalog.number_runs(edit self, work: Work) -> List<Int> {
  from work
  claim @runs.starts_with(old @runs) and are_numbers_of(result, work.symbols, @runs)

  var numbers = List<Int>()
  for start, fingerprint in work.fingerprints {
    numbers.push(@number_of(work.symbols[start..start + shortest_run], fingerprint))
  }

  numbers
}

// A fingerprint only suggests where to look, so two that collide never make code common.
fn Catalog.number_of(edit self, run: [Symbol], fingerprint: u32) -> Int {
  from run
  proved require run.size == shortest_run and fingerprint == fingerprint_of(run)
  claim @runs.starts_with(old @runs) and 0 <= result < @runs.size and @runs[result] == run

  if @first.get(fingerprint) is some(first) {
    if @runs[first] == run { return first }

    edit others = @later.get_or_insert(fingerprint, [])
    for number in others {
      if @runs[number] == run { return number }
    }

    others.push(@runs.size)
  } else {
    @first[fingerprint] = @runs.size
  }

  @runs.push(run)
  @runs.size - 1
}

// For each number below the limit, how many of the lists have it.
fn lists_having(lists: [List<Int>], limit: Size) -> List<Int> {
  claim result.size == limit
  claim every number, count in result { count == lists.count(numbers => numbers.has(number)) }

  var counts = List.filled(limit, 0), last_seen_in = List.filled(limit, -1)
  for position, numbers in lists {
    for done, number in numbers {
      // A number has been counted for this list just if it was last seen there.
      invariant every it in 0..limit {
        last_seen_in[it] <= position
          and (last_seen_in[it] == position) == numbers[..done].has(it)
          and counts[it]
            == lists[..position].count(list => list.has(it)) + Int(last_seen_in[it] == position)
      }

      if last_seen_in[number] != position {
        last_seen_in[number] = position
        counts[number] += 1
      }
    }
  }

  counts
}

// The lists that have a number are those of the students who have its run.
proof fn numbers_stand_for_runs(
  lists: [List<Int>],
  class: [[Symbol]],
  runs: [[Symbol]],
  number: Int,
) {
  require are_distinct(runs) and 0 <= number < runs.size and runs[number].size == shortest_run
  require lists.size == class.size
    and every i, numbers in lists { are_numbers_of(numbers, class[i], runs) }
  claim lists.count(numbers => numbers.has(number)) == students_having(runs[number], class)
  decreases lists.size

  if lists.is_empty() { return }
  last = lists.size - 1
  numbers_stand_for_runs(lists[..last], class[..last], runs, number)
}
