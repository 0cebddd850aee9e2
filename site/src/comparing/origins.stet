// Tells a student's own tokens from those that everyone was given.
import ../reading/pieces { Symbol }
import ../reading/tokens { Shape }
import ./nesting { Finding, Lessons }
import ./placing { count_placed, is_a_place, takes_no_more }
import ./starter { Starter, are_lines_of }
import ./starter_lines { find_lines }
import ./work { Work, appears_in, shortest_run }

pub type Origin = own | starter | taught

// The starter code, and the passages that were taught in class.
pub type Given { pub readonly starter: Starter, pub readonly lessons: Lessons }

pub fn Given.new(starter: [Shape], lessons: [List<Symbol>]) -> Given {
  claim result.starter.work.symbols == starter.map(token => token.symbol)
  claim are_lines_of(result.starter.lines, starter, result.starter.slots)
  claim result.lessons.works.map(lesson => lesson.symbols).starts_with(lessons)

  Given { starter: Starter(starter), lessons: Lessons(lessons) }
}

// A token comes from a source if it's in a run of 16 that the source has too, or in a whole copy of
// a source that's shorter than that.
pub spec fn comes_from(symbols: [Symbol], at: Int, source: [Symbol]) -> Bool {
  any start in 0..at + 1 {
    is_repeated_at(symbols, start, source) and at < start + min(shortest_run, source.size)
  }
}

spec fn is_repeated_at(symbols: [Symbol], start: Int, source: [Symbol]) -> Bool {
  end = start + min(shortest_run, source.size)
  0 <= start and end <= symbols.size and appears_in(symbols[start..end], source)
}

// Each token of a stretch comes from that stretch, however long it is.
pub proof fn comes_from_itself(symbols: [Symbol], start: Int, end: Int, at: Int) {
  require 0 <= start <= at < end <= symbols.size
  claim comes_from(symbols, at, symbols[start..end])

  size = min(shortest_run, end - start)
  from = min(at, end - size)
  prove is_repeated_at(symbols, from, symbols[start..end])
}

pub spec fn Given.accounts_for(self, symbols: [Symbol], at: Int) -> Bool {
  comes_from(symbols, at, @starter.work.symbols) or is_taught(symbols, at, @lessons.works)
}

spec fn is_taught(symbols: [Symbol], at: Int, lessons: [Work]) -> Bool {
  any lesson in lessons { comes_from(symbols, at, lesson.symbols) }
}

// Outside the starter's runs, she loses no more of any symbol to it than it has.
pub spec fn Given.spares(self, symbols: [Symbol], origins: [Origin]) -> Bool {
  origins.size == symbols.size and every symbol: Symbol {
    range_list(0, symbols.size).count(
      at => symbols[at] == symbol
        and origins[at] == :starter
        and not comes_from(symbols, at, @starter.work.symbols)
    ) <= @starter.work.symbols.count(it => it == symbol)
  }
}

// A token that isn't the starter's is taught if it comes from a lesson, either as her work stands
// or with the starter's tokens left out. Matching goes straight past those, and so must this.
spec fn shows_taught(origins: [Origin], symbols: [Symbol], lessons: [Work]) -> Bool {
  rest = range_list(0, origins.size).filter(at => origins[at] != :starter)
  origins.size == symbols.size and every index, at in rest {
    (origins[at] == :taught)
      == (is_taught(symbols, at, lessons) or is_taught(rest.map(it => symbols[it]), index, lessons))
  }
}

// Beyond those, a token is taught only if it's in a run of a lesson that just given code
// interrupts.
spec fn shows_nested(
  origins: [Origin],
  plain: [Origin],
  symbols: [Symbol],
  lessons: [Work],
) -> Bool {
  origins.size == plain.size and every at, origin in origins {
    origin == plain[at]
      or (plain[at] == :own and origin == :taught and any places: List<Int> {
        places.has(at) and is_run(places, symbols, lessons) and has_none_own(places, origins)
      })
  }
}

fn is_run(places: [Int], symbols: [Symbol], lessons: [Work]) -> Bool {
  (every index, at in places {
    0 <= at < symbols.size and (index == 0 or places[index - 1] < at)
  })
    and lessons.any(lesson => {
      places.size == min(shortest_run, lesson.symbols.size)
        and repeats(Work(places.map(at => symbols[at])), 0, lesson)
    })
}

// From the first of the places to the last.
fn has_none_own(places: [Int], origins: [Origin]) -> Bool {
  places.first() is some(first)
    and places.last() is some(last)
    and 0 <= first
    and last < origins.size
    and every at in first..=last { origins[at] != :own }
}

pub fn Given.origins(self, symbols: [Symbol]) -> List<Origin> {
  claim result.size == symbols.size
  claim every at in 0..symbols.size {
    if @accounts_for(symbols, at) { result[at] != :own }
  }

  claim @spares(symbols, result)
  claim shows_nested(result, @plain_origins(symbols), symbols, @lessons.works)

  var origins = @plain_origins(symbols)
  mark_nested(edit origins, symbols, @lessons)
  origins
}

// The origins, but for lessons that have other taught code running through them.
fn Given.plain_origins(self, symbols: [Symbol]) -> List<Origin> {
  claim result.size == symbols.size
  claim every at in 0..symbols.size {
    if @accounts_for(symbols, at) { result[at] != :own }
  }

  claim @spares(symbols, result) and shows_taught(result, symbols, @lessons.works)
  claim if find_lines(@starter, Work(symbols)) returns places {
    every at in 0..symbols.size {
      (result[at] == :starter)
        == (comes_from(symbols, at, @starter.work.symbols) or is_a_place(places, at))
    }
  }

  whole = Work(symbols)
  places = find_lines(@starter, whole)
  var origins = List.filled(symbols.size, Origin.own)
  mark_places(edit origins, places)
  mark(edit origins, whole, @starter.work, :starter)
  mark_taught(edit origins, whole, @lessons.works)
  prove every symbol: Symbol {
    range_list(0, symbols.size).count(
      at => symbols[at] == symbol
        and origins[at] == :starter
        and not comes_from(symbols, at, @starter.work.symbols)
    ) <= @starter.work.symbols.count(it => it == symbol)
  } by {
    takes_no_more(places, @starter.work.symbols, symbols, symbol)
  }

  origins
}

// Marks each token that isn't the starter's as taught, or else as her own.
pub fn mark_taught(edit origins: List<Origin>, whole: Work, lessons: [Work]) {
  require origins.size == whole.symbols.size
  claim shows_taught(origins, whole.symbols, lessons)
  claim every at in 0..origins.size { (origins[at] == :starter) == ((old origins)[at] == :starter) }

  positions = List.filled_by(origins.size, at => at)
  rest = positions.filter(at => origins[at] != :starter)
  in_whole = taught_in(whole, lessons)
  in_rest = taught_in(Work(rest.map(at => whole.symbols[at])), lessons)
  for index, at in rest {
    invariant every it in 0..origins.size {
      (origins[it] == :starter) == ((old origins)[it] == :starter)
    }

    invariant every done in 0..index {
      (origins[rest[done]] == :taught)
        == (in_whole[rest[done]] == :taught or in_rest[done] == :taught)
    }

    origins[at] = if in_whole[at] == :taught { :taught } else { in_rest[index] }
  }

  // The loop left the starter's tokens alone, so `rest` is still the list that the claim speaks of.
  prove range_list(0, origins.size).filter(at => origins[at] != :starter) == rest by {
    prove positions == range_list(0, origins.size)
  }
}

// The search is clever and unproved, so each run that takes a token of hers is checked here.
fn mark_nested(edit origins: List<Origin>, symbols: [Symbol], lessons: Lessons) {
  claim shows_nested(origins, old origins, symbols, lessons.works)

  for Finding { places, .. } in runs_in(symbols, origins, lessons) {
    invariant shows_nested(origins, old origins, symbols, lessons.works)

    if places.all(at => origins[at] != :own) { continue }

    origins = List.filled_by(origins.size, at => {
      if origins[at] == :own and places.has(at) { Origin.taught } else { origins[at] }
    })

    if not is_run(places, symbols, lessons.works) or not has_none_own(places, origins) {
      panic("the search finds only runs of a lesson, with nothing of her own in between")
    }
  }
}

// The runs of the lessons in a work, where `origins` has at least those that have no gaps.
pub fn runs_in(symbols: [Symbol], origins: [Origin], lessons: Lessons) -> List<Finding> {
  if not origins.has(:taught) { return [] }
  lessons.find(symbols, origins.map(it => it == :starter), origins.map(it => it == :taught))
}

fn taught_in(work: Work, lessons: [Work]) -> List<Origin> {
  claim result.size == work.symbols.size
  claim every at, origin in result {
    origin == if is_taught(work.symbols, at, lessons) { Origin.taught } else { Origin.own }
  }

  var origins = List.filled(work.symbols.size, Origin.own)
  for lesson in lessons { mark(edit origins, work, lesson, :taught) }
  origins
}

fn mark_places(edit origins: List<Origin>, places: [Int?]) {
  claim origins.size == (old origins).size
  claim every at in 0..origins.size {
    origins[at] == if is_a_place(places, at) { Origin.starter } else { (old origins)[at] }
  }

  for place in places {
    if place is some(at) { origins[at] = :starter }
  }
}

fn mark(edit origins: List<Origin>, whole: Work, source: Work, origin: Origin) {
  proved require origins.size == whole.symbols.size
  claim origins.size == whole.symbols.size
  claim every at in 0..origins.size {
    origins[at]
      == if comes_from(whole.symbols, at, source.symbols) { origin } else { (old origins)[at] }
  }

  size = min(shortest_run, source.symbols.size)
  for start in 0..origins.size {
    invariant every at in 0..origins.size {
      is_marked = any earlier in 0..start {
        earlier <= at < earlier + size and is_repeated_at(whole.symbols, earlier, source.symbols)
      }

      origins[at] == if is_marked { origin } else { (old origins)[at] }
    }

    if repeats(whole, start, source) { origins[start..start + size].fill(origin) }
  }
}

fn repeats(whole: Work, start: Size, source: Work) -> Bool {
  proved require start <= whole.symbols.size
  claim result == is_repeated_at(whole.symbols, start, source.symbols)

  if source.symbols.size < shortest_run {
    return whole.symbols[start..].starts_with(source.symbols)
  }

  start + shortest_run <= whole.symbols.size and source.has_run_of(whole, start)
}
