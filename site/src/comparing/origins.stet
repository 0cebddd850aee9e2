// Tells a student's own tokens from those that everyone was given.
import ../reading/pieces { Symbol }
import ../reading/tokens { Shape }
import ./starter_lines { StarterLines }
import ./work { Work, appears_in, shortest_run }

pub type Origin = own | starter | taught

// The starter code, and the passages that were taught in class.
pub type Given { pub readonly starter: Work, lines: StarterLines, pub readonly lessons: List<Work> }

pub fn Given.new(starter: [Shape], lessons: [List<Symbol>]) -> Given {
  claim result.starter.symbols == starter.map(token => token.symbol)
  claim result.lessons.map(lesson => lesson.symbols) == lessons

  Given {
    starter: Work(starter.map(token => token.symbol)),
    lines: StarterLines(starter),
    lessons: lessons.map(lesson => Work(lesson)),
  }
}

// A token comes from a source if it's in a run of 16 that the source has too, or in a whole copy of
// a source that's shorter than that.
pub spec fn comes_from(symbols: [Symbol], at: Int, source: [Symbol]) -> Bool {
  any start in 0..at + 1 {
    is_repeated_at(symbols, start, source) and at < start + min(shortest_run, source.size)
  }
}

spec fn is_repeated_at(symbols: [Symbol], start: Int, source: [Symbol]) -> Bool {
  end = start + min(shortest_run, source.size)
  0 <= start and end <= symbols.size and appears_in(symbols[start..end], source)
}

pub spec fn Given.accounts_for(self, symbols: [Symbol], at: Int) -> Bool {
  comes_from(symbols, at, @starter.symbols)
    or any lesson in @lessons { comes_from(symbols, at, lesson.symbols) }
}

pub fn Given.origins(self, symbols: [Symbol]) -> List<Origin> {
  claim result.size == symbols.size
  claim every at in 0..symbols.size {
    if @accounts_for(symbols, at) { result[at] != :own }
  }

  whole = Work(symbols)
  var origins = List.filled(symbols.size, Origin.own)
  for done, lesson in @lessons {
    invariant origins.size == symbols.size
    invariant every at in 0..symbols.size {
      every earlier in @lessons[..done] {
        if comes_from(symbols, at, earlier.symbols) { origins[at] != :own }
      }
    }

    mark(edit origins, whole, lesson, :taught)
  }

  for place in @lines.find(symbols) {
    if place is some(at) { origins[at] = :starter }
  }

  mark(edit origins, whole, @starter, :starter)
  origins
}

fn mark(edit origins: List<Origin>, whole: Work, source: Work, origin: Origin) {
  proved require origins.size == whole.symbols.size
  claim origins.size == whole.symbols.size
  claim every at in 0..origins.size {
    origins[at]
      == if comes_from(whole.symbols, at, source.symbols) { origin } else { (old origins)[at] }
  }

  size = min(shortest_run, source.symbols.size)
  for start in 0..origins.size {
    invariant every at in 0..origins.size {
      is_marked = any earlier in 0..start {
        earlier <= at < earlier + size and is_repeated_at(whole.symbols, earlier, source.symbols)
      }

      origins[at] == if is_marked { origin } else { (old origins)[at] }
    }

    if repeats(whole, start, source) { origins[start..start + size].fill(origin) }
  }
}

fn repeats(whole: Work, start: Size, source: Work) -> Bool {
  proved require start <= whole.symbols.size
  claim result == is_repeated_at(whole.symbols, start, source.symbols)

  if source.symbols.size < shortest_run {
    return whole.symbols[start..].starts_with(source.symbols)
  }

  start + shortest_run <= whole.symbols.size and source.has_run_of(whole, start)
}
