// A lesson keeps the symbols that it was saved with, and some code has been read differently since.
// So such lessons are mended each time that an assignment is opened. Mending saves nothing.
part of assignment

pub fn Material.up_to_date(take self) -> Material {
  claim result.language == old @language and result.starter == old @starter
  claim result.submissions == old @submissions
  claim if old @language == :java { result.lessons == old @lessons }
  claim result.lessons.size == (old @lessons).size and every i, lesson in old @lessons {
    if every version in lesson.versions { is_current(old @language, version) } {
      result.lessons[i] == lesson
    }
  }

  // Whatever was taught stays taught.
  claim if old @language != :javascript {
    every i, lesson in old @lessons { result.lessons[i].versions.starts_with(lesson.versions) }
  }

  for edit lesson in @lessons {
    if @language == :javascript {
      rename_old_keywords(edit lesson.versions)
    } else {
      add_corrected(edit lesson.versions, @language)
    }
  }

  self
}

spec fn is_current(language: Language, version: Excerpt) -> Bool {
  if language == :javascript {
    not version.symbols.has(:exact("await")) and not version.symbols.has(:exact("yield"))
  } else {
    corrected_symbols(language, version.code, version.symbols) is none
  }
}

// JavaScript's `await` and `yield` were once read as keywords.
fn rename_old_keywords(edit versions: List<Excerpt>) {
  claim if every version in old versions { is_current(:javascript, version) } {
    versions == old versions
  }

  for edit version in versions {
    for edit symbol in version.symbols {
      if symbol is :exact("await" | "yield") { symbol = :name }
    }
  }
}

// The saved version stays too, since only it knows how code that begins mid-statement was read.
fn add_corrected(edit versions: List<Excerpt>, language: Language) {
  claim versions.starts_with(old versions)
  claim if every version in old versions {
    corrected_symbols(language, version.code, version.symbols) is none
  } {
    versions == old versions
  }

  for version in copy versions {
    symbols = corrected_symbols(language, version.code, version.symbols) else continue
    if not versions.any(it => it.symbols == symbols) {
      versions.push(Excerpt { code: version.code, symbols })
    }
  }
}

// What saved code reads as now, if the page misread a string, a number or a comment in it then. A
// string that it merely loses, by beginning mid-statement, is no sign of that.
fn corrected_symbols(language: Language, code: Str, saved: [Symbol]) -> List<Symbol>? {
  claim if result is some(now) {
    language is :python | :c | :cpp and now == excerpt_symbols(language, code)
  }

  if language is not :python | :c | :cpp { return none }

  now = excerpt_symbols(language, code)
  was_misread = now.filter(it => it != :text) != saved.filter(it => it != :text)
    or strings_after_colons(now) < strings_after_colons(saved)
  if was_misread { now } else { none }
}

fn strings_after_colons(all: [Symbol]) -> Int {
  var count = 0
  for at in 1..all.size {
    if all[at - 1] is :exact(":") and all[at] is :text { count += 1 }
  }

  count
}
