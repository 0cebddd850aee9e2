// The rules that compare two analyses, or an analysis with its material.
part of analysis

// The edits in reading/disguises.stet leave the shapes alone. They may be in the starter and in any
// number of submissions at once.
pub spec fn reads_the_same(plain: Material, disguised: Material) -> Bool {
  plain.language == disguised.language
    and plain.lessons == disguised.lessons
    and shapes_of(plain.language, plain.starter.char_list())
      == shapes_of(plain.language, disguised.starter.char_list())
    and plain.submissions.size == disguised.submissions.size
    and every i, submission in plain.submissions {
      submission.id == disguised.submissions[i].id
        and symbols_of(plain.language, submission.code.char_list())
          == symbols_of(plain.language, disguised.submissions[i].code.char_list())
    }
}

// Such edits change no pair's score, and nobody's work.
pub proof fn disguises_move_no_score(plain: Material, disguised: Material) {
  require reads_the_same(plain, disguised)
  require plain.submissions.all_distinct(it => it.id)
  claim if Analysis(plain) returns before and Analysis(disguised) returns after {
    every one in before.pairs {
      every other in after.pairs {
        if one.id() == other.id() { one.score == other.score and one.found == other.found }
      }
    }
  }

  claim if Analysis(plain) returns before and Analysis(disguised) returns after {
    every one in before.papers {
      every other in after.papers {
        if one.id == other.id { identical(one.work, other.work) }
      }
    }
  }

  if Analysis(plain) returns before and Analysis(disguised) returns after {
    // The same was given in both, so each student is left with the same work.
    prove every one in before.papers {
      every other in after.papers {
        if one.id == other.id { identical(one.work, other.work) }
      }
    }
  }
}

// Each of some pairs is one of the others, but for names and comments.
pub spec fn are_among(pairs: [Pair], others: [Pair]) -> Bool {
  every one in pairs {
    any other in others { is_same_pair(one, other) }
  }
}

spec fn is_same_pair(one: Pair, other: Pair) -> Bool {
  one.id() == other.id()
    and one.found == other.found
    and identical(one.left.work, other.left.work)
    and identical(one.right.work, other.right.work)
}

// Nor do they add a pair, or take one away.
pub proof fn disguises_keep_every_pair(plain: Material, disguised: Material) {
  require reads_the_same(plain, disguised)
  require plain.submissions.all_distinct(it => it.id)
  claim if Analysis(plain) returns before and Analysis(disguised) returns after {
    are_among(before.pairs, after.pairs) and are_among(after.pairs, before.pairs)
  }

  disguises_move_no_score(plain, disguised)
  if Analysis(plain) returns before and Analysis(disguised) returns after {
    same_papers_make_the_same_pairs(before, after)

    // The other direction holds for the same reason.
    same_papers_make_the_same_pairs(after, before)
  }
}

proof fn same_papers_make_the_same_pairs(before: Analysis, after: Analysis) {
  require has_each_pair_once(before.pairs, before.papers)
    and has_each_pair_once(after.pairs, after.papers)
  require before.papers.size == after.papers.size and every i, paper in before.papers {
    paper.id == after.papers[i].id and identical(paper.work, after.papers[i].work)
  }

  require every one in before.pairs {
    every other in after.pairs { one.id() != other.id() or one.found == other.found }
  }

  claim are_among(before.pairs, after.pairs)
}

// The teacher can get to every note that she has written, while both its students are in the class.
pub proof fn no_note_is_out_of_reach(assignment: Assignment, first: Int, second: Int) {
  spec students = assignment.material.submissions

  require 0 <= first < second < students.size

  spec id = PairId { left: students[first].id, right: students[second].id }

  require not assignment.note(id).is_blank()

  claim if Analysis(assignment.material.up_to_date()) returns analysis {
    any pair in analysis.queue(assignment.verdicts, assignment.noted_pairs()) { pair.id() == id }
  }

  if Analysis(assignment.material.up_to_date()) returns analysis {
    prove any pair in analysis.pairs { pair.id() == id }
  }
}

proof fn accounts_for_what_was_given(material: Material, given: Given, symbols: [Symbol]) {
  require given.starter.work.symbols == symbols_of(material.language, material.starter.char_list())
  require given.lessons.works.map(lesson => lesson.symbols).starts_with(taught_in(material))
  claim every at: Int {
    if was_given(material, symbols, at) { given.accounts_for(symbols, at) }
  }
}
