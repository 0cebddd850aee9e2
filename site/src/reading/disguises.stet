// Proofs that a disguise leaves a program's symbols as they were, and in the same lines. Each is
// about one edit, anywhere in any program, and so it holds for any number of edits, one after
// another.
import ./language { Language }
import ./pieces { Context, Piece, Spelling, is_quote, is_word_char, max_spelling }
import ./tokens { Shape, shapes_from, shapes_of }

// Any name can be replaced by any other.
pub proof fn names_are_ignored(
  language: Language,
  before: [Char],
  name: [Char],
  new_name: [Char],
  after: [Char],
) {
  require name_can_follow(language, before) and ends_word(after)
  require is_name(language, name) and is_name(language, new_name)
  claim shapes_of(language, before + name + after) == shapes_of(language, before + new_name + after)

  (context, piece) = reached(Context { language }, :line_break, before)
  reads_name(context.after(piece), name, 1, after)
  reads_name(context.after(piece), new_name, 1, after)
  prove (name + after)[1..] == name[1..] + after
  prove (new_name + after)[1..] == new_name[1..] + after
  same_start(Context { language }, :line_break, before, name + after, new_name + after)
}

// A comment at the end of a line can be added, removed or reworded.
pub proof fn line_comments_are_ignored(
  language: Language,
  before: [Char],
  comment: [Char],
  after: [Char],
) {
  require comment_can_follow(language, before) and is_one_line(language, comment)
  require after.is_empty() or after[0] == '\n'
  claim shapes_of(language, before + comment_mark(language) + comment + after)
    == shapes_of(language, before + after)

  (context, piece) = reached(Context { language }, :line_break, before)
  skips_line_comment(context.after(piece), comment, 0, after)
  same_start(
    Context { language },
    :line_break,
    before,
    comment_mark(language) + comment + after,
    after,
  )
}

// So can a comment that has a line to itself.
pub proof fn comment_lines_are_ignored(
  language: Language,
  before: [Char],
  comment: [Char],
  after: [Char],
) {
  require reached(Context { language }, :line_break, before).1 is :line_break
  require is_one_line(language, comment)
  claim shapes_of(language, before + comment_mark(language) + comment + ['\n'] + after)
    == shapes_of(language, before + after)

  line_comments_are_ignored(language, before, comment, ['\n'] + after)
  same_start(Context { language }, :line_break, before, ['\n'] + after, after)
}

// A comment between /* and */ is as good as a space.
pub proof fn block_comments_are_ignored(
  language: Language,
  before: [Char],
  comment: [Char],
  after: [Char],
) {
  require language != :python and comment_can_follow(language, before) and stays_open(comment)
  claim shapes_of(language, before + ['/', '*'] + comment + ['*', '/'] + after)
    == shapes_of(language, before + [' '] + after)

  (context, piece) = reached(Context { language }, :line_break, before)
  rest = comment + ['*', '/'] + after
  skips_block_comment(context.after(piece), false, comment, after)
  same_start(Context { language }, :line_break, before, ['/', '*'] + rest, [' '] + after)
}

// And a space is as good as nothing, unless it keeps two pieces from running together.
pub proof fn spaces_are_ignored(language: Language, before: [Char], after: [Char]) {
  require comment_can_follow(language, before) and not runs_on(language, before, after)
  claim shapes_of(language, before + [' '] + after) == shapes_of(language, before + after)

  same_start(Context { language }, :line_break, before, [' '] + after, after)
}

// Where the reading has got to, after some code.
spec fn reached(context: Context, piece: Piece, code: [Char]) -> (Context, Piece) {
  claim result.0.language == context.language

  c = code.first() else return (context, piece)
  match context.extend(piece, c) {
    some(longer) => reached(context, longer, code[1..])
    none => reached(context.after(piece), context.after(piece).begin(c), code[1..])
  }
}

// The code doesn't end in a word, a string, a comment or a regular expression.
spec fn name_can_follow(language: Language, code: [Char]) -> Bool {
  (context, piece) = reached(Context { language }, :line_break, code)
  match piece {
    :mark('/') => language != :javascript or not context.expects_value
    :space | :line_break | :mark(_) => true
    :quoted(quoted) | :resumed(quoted) => quoted is :brace(_) | :interrupted(_)
    else => false
  }
}

// The code doesn't end inside a string or a comment, or in a slash that would join the comment's.
spec fn comment_can_follow(language: Language, code: [Char]) -> Bool {
  match reached(Context { language }, :line_break, code).1 {
    :mark('/') => language == :python
    :space | :line_break | :mark(_) | :word(_) | :number(_) => true
    :quoted(:closed | :empty('"' | '\'', _)) | :resumed(:closed) => true
    else => false
  }
}

// What follows would be read as more of the code's last word, number or string.
spec fn runs_on(language: Language, code: [Char], after: [Char]) -> Bool {
  (context, piece) = reached(Context { language }, :line_break, code)
  after.first() is some(c) and context.extend(piece, c) is not none
}

spec fn is_name(language: Language, word: [Char]) -> Bool {
  1 <= word.size <= max_spelling
    and not word[0].is_digit()
    and (every c in word { is_word_char(c) })
    and not language.reserves(Text.from_chars(word))
}

spec fn ends_word(after: [Char]) -> Bool {
  after.is_empty() or not (is_word_char(after[0]) or is_quote(after[0]))
}

spec fn comment_mark(language: Language) -> [Char] {
  if language == :python { ['#'] } else { ['/', '/'] }
}

// A line break after this text would end its comment, and none of those in it does.
spec fn is_one_line(language: Language, comment: [Char]) -> Bool {
  not carries_on(language, comment)
    and every at, c in comment { c != '\n' or carries_on(language, comment[..at]) }
}

// In C and C++, a line goes on to the next if it ends in a backslash, and perhaps spaces.
spec fn carries_on(language: Language, text: [Char]) -> Bool {
  last = text.last() else return false
  language is :c | :cpp
    and (last == '\\' or (last is ' ' | '\t' and carries_on(language, text[..text.size - 1])))
}

spec fn stays_open(comment: [Char]) -> Bool {
  every i in 1..comment.size { comment[i - 1] != '*' or comment[i] != '/' }
}

proof fn same_start(context: Context, piece: Piece, start: [Char], one: [Char], other: [Char]) {
  require shapes_from(reached(context, piece, start).0, reached(context, piece, start).1, one)
    == shapes_from(reached(context, piece, start).0, reached(context, piece, start).1, other)
  claim shapes_from(context, piece, start + one) == shapes_from(context, piece, start + other)
  decreases start.size

  c = start.first() else return
  match context.extend(piece, c) {
    some(longer) => same_start(context, longer, start[1..], one, other)
    none => same_start(context.after(piece), context.after(piece).begin(c), start[1..], one, other)
  }
}

proof fn reads_name(context: Context, name: [Char], done: Int, after: [Char]) {
  require is_name(context.language, name) and ends_word(after) and 1 <= done <= name.size
  claim shapes_from(context, :word(name[..done].list()), name[done..] + after)
    == shapes_from(context, :word(['x']), after)
  decreases name.size - done

  if done < name.size {
    reads_name(context, name, done + 1, after)
  } else {
    (word, x) = (Piece.word(name.list()), Piece.word(['x']))
    prove name[..done].list() == name and not context.language.reserves(Text.from_chars(['x']))
    prove context.tail_after(word) == :value and context.tail_after(x) == :value
    prove context.symbol(word) == context.symbol(x)
    prove identical(context.after(word), context.after(x))
  }
}

proof fn skips_line_comment(context: Context, comment: [Char], done: Int, after: [Char]) {
  require is_one_line(context.language, comment) and 0 <= done <= comment.size
  require after.is_empty() or after[0] == '\n'
  claim shapes_from(
    context,
    :line_comment(carries_on(context.language, comment[..done])),
    comment[done..] + after,
  ) == shapes_from(context, :space, after)
  decreases comment.size - done

  if done < comment.size { skips_line_comment(context, comment, done + 1, after) }
}

proof fn skips_block_comment(context: Context, follows_star: Bool, comment: [Char], after: [Char]) {
  require stays_open(comment) and not (follows_star and comment.first() == '/')
  claim shapes_from(context, :block_comment(follows_star), comment + ['*', '/'] + after)
    == shapes_from(context, :space, after)
  decreases comment.size

  if comment.size > 0 {
    skips_block_comment(context, comment[0] == '*', comment[1..], after)
  }
}
